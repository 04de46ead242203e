// The one way in for a client's command, and the reasons for refusing one.
part of room

pub type Refusal =
  | already_seated
  | name_taken
  | seats_taken(seats: Int)
  | not_seated
  | too_few_players
  | game_under_way
  | already_started
  | no_game
  | too_late
  | not_teacher
  | is_teacher
  | already_held
  | not_held
  | too_soon
  | no_results

pub Refusal is Shown {
  fn text(self) -> Text {
    match self {
      :already_seated => "You already have a seat."
      :name_taken => "That name is taken."
      :seats_taken(seats) => "All {seats} seats are taken, but you can watch."
      :not_seated => "Only a player can do that, and you have no seat."
      :too_few_players => "A game needs at least {min_players} players."
      :game_under_way => "A game is under way. If you were cut off from it, type 'rejoin KEY'."
      :already_started => "The game has already started."
      :no_game => "The game hasn't started."
      :too_late => "Time ran out on the last period, so that didn't count. "
        + "If you mean it for this one, type it again in a moment."
      :not_teacher => "Only the teacher can do that."
      :is_teacher => "The teacher can't take a seat."
      :already_held => "The clock is already stopped."
      :not_held => "The clock isn't stopped."
      :too_soon => "This period has only just opened. "
        + "If you mean to close it too, type 'close' again in a moment."
      :no_results => "There are no results for that table."
    }
  }
}

// These claims cover every command, including any that's added later. Their terms are explained in
// the part on each subject.
pub fn Room.run(edit self, edit tx: Tx, client: ClientId, command: Command, now: MonotonicTime) {
  // Once the server has decided to close a connection, no further line from it counts.
  proved require not spec_is_closing(self, client)

  // Trading
  claim before Game.add_offer(_, seat, side, offer) {
    occupies(old self, client, seat) and command == :offer(side, offer)
  }

  claim before Game.cancel_offers(_, seat) {
    occupies(old self, client, seat) and command == :cancel
  }

  claim before Game.repeat_offers(_, seat) {
    occupies(old self, client, seat) and command == :again
  }

  claim before Game.close_market(closing) { old @game == closing }
  claim command is :offer(_, _) | :again or adds_no_offers(old self, self)
  claim if edits_offers(command) { succeeds == may_edit_offers(old self, client, command, now) }
  claim if edits_offers(command) { tells_only(old self, self, client) }
  claim if edits_offers(command) and succeeds {
    edits_book_as_asked(old self, self, client, command)
  }

  claim if edits_offers(command) and succeeds { only_unseals(old self, self, client) }

  // Seats
  claim gives_seats_only_by_join_or_key(old self, self, client, command)
  claim gives_no_seat_to_closing_client(old self, self, client)
  claim takes_seats_only_by_quit_or_key(old self, self, client, command)

  // Waiting
  claim if command is :ready { succeeds == may_submit(old self, client, now) }
  claim readies_only_sender(old self, self, client, command)
  claim excuses_only_by_quit_or_close(old self, self, client, command)

  // Periods and the clock
  claim if command is :start {
    succeeds == may_start(old self, client) and (fails or @game is not none)
  }

  claim if has_moved_on(old self, self) { may_finish_period(old self, client, command) }
  claim if is_too_late(old self, command, now) { fails and identical(self, old self) }

  // The teacher
  claim makes_teacher_only_by_key(old self, self, client, command)
  claim only_teacher_starts_class(old self, self, client, command)
  claim only_teacher_moves_clock(old self, self, client, command)
  claim if lacks_class(old self, command) { fails and identical(self, old self) }

  if command.needs_class() and not @is_class() { fail Mistake.unknown_command }
  match command {
    :join(name) => @join(edit tx, client, name)
    :rejoin(key) => @rejoin(edit tx, client, key)
    :start => @start(edit tx, client)
    :offer(side, offer) => @add_offer(edit tx, client, side, offer, now)
    :again => @repeat(edit tx, client, now)
    :cancel => @cancel(edit tx, client)
    :ready => @seal(edit tx, client, now)
    :status => @tell_status(edit tx, client)
    :help => @tell(edit tx, client, if @is_class() { display.class_help } else { display.help })
    :quit => @quit(edit tx, client)
    :teach(key) => @teach(edit tx, client, key)
    :hold => @hold(edit tx, client, now)
    :resume => @resume(edit tx, client, now)
    :close => @close_early(edit tx, client, now)
    :end => @end_early(edit tx, client)
    :table(table) => {
      results = @last_results.get(table) else fail Refusal.no_results
      @tell(edit tx, client, results)
    }
  }
}
