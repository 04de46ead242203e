// The one way in for a client's command, and the reasons for refusing one.
part of room

pub type Refusal =
  | already_seated
  | name_taken
  | seats_taken(seats: Int)
  | not_seated
  | too_few_players
  | game_under_way
  | already_started
  | no_game
  | too_late
  | not_teacher
  | is_teacher
  | already_held
  | not_held
  | too_soon
  | no_results

pub Refusal is Shown {
  fn text(self) -> Text {
    match self {
      :already_seated => "You already have a seat."
      :name_taken => "That name is taken."
      :seats_taken(seats) => "All {seats} seats are taken, but you can watch."
      :not_seated => "Only a player can do that, and you have no seat."
      :too_few_players => "A game needs at least {min_players} players."
      :game_under_way => "A game is under way. If you were cut off from it, type 'rejoin KEY'."
      :already_started => "The game has already started."
      :no_game => "The game hasn't started."
      :too_late => "Time ran out on the last period, so that didn't count. "
        + "If you mean it for this one, type it again in a moment."
      :not_teacher => "Only the teacher can do that."
      :is_teacher => "The teacher can't take a seat."
      :already_held => "The clock is already stopped."
      :not_held => "The clock isn't stopped."
      :too_soon => "This period has only just opened. "
        + "If you mean to close it too, type 'close' again in a moment."
      :no_results => "There are no results for that table."
    }
  }
}

pub fn Room.run(edit self, edit tx: Tx, client: ClientId, command: Command, now: MonotonicTime) {
  // Once the server has decided to close a connection, no further line from it counts.
  proved require not spec_is_closing(self, client)

  // Only a seat's occupant changes its offers, and only in the way that they asked.
  claim before Game.add_offer(_, seat, side, offer) {
    occupies(old self, client, seat) and command == :offer(side, offer)
  }

  claim before Game.cancel_offers(_, seat) {
    occupies(old self, client, seat) and command == :cancel
  }

  claim before Game.repeat_offers(_, seat) {
    occupies(old self, client, seat) and command == :again
  }

  // No other command adds an offer, even for a market that it closes.
  claim command is :offer(_, _) | :again or adds_no_offers(old self, self)
  claim before Game.close_market(closing) { old @game == closing }

  // Nothing that's allowed is refused, and whether it's allowed depends on nobody else's offers.
  claim if command is :offer(side, offer) {
    succeeds == may_add_offer(old self, client, side, offer, now)
  }

  claim if command is :again { succeeds == may_repeat_offers(old self, client, now) }
  claim if command is :cancel { succeeds == is_playing(old self, client) }
  claim if command is :ready { succeeds == may_submit(old self, client, now) }

  // Whether a game starts doesn't depend on how much any player has left to read.
  claim if command is :start {
    succeeds == may_start(old self, client) and (fails or @game is not none)
  }

  // What comes in a pause leaves no trace, so it can't trade or close the market later.
  claim if command is :offer(_, _) | :again | :ready and spec_is_paused(old self, now) {
    fails and identical(self, old self)
  }

  // What's accepted is in that seat's book afterwards, and nothing else in the game has changed.
  claim if succeeds and command is :offer(side, offer) {
    any seat in 0..(old @seats).size {
      occupies(old self, client, seat)
        and old @game is some(was)
        and @game is some(current)
        and differs_only_in_open_book(was, current, seat)
        and has_added(was.players[seat].book, current.players[seat].book, side, offer)
    }
  }

  claim if succeeds and command is :again {
    any seat in 0..(old @seats).size {
      occupies(old self, client, seat)
        and old @game is some(was)
        and @game is some(current)
        and differs_only_in_open_book(was, current, seat)
        and current.players[seat].book == four_periods_ago(was.players[seat])
    }
  }

  claim if succeeds and command is :cancel {
    any seat in 0..(old @seats).size {
      occupies(old self, client, seat)
        and old @game is some(was)
        and @game is some(current)
        and differs_only_in_open_book(was, current, seat)
        and current.players[seat].book == Book {}
    }
  }

  // Nobody else is sent anything about an offer or a withdrawal, whether or not it's accepted.
  claim if command is :offer(_, _) | :again | :cancel { tells_only(old self, self, client) }

  // Others can see who is awaited, so an offer does the same to that whatever its terms are.
  claim if succeeds and command is :offer(_, _) | :again | :cancel {
    (old self).seat_of(client) is some(own) and only_unseals(old self, self, own)
  }

  // Nobody comes to occupy a seat except by joining, or by giving its key.
  claim every seat in @seats {
    is_occupied_as_before(old @seats, seat)
      or (seat.client == client and command == :join(seat.name) and old @game is none)
      or (seat.client == client and command == :rejoin(seat.key) and was_there(old @seats, seat))
  }

  // A seat never goes to a connection that's about to be closed.
  claim if spec_has_seat(self, client) and not spec_has_seat(old self, client) {
    not spec_is_closing(self, client)
  }

  // Nothing that's typed costs a player their seat or connection, but their `quit` or their key.
  claim every occupant: ClientId {
    keeps_seat(old self, self, occupant)
      or (command == :quit and occupant == client)
      or (command is :rejoin(key) and is_key_of(old self, occupant, key))
  }

  // Nobody says `ready` for another.
  claim every seat in @seats {
    is_no_readier(old @seats, seat) or (seat.client == client and command == :ready)
  }

  // Nobody quits for another.
  claim every seat in @seats {
    is_no_more_excused(old @seats, seat)
      or (command == :quit and was_occupied_by(old @seats, seat, client))
      or (command == :close and old @teacher == client and was_absent(old @seats, seat))
  }

  // Only the teacher closes a market on a player who is still awaited, whether or not they're
  // connected, or closes one during a hold.
  claim if has_moved_on(old self, self) {
    (command is :ready | :quit and awaits_only(old self, client) and not spec_is_on_hold(old self))
      or (command is :resume and old @teacher == client and awaits_only(old self, client))
      or (command is :close | :end and old @teacher == client)
  }

  // Nobody but the teacher stops the clock or moves the closing time.
  claim if stays_open(old self, self) and not has_same_clock(old self, self) {
    command is :hold | :resume and old @teacher == client
  }

  // Nobody becomes the teacher except by giving the key, and nobody else starts a class's game.
  claim @teacher == old @teacher
    or (@teacher == client and command is :teach(key) and @settings.teacher_key == key)
  claim if @settings.teacher_key is not none and old @game is none and @game is not none {
    command is :start and old @teacher == client
  }

  // Without a class, the commands for one do nothing.
  claim if @settings.teacher_key is none
      and command is :teach(_) | :hold | :resume | :close | :end | :table(_) {
    fails and identical(self, old self)
  }

  if command.needs_class() and not @is_class() { fail Mistake.unknown_command }
  match command {
    :join(name) => @join(edit tx, client, name)
    :rejoin(key) => @rejoin(edit tx, client, key)
    :start => @start(edit tx, client)
    :offer(side, offer) => @add_offer(edit tx, client, side, offer, now)
    :again => @repeat(edit tx, client, now)
    :cancel => @cancel(edit tx, client)
    :ready => @seal(edit tx, client, now)
    :status => @tell_status(edit tx, client)
    :help => @tell(edit tx, client, if @is_class() { display.class_help } else { display.help })
    :quit => @quit(edit tx, client)
    :teach(key) => @teach(edit tx, client, key)
    :hold => @hold(edit tx, client, now)
    :resume => @resume(edit tx, client, now)
    :close => @close_early(edit tx, client, now)
    :end => @end_early(edit tx, client)
    :table(table) => {
      results = @last_results.get(table) else fail Refusal.no_results
      @tell(edit tx, client, results)
    }
  }
}
