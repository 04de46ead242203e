// The course of a game: its start, the opening and closing of each period, and its end.
part of room

const seed_count = 1 << 62  // too many for a player to search for the one that fits the weather

fn Room.start(edit self, edit tx: Tx, client: ClientId) {
  claim if succeeds and @settings.teacher_key is not none { @teacher == client }
  claim if fails { identical(self, old self) }

  // No offers are carried into a new game.
  claim if succeeds {
    @game is some(started)
      and every owner in started.players { owner.book == Book {} and has_no_past(owner) }
  }

  starter = @starter_name(client)
  if @game is not none { fail Refusal.already_started }
  if @seats.size < min_players { fail Refusal.too_few_players }

  seed = @settings.seed else Random.below(seed_count)
  current = Game.new(seed, @settings.days, @seats.map(each => Text(each.name)))
  @game = current
  @last_results = []
  @tell_everyone(edit tx, "{starter} started the game.\n{display.first_steps}")
  if @is_class() {
    for table in 0..current.seating.tables() {
      @tell_table(edit tx, table, display.table_mates(table, current.players_at(table)))
    }
  }

  @open_period(edit tx)
}

// Refuses anyone who may not start a game.
fn Room.starter_name(self, client: ClientId) -> Text {
  if @is_class() {
    @check_teacher(client)
    return "The teacher"
  }

  seat = @seat_of(client) else fail Refusal.not_seated
  @seats[seat].name
}

fn Room.open_period(edit self, edit tx: Tx, pause: Duration = 0s) {
  claim every seat in @seats { not seat.is_ready }

  for edit seat in @seats { seat.is_ready = false }
  @announcements.clear()  // Fast play isn't a flood.

  now = Clock.monotonic()
  closes_at = now + @settings.turn_time
  @timer = Timer {
    pause_ends_at: now + pause,
    grace_ends_at: now + @grace(),
    closes_at,
    alarm: if @settings.turn_time > reminder_time { closes_at - reminder_time } else { closes_at },
    is_deserted: @seats.all(seat => seat.client is none),
  }

  tx.wake_all(alarm_set)

  for client in @outboxes.keys() { @tell_status(edit tx, client) }
}

// The next period, if there is one, begins with the pause.
fn Room.close_period(edit self, edit tx: Tx, pause: Duration = 0s) {
  claim every seat in @seats { not seat.is_ready or (old @seats).has(seat) }

  edit current = @game else panic("a period is only open during a game")
  reports = current.close_market()
  is_over = current.is_over()
  results = List.filled_by(
    reports.size,
    table => display.results(current.players_at(table), reports[table]),
  )
  if @is_class() {
    for table, text in results {
      // Room's claims say that closing a period costs nobody their seat. The prover needs this to
      // carry that through a loop that edits the room.
      invariant every occupant: ClientId { keeps_seat(old self, self, occupant) }

      @tell_table(edit tx, table, text)
    }

    @tell_watchers(edit tx, display.summary(reports))
    @last_results = results
  } else {
    @tell_everyone(edit tx, results[0])
  }

  if is_over { @end_game(edit tx) } else { @open_period(edit tx, pause) }
}

fn Room.end_game(edit self, edit tx: Tx) {
  finished = @game.take() else panic("only a game that has started can end")
  @timer = none
  @seats.retain(seat => seat.client is not none)
  standings = display.standings(finished, has_tables: @is_class())
  @tell_everyone(edit tx, standings)
  @last_standings = standings
  starter = if @is_class() { "The teacher" } else { "A player" }
  @tell_everyone(edit tx, "{@describe_seats()} {starter} can type 'start' for another game.")
}

// Terms for the claims

// It doesn't depend on how much any player has left to read.
spec fn may_start(room: Room, client: ClientId) -> Bool {
  room.game is none
    and room.seats.size >= 3
    and if room.settings.teacher_key is none {
      spec_has_seat(room, client)
    } else {
      room.teacher == client
    }
}

// A market was open, and has closed.
spec fn has_moved_on(before: Room, after: Room) -> Bool {
  before.game is some(was) and after.game?.period != was.period
}

spec fn stays_open(before: Room, after: Room) -> Bool {
  before.game is not none and not has_moved_on(before, after)
}

// Only the teacher closes a market on a player who is still awaited, whether or not they're
// connected, or closes one during a hold.
spec fn may_finish_period(room: Room, client: ClientId, command: Command) -> Bool {
  (command is :ready | :quit and awaits_only(room, client) and not spec_is_on_hold(room))
    or (command is :resume and room.teacher == client and awaits_only(room, client))
    or (command is :close | :end and room.teacher == client)
}
