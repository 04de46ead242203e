// `ready`, and whom a market is still waiting for.
part of room

fn Seat.is_awaited(self) -> Bool { not @is_excused and not @is_ready }

fn Room.awaited(self) -> List<Name> {
  @seats.filter(seat => seat.is_awaited()).map(seat => seat.name)
}

fn Room.awaited_at(self, table: Size) -> List<Name> {
  seating = @seating()
  var names = List<Name>()
  for at, seat in @seats {
    if seating.table_of(at) == table and seat.is_awaited() { names.push(seat.name) }
  }

  names
}

fn Room.are_all_ready(self) -> Bool { @awaited().is_empty() and @seats.any(seat => seat.is_ready) }

fn Room.awaits_teacher(self) -> Bool { @is_on_hold() and @are_all_ready() }

fn Room.seal(edit self, edit tx: Tx, client: ClientId, now: MonotonicTime) {
  claim every seat in @seats { is_no_readier(old @seats, seat) or seat.client == client }
  claim if has_moved_on(old self, self) {
    awaits_only(old self, client) and not spec_is_on_hold(old self)
  }

  seat = @seat_of(client) else fail Refusal.not_seated
  if @game is none { fail Refusal.no_game }
  if @is_paused(now) { fail Refusal.too_late }
  if @seats[seat].is_ready { return @tell(edit tx, client, @describe_wait_at(seat)) }

  @seats[seat].is_ready = true
  (news, news_for_watchers) = @describe_ready(seat)
  @announce(edit tx, client, @audience_of(seat), news, news_for_watchers)
  @close_if_all_ready(edit tx)
}

fn Room.close_if_all_ready(edit self, edit tx: Tx) {
  claim every seat in @seats { not seat.is_ready or (old @seats).has(seat) }

  if @is_on_hold() { return }
  if @are_all_ready() { @close_period(edit tx) }
}

// Terms for the claims

spec fn may_submit(room: Room, client: ClientId, now: MonotonicTime) -> Bool {
  is_playing(room, client) and not spec_is_paused(room, now)
}

spec fn awaits_only(room: Room, client: ClientId) -> Bool {
  every seat in room.seats { seat.is_ready or seat.is_excused or seat.client == client }
}

spec fn is_no_readier(before: [Seat], seat: Seat) -> Bool {
  not seat.is_ready or any was in before { was.name == seat.name and was.is_ready }
}

spec fn has_same_readiness(before: [Seat], after: [Seat]) -> Bool {
  after.size == before.size and every at, was in before { after[at].is_ready == was.is_ready }
}

spec fn is_no_more_excused(before: [Seat], seat: Seat) -> Bool {
  not seat.is_excused or any was in before { was.name == seat.name and was.is_excused }
}

spec fn was_absent(before: [Seat], seat: Seat) -> Bool {
  any was in before {
    was.name == seat.name and was.client is none and not was.is_ready
  }
}

// If a market has closed, those who were away and not ready are excused. Nobody else's excuse has
// changed.
spec fn excuses_just_the_absent(before: Room, after: Room) -> Bool {
  after.seats.size == before.seats.size and every at, was in before.seats {
    after.seats[at].is_excused
      == (was.is_excused
        or (has_moved_on(before, after) and was.client is none and not was.is_ready))
  }
}

// Nobody says `ready` for another.
spec fn readies_only_sender(before: Room, after: Room, client: ClientId, command: Command) -> Bool {
  every seat in after.seats {
    is_no_readier(before.seats, seat) or (seat.client == client and command == :ready)
  }
}

// Nobody quits for another.
spec fn excuses_only_by_quit_or_close(
  before: Room,
  after: Room,
  client: ClientId,
  command: Command,
) -> Bool {
  every seat in after.seats {
    is_no_more_excused(before.seats, seat)
      or (command == :quit and was_occupied_by(before.seats, seat, client))
      or (command == :close and before.teacher == client and was_absent(before.seats, seat))
  }
}
