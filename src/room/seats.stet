// Coming and going: how a client gets a seat, loses it and takes it back.
part of room

// During a game, a seat is kept for a player who has gone away, and has no client. Whoever
// knows its key may take it.
data Seat {
  name: Name,
  key: Text,
  client: ClientId?,
  is_ready: Bool = false,
  is_excused: Bool = false,  // Nobody waits for them, since they quit or were away past a deadline.
}

fn Room.seat_of(self, client: ClientId) -> Size? {
  claim (result is none) == every seat in @seats { seat.client != client }
  claim if result is some(seat) { occupies(self, client, seat) }

  @seats.find_where(seat => seat.client == client)
}

pub fn Room.has_seat(self, client: ClientId) -> Bool {
  claim result == spec_has_seat(self, client)

  @seat_of(client) is not none
}

// A game without a class has one table.
fn Room.seating(self) -> Seating { @game?.seating else panic("only a game has tables") }

pub fn Room.connect(edit self, edit tx: Tx) -> ClientId {
  client = ClientId(@next_client)
  @next_client += 1
  @outboxes.put(client, Outbox {})
  @tell(edit tx, client, display.welcome)
  @tell_status(edit tx, client)
  client
}

pub fn Room.disconnect(edit self, edit tx: Tx, client: ClientId) {
  // A lost connection closes no market, and leaves the offers, the time and every `ready` as they
  // were.
  claim identical(@game, old @game) and @timer == old @timer
  claim if @game is not none { has_same_readiness(old @seats, @seats) }
  claim every occupant: ClientId { occupant == client or keeps_seat(old self, self, occupant) }

  @outboxes.remove(client)
  if @seat_of(client) is some(seat) { @vacate(edit tx, client, seat) }
}

fn Room.vacate(edit self, edit tx: Tx, client: ClientId, seat: Size) {
  name = @seats[seat].name
  if @game is none {
    _ = @seats.remove(seat)
    return @announce(edit tx, client, :everyone, "{name} left. {@describe_seats()}")
  }

  @seats[seat].client = none
  @announce(edit tx, client, @audience_of(seat), "{name} has gone away.")
}

fn Room.check_may_sit(self, client: ClientId) {
  if @seat_of(client) is not none { fail Refusal.already_seated }
  if @teacher == client { fail Refusal.is_teacher }
}

fn Room.join(edit self, edit tx: Tx, client: ClientId, name: Name) {
  // The new seat's key is 16 random bytes, so nobody can work it out.
  claim if succeeds {
    any Random.bytes(count) returned secret {
      count == 16 and @seats == old @seats + [Seat { name, key: codec.hex(secret), client }]
    }
  }

  // It only hands out a seat with this name, to this client, and between games.
  claim every seat in @seats {
    is_occupied_as_before(old @seats, seat)
      or (seat.client == client and seat.name == name and old @game is none)
  }

  @check_may_sit(client)
  if @game is not none { fail Refusal.game_under_way }
  max_seats = if @is_class() { max_class_size } else { max_players }
  if @seats.size >= max_seats { fail Refusal.seats_taken(max_seats) }
  if @seats.any(seat => seat.name == name) { fail Refusal.name_taken }

  key = codec.hex(Random.bytes(16))
  @seats.push(Seat { name, key, client })

  // The key is only told once, so it mustn't be skipped.
  @enqueue(edit tx, client, "If you're cut off in a game, connect again and type: rejoin {key}")
  @announce(edit tx, client, :everyone, "{name} joined. {@describe_seats()}")
}

fn Room.rejoin(edit self, edit tx: Tx, client: ClientId, key: Str) {
  // Coming back leaves the offers and every `ready` as they were.
  claim identical(@game, old @game) and has_same_readiness(old @seats, @seats)
  claim every occupant: ClientId {
    keeps_seat(old self, self, occupant) or is_key_of(old self, occupant, key)
  }

  // It only hands over a seat that has this key, and only to this client.
  claim every seat in @seats {
    is_occupied_as_before(old @seats, seat)
      or (seat.client == client and seat.key == key and was_there(old @seats, seat))
  }

  @check_may_sit(client)
  seat = @seats.find_where(each => sha256.constant_time_eq(each.key, key))
    else return @dismiss(edit tx, client, "No seat has that key.")

  @seats[seat].is_excused = false

  // The server may not have noticed yet that the old connection is dead.
  if replace(edit @seats[seat].client, client) is some(previous) {
    @dismiss(edit tx, previous, "Your seat has moved to another connection.")
  }

  if edit @timer is some(timer) { timer.is_deserted = false }
  @announce(edit tx, client, @audience_of(seat), "{@seats[seat].name} is back.")
  @tell_status(edit tx, client)
}

fn Room.quit(edit self, edit tx: Tx, client: ClientId) {
  claim every occupant: ClientId { occupant == client or keeps_seat(old self, self, occupant) }
  claim every seat in @seats {
    is_no_more_excused(old @seats, seat) or was_occupied_by(old @seats, seat, client)
  }

  claim if has_moved_on(old self, self) {
    awaits_only(old self, client) and not spec_is_on_hold(old self)
  }

  @dismiss(edit tx, client, "Goodbye.")
  seat = @seat_of(client) else return
  @vacate(edit tx, client, seat)
  if @game is none { return }

  @seats[seat].is_excused = true
  @close_if_all_ready(edit tx)
}

// Terms for the claims

spec fn occupies(room: Room, client: ClientId, seat: Int) -> Bool {
  0 <= seat < room.seats.size and room.seats[seat].client == client
}

spec fn spec_has_seat(room: Room, client: ClientId) -> Bool {
  any seat in room.seats { seat.client == client }
}

// If the client had a seat, it still has one, and hasn't been dismissed since.
spec fn keeps_seat(before: Room, after: Room, client: ClientId) -> Bool {
  if spec_has_seat(before, client) {
    spec_has_seat(after, client)
      and (spec_is_closing(before, client) or not spec_is_closing(after, client))
  }
}

spec fn is_key_of(room: Room, client: ClientId, key: Str) -> Bool {
  any seat in room.seats { seat.client == client and seat.key == key }
}

spec fn was_there(before: [Seat], seat: Seat) -> Bool {
  any was in before { was.name == seat.name and was.key == seat.key }
}

// Nobody occupies the seat, or its occupant already did, under the same name and key.
spec fn is_occupied_as_before(before: [Seat], seat: Seat) -> Bool {
  any was in before {
    was.name == seat.name
      and was.key == seat.key
      and (seat.client is none or seat.client == was.client)
  }
}

spec fn was_occupied_by(before: [Seat], seat: Seat, client: ClientId) -> Bool {
  any was in before { was.name == seat.name and was.client == client }
}

spec fn gives_seats_only_by_join_or_key(
  before: Room,
  after: Room,
  client: ClientId,
  command: Command,
) -> Bool {
  every seat in after.seats {
    is_occupied_as_before(before.seats, seat)
      or (seat.client == client and command == :join(seat.name) and before.game is none)
      or (seat.client == client and command == :rejoin(seat.key) and was_there(before.seats, seat))
  }
}

spec fn gives_no_seat_to_closing_client(before: Room, after: Room, client: ClientId) -> Bool {
  if spec_has_seat(after, client) and not spec_has_seat(before, client) {
    not spec_is_closing(after, client)
  }
}

// Nothing that's typed costs a player their seat or connection, but their `quit` or their key.
spec fn takes_seats_only_by_quit_or_key(
  before: Room,
  after: Room,
  client: ClientId,
  command: Command,
) -> Bool {
  every occupant: ClientId {
    keeps_seat(before, after, occupant)
      or (command == :quit and occupant == client)
      or (command is :rejoin(key) and is_key_of(before, occupant, key))
  }
}
