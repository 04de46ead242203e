// Making, repeating and withdrawing offers.
part of room

fn Room.add_offer(
  edit self,
  edit tx: Tx,
  client: ClientId,
  side: Side,
  offer: Offer,
  now: MonotonicTime,
) {
  claim tells_only(old self, self, client)
  claim succeeds == may_add_offer(old self, client, side, offer, now)

  seat = @seat_of(client) else fail Refusal.not_seated
  if @is_paused(now) { fail Refusal.too_late }
  edit current = @game else fail Refusal.no_game
  current.add_offer(seat, side, offer)
  @confirm_change(edit tx, client, seat, display.offers(current.players[seat].book))
}

fn Room.repeat(edit self, edit tx: Tx, client: ClientId, now: MonotonicTime) {
  claim tells_only(old self, self, client)
  claim succeeds == may_repeat_offers(old self, client, now)

  seat = @seat_of(client) else fail Refusal.not_seated
  is_paused = @is_paused(now)
  edit current = @game else fail Refusal.no_game

  // With nothing to repeat, it would be no use to type it again after the pause.
  if is_paused and current.players[seat].yesterday() != Book {} { fail Refusal.too_late }
  current.repeat_offers(seat)
  @confirm_change(edit tx, client, seat, display.offers(current.players[seat].book))
}

fn Room.cancel(edit self, edit tx: Tx, client: ClientId) {
  claim tells_only(old self, self, client)
  claim succeeds == is_playing(old self, client)

  seat = @seat_of(client) else fail Refusal.not_seated
  edit current = @game else fail Refusal.no_game
  current.cancel_offers(seat)
  @confirm_change(edit tx, client, seat, display.offers(current.players[seat].book))
}

// A change unseals the offers, so that the others can't close the market halfway through it.
fn Room.confirm_change(edit self, edit tx: Tx, client: ClientId, seat: Size, offers: Str) {
  was_ready = replace(edit @seats[seat].is_ready, false)
  @tell(edit tx, client, offers)
  if was_ready {
    @tell(edit tx, client, "Type 'ready' again when you're done.")
  }
}

// Terms for the claims

// Nobody else is sent anything about one of these, whether or not it's accepted.
spec fn edits_offers(command: Command) -> Bool { command is :offer(_, _) | :again | :cancel }

// Whether an edit is allowed depends on nobody else's offers.
spec fn may_edit_offers(
  room: Room,
  client: ClientId,
  command: Command,
  now: MonotonicTime,
) -> Bool {
  match command {
    :offer(side, offer) => may_add_offer(room, client, side, offer, now)
    :again => may_repeat_offers(room, client, now)
    :cancel => is_playing(room, client)
    else => false
  }
}

spec fn is_playing(room: Room, client: ClientId) -> Bool {
  room.game is not none and spec_has_seat(room, client)
}

spec fn may_add_offer(
  room: Room,
  client: ClientId,
  side: Side,
  offer: Offer,
  now: MonotonicTime,
) -> Bool {
  not spec_is_paused(room, now)
    and room.seat_of(client) is some(own)
    and room.game is some(current)
    and may_offer(current.players[own], side, offer)
}

spec fn may_repeat_offers(room: Room, client: ClientId, now: MonotonicTime) -> Bool {
  not spec_is_paused(room, now)
    and room.seat_of(client) is some(own)
    and room.game is some(current)
    and may_repeat(current.players[own])
}

// The client's book is what they asked for, and nothing else in the game has changed.
spec fn edits_book_as_asked(before: Room, after: Room, client: ClientId, command: Command) -> Bool {
  any seat in 0..before.seats.size {
    occupies(before, client, seat)
      and before.game is some(was)
      and after.game is some(current)
      and differs_only_in_open_book(was, current, seat)
      and is_book_asked_for(was.players[seat], command, current.players[seat].book)
  }
}

spec fn is_book_asked_for(owner: Player, command: Command, book: Book) -> Bool {
  match command {
    :offer(side, offer) => has_added(owner.book, book, side, offer)
    :again => book == four_periods_ago(owner)
    :cancel => book == Book {}
    else => false
  }
}

// Each seat has no offers, or just those that it had.
spec fn adds_no_offers(before: Room, after: Room) -> Bool {
  if after.game is some(current) {
    every seat, owner in current.players {
      owner.book == Book {}
        or (before.game is some(was) and was.players.get(seat)?.book == owner.book)
    }
  }
}

// Apart from the game and the outboxes, all that has changed is that the client's seat isn't ready.
// Others can see who is awaited, so an offer has to do the same to that whatever its terms are.
spec fn only_unseals(before: Room, after: Room, client: ClientId) -> Bool {
  before.seat_of(client) is some(own)
    and identical(after, Room {
      ..before,
      game: after.game,
      outboxes: after.outboxes,
      seats: after.seats,
    })
    and after.seats.size == before.seats.size
    and every at, was in before.seats {
      after.seats[at] == Seat { ..was, is_ready: was.is_ready and at != own }
    }
}
