// What a client is told of where things stand.
part of room

// A status holds secrets, so this is the only way to send one.
fn Room.tell_status(edit self, edit tx: Tx, client: ClientId) {
  claim before Room.status(_, reader, _) { reader == client }
  claim tells_only(old self, self, client)
  claim identical(self, Room { ..old self, outboxes: @outboxes })

  @tell(edit tx, client, @status(client, Clock.monotonic()))
}

// All that this client may know of where things stand.
fn Room.status(self, client: ClientId, now: MonotonicTime) -> Text {
  claim before Game.forecast(_, seat) { occupies(self, client, seat) }

  current = @game else return @describe_lobby()
  var lines: List<Text> = [display.heading(current)]
  if @seat_of(client) is some(seat) {
    day = current.forecast(seat)
    table_size = current.seating.size_of(current.seating.table_of(seat))
    lines.push(display.briefing(current.players[seat], current.period, table_size, day))
  }

  if @timer is some(timer) {
    lines.push(
      if @is_on_hold() { display.clock_stopped } else { display.time_left(timer.closes_at - now) }
    )
  }

  lines.push(@describe_wait_for(client))
  lines.join("\n")
}

fn Room.describe_lobby(self) -> Text {
  standings = @last_standings else return @describe_seats()
  "{standings}\n{@describe_seats()}"
}

fn Room.describe_seats(self) -> Text {
  if @seats.is_empty() { return "Nobody has a seat yet." }
  "Seated: {@seats.map(seat => seat.name).join(", ")}."
}

// Names whoever is awaited at that table, or with none, at any.
fn Room.describe_wait(self, table: Size?) -> Text {
  names = if table is some(own) { @awaited_at(own) } else { @awaited() }
  if not names.is_empty() { return "Waiting for 'ready' from {names.join(", ")}." }
  if @is_on_hold() and @are_all_ready() { return "Waiting for the teacher." }
  if table is not none and @seats.size > max_players { return "Waiting for the other tables." }
  "Every player has gone away."
}

fn Room.describe_wait_for(self, client: ClientId) -> Text {
  @describe_wait(if @seat_of(client) is some(seat) { @table_of(seat) } else { none })
}

fn Room.describe_ready(self, seat: Size, table: Size?) -> Text {
  wait = if @awaited().is_empty() { "" } else { " {@describe_wait(table)}" }
  "{@seats[seat].name} is ready.{wait}"
}

// Asking doesn't help either: what a seat has offered makes no difference to anyone else's status.
pub proof fn status_hides_offers(
  one: Room,
  other: Room,
  seat: Size,
  client: ClientId,
  now: MonotonicTime,
) {
  require identical(other, Room { ..one, game: other.game, outboxes: other.outboxes })
  require one.game is some(real)
    and other.game is some(changed)
    and differs_only_in_open_and_past_books(real, changed, seat)
  require not occupies(one, client, seat)
  claim one.status(client, now) == other.status(client, now)
}
