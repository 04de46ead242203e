// What a client is told of where things stand.
part of room

// A status holds secrets, so this is the only way to send one.
fn Room.tell_status(edit self, edit tx: Tx, client: ClientId) {
  claim before Room.status(_, reader, _) { reader == client }
  claim tells_only(old self, self, client)
  claim identical(self, Room { ..old self, outboxes: @outboxes })

  @tell(edit tx, client, @status(client, Clock.monotonic()))
}

// All that this client may know of where things stand.
fn Room.status(self, client: ClientId, now: MonotonicTime) -> Text {
  claim before Game.forecast(_, seat) { occupies(self, client, seat) }

  current = @game else return @describe_lobby()
  var lines: List<Text> = [display.heading(current)]
  if @seat_of(client) is some(seat) {
    day = current.forecast(seat)
    table_size = current.seating.size_of(current.seating.table_of(seat))
    lines.push(display.briefing(current.players[seat], current.period, table_size, day))
  }

  if @timer is some(timer) {
    lines.push(
      if @is_on_hold() { display.clock_stopped } else { display.time_left(timer.closes_at - now) }
    )
  }

  lines.push(@describe_wait_for(client))
  lines.join("\n")
}

fn Room.describe_lobby(self) -> Text {
  standings = @last_standings else return @describe_seats()
  "{standings}\n{@describe_seats()}"
}

fn Room.describe_seats(self) -> Text {
  if @seats.is_empty() { return "Nobody has a seat yet." }
  "Seated: {@seats.map(seat => seat.name).join(", ")}."
}

fn Room.describe_wait_for(self, client: ClientId) -> Text {
  if @seat_of(client) is some(seat) { @describe_wait_at(seat) } else { @describe_whole_wait() }
}

// What the game is waiting for, at any table.
fn Room.describe_whole_wait(self) -> Text {
  names = @awaited()
  if not names.is_empty() { return waiting_for(names) }
  if @awaits_teacher() { "Waiting for the teacher." } else { "Every player has gone away." }
}

// A player is only told the names at their own table.
fn Room.describe_wait_at(self, seat: Size) -> Text {
  seating = @seating()
  names = @awaited_at(seating.table_of(seat))
  if not names.is_empty() { return waiting_for(names) }
  if seating.tables() > 1 and not @awaits_teacher() { return "Waiting for the other tables." }
  @describe_whole_wait()
}

fn waiting_for(names: [Name]) -> Text { "Waiting for 'ready' from {names.join(", ")}." }

// The news that this seat is ready, for its table and for the watchers.
fn Room.describe_ready(self, seat: Size) -> (Text, Text) {
  news = "{@seats[seat].name} is ready."
  if @awaited().is_empty() { return (news, news) }
  ("{news} {@describe_wait_at(seat)}", "{news} {@describe_whole_wait()}")
}

// What a seat has offered makes no difference to anyone else's status.
pub proof fn status_hides_offers(
  one: Room,
  other: Room,
  seat: Size,
  client: ClientId,
  now: MonotonicTime,
) {
  require identical(other, Room { ..one, game: other.game, outboxes: other.outboxes })
  require one.game is some(real)
    and other.game is some(changed)
    and differs_only_in_open_and_past_books(real, changed, seat)
  require not occupies(one, client, seat)
  claim one.status(client, now) == other.status(client, now)
}
