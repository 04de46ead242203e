// Messages to a group of clients, and the limit on those that a client can cause.
part of room

const announcement_limit = WindowLimit { n: 60, per: 1m }  // far more than six people cause

// Who hears an announcement. Each audience has its own allowance, which no other can use up.
type Audience =
  | everyone     // for the lobby, a game without a class, and the teacher's `hold` and `resume`
  | table(Size)  // for a class's game: that table's players, and the watchers

// Who hears what this seat's player does.
fn Room.audience_of(self, seat: Size) -> Audience {
  if @is_class() and @game is not none { :table(@seating().table_of(seat)) } else { :everyone }
}

fn Room.tell_everyone(edit self, edit tx: Tx, message: Str) {
  for client in @outboxes.keys() { @tell(edit tx, client, message) }
}

fn Room.tell_table(edit self, edit tx: Tx, table: Size, message: Str) {
  seating = @seating()
  for seat in 0..@seats.size {
    if seating.table_of(seat) == table and @seats[seat].client is some(client) {
      @tell(edit tx, client, message)
    }
  }
}

fn Room.tell_watchers(edit self, edit tx: Tx, message: Str) {
  for client in @outboxes.keys() {
    if @seat_of(client) is none { @tell(edit tx, client, message) }
  }
}

// Tells the audience what a client did. A client can do such things as fast as it likes, so past a
// limit only that client is told, or it could flood the others until they missed news.
fn Room.announce(
  edit self,
  edit tx: Tx,
  client: ClientId,
  audience: Audience,
  news: Str,
  news_for_watchers: Str? = none,  // where they should be told something other than the table is
) {
  edit allowance = @announcements.get_or_insert(audience, Window.new())
  if allowance.try_take(announcement_limit, Clock.monotonic()) is not :allowed {
    if @outboxes.has(client) { @tell(edit tx, client, news) }
    return
  }

  match audience {
    :everyone => @tell_everyone(edit tx, news)
    :table(table) => {
      @tell_table(edit tx, table, news)
      @tell_watchers(edit tx, news_for_watchers else news)
    }
  }
}
