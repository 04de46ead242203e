// Messages to a group of clients, and the limit on those that a client can cause.
part of room

const announcement_limit = WindowLimit { n: 60, per: 1m }  // far more than six people cause

fn Room.tell_everyone(edit self, edit tx: Tx, message: Str) {
  for client in @outboxes.keys() { @tell(edit tx, client, message) }
}

fn Room.tell_table(edit self, edit tx: Tx, table: Size, message: Str) {
  for seat in 0..@seats.size {
    if @table_of(seat) == table and @seats[seat].client is some(client) {
      @tell(edit tx, client, message)
    }
  }
}

fn Room.tell_watchers(edit self, edit tx: Tx, message: Str) {
  for client in @outboxes.keys() {
    if @seat_of(client) is none { @tell(edit tx, client, message) }
  }
}

// Tells everyone what a client did, or if it was at a table, just that table and the watchers. A
// client can do such things as fast as it likes, so past a limit only that client is told, or it
// could flood the others until they missed news.
fn Room.announce(
  edit self,
  edit tx: Tx,
  client: ClientId,
  news: Str,
  table: Size? = none,
  news_for_watchers: Str? = none,
) {
  edit allowance = @announcements.get_or_insert(table, Window.new())
  if allowance.try_take(announcement_limit, Clock.monotonic()) is not :allowed {
    if @outboxes.has(client) { @tell(edit tx, client, news) }
    return
  }

  own = table else return @tell_everyone(edit tx, news)
  @tell_table(edit tx, own, news)
  @tell_watchers(edit tx, news_for_watchers else news)
}
