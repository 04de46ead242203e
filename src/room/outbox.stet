// What each client has yet to be sent, and what happens when one falls behind.
part of room

const max_outbox_size = 256 << 10  // Past this, news is skipped or a watcher is disconnected.
const output_added = tasks.Notify.new()

pub data Outbox {
  text: Text = "",
  is_last: Bool = false,      // The connection ends once the text has been sent.
  is_skipping: Bool = false,  // Its player gets no more news until the text has been sent.
}

pub fn output_for(client: ClientId) -> tasks.Notify { output_added.derive(Int(client)) }

pub fn Room.has_output(self, client: ClientId) -> Bool { @outboxes.at(client).text != "" }

pub fn Room.is_closing(self, client: ClientId) -> Bool {
  claim result == spec_is_closing(self, client)

  @outboxes.at(client).is_last
}

pub fn Room.take_outbox(edit self, client: ClientId) -> Outbox {
  edit outbox = @outboxes.at_to_edit(client)
  text = replace(edit outbox.text, "")
  Outbox { ..outbox, text }
}

// Sends a message, unless the client is too far behind. Then a player misses it, and anyone else is
// disconnected.
pub fn Room.tell(edit self, edit tx: Tx, client: ClientId, message: Str) {
  claim tells_only(old self, self, client)

  // Editing an outbox copies its text, so a message that won't be sent is dropped before that. For
  // a closing connection this is only a shortcut, since `enqueue` would drop it too.
  outbox = @outboxes.at(client)
  if outbox.is_last or outbox.is_skipping { return }

  if outbox.text.size + message.size <= max_outbox_size {
    @enqueue(edit tx, client, message)
  } else if @has_seat(client) {
    @outboxes.at_to_edit(client).is_skipping = true
  } else {
    @dismiss(edit tx, client, "You fell too far behind.")
  }
}

// Sends a message, however far behind the client is.
fn Room.enqueue(edit self, edit tx: Tx, client: ClientId, message: Str) {
  edit outbox = @outboxes.at_to_edit(client)

  // Nothing follows a connection's last message, even from a caller that doesn't go through `tell`.
  if outbox.is_last { return }

  outbox.text.add("{message}\n")
  tx.wake_all(output_for(client))
}

// Starts the news again, for a player who has been sent all that came before the gap.
pub fn Room.catch_up(edit self, edit tx: Tx, client: ClientId) {
  // Their offers and their `ready` stand, as does all else but their own outbox.
  claim tells_only(old self, self, client)
  claim identical(self, Room { ..old self, outboxes: @outboxes })

  @outboxes.at_to_edit(client).is_skipping = false
  @tell(edit tx, client, "You fell behind, so some news was skipped.")
  @tell_status(edit tx, client)
}

fn Room.dismiss(edit self, edit tx: Tx, client: ClientId, message: Str) {
  @enqueue(edit tx, client, message)
  @outboxes.at_to_edit(client).is_last = true
}

// Terms for the claims

spec fn tells_only(before: Room, after: Room, client: ClientId) -> Bool {
  every other: ClientId {
    other == client or identical(after.outboxes.get(other), before.outboxes.get(other))
  }
}

// The server has decided to close this connection.
spec fn spec_is_closing(room: Room, client: ClientId) -> Bool {
  room.outboxes.get(client) is some(outbox) and outbox.is_last
}
