// Handles one connection. Everything that a client is told goes through its outbox in the room, so
// that replies and news stay in order, and a slow client delays nobody else.
import net
import shared_state
import tasks
import server/listener
import ./command
import ./room { ClientId, Shared }

const max_line_size = 256

// How long a client may leave the server stuck sending to them.
const no_write_limit: Duration? = forever
const default_write_limit: Duration? = none  // The listener then uses its own, of 60 seconds.

pub const options: listener.Options = listener.Options {
  max_connections: 500,
  idle_timeout: forever,  // People think, and some only watch. TCP keepalive drops a dead client.
  files_per_connection: 0,
  memory_per_connection: 512 << 10,
  shutdown_timeout: 4s,
}

// However the connection ends, even in a panic, its Visit is dropped, and that runs the cleanup.
unique type Visit { client: ClientId } cleanup disconnect(client)

fn disconnect(client: ClientId) {
  shared_state.change(Shared, (state, tx) => state.disconnect(edit tx, client))
}

pub fn handle_connection(edit connection: listener.Connection) {
  // It only obeys the line that it has just read, and in the name of its own client.
  claim before obey(sender, typed) {
    room.Room.connect returned sender
      and last listener.Connection.read_line_or returned some(arrived)
      and arrived == typed
  }

  visit = Visit { client: shared_state.change(Shared, (state, tx) => state.connect(edit tx)) }
  loop {
    outbox = shared_state.change(Shared, (state, _) => state.take_outbox(visit.client))

    // Reading slowly mustn't cost a player their seat.
    has_seat = shared_state.read(Shared, state => state.has_seat(visit.client))
    connection.write_timeout = if has_seat { no_write_limit } else { default_write_limit }
    connection.send(outbox.text)
    if outbox.is_last { return }

    // The send waits for a slow reader, so only now has the player caught up. Any sooner, their
    // status would go stale in the outbox while they were still reading what came before it.
    if outbox.is_skipping {
      shared_state.change(Shared, (state, tx) => state.catch_up(edit tx, visit.client))
    }

    connection.mark_idle()
    line = connection.read_line_or(
      max_line_size,
      room.output_for(visit.client),
      () => shared_state.read(Shared, state => state.has_output(visit.client)),
    ) else continue

    if not line.trim().is_empty() { obey(visit.client, line) }
  }
}

// A typing mistake doesn't close the connection, since people type these lines by hand. The
// listener itself turns away a browser's request.
fn obey(client: ClientId, line: [u8]) {
  claim before room.Room.run(_, _, sender, asked, _) {
    sender == client and command.parse(line) returned asked
  }

  {
    typed = command.parse(line)
    shared_state.change(Shared, (state, tx) => {
      // Another client may have got this one dismissed while its line was being read.
      if not state.is_closing(client) { state.run(edit tx, client, typed, Clock.monotonic()) }
    })
  } catch e {
    reason = "No: {e}"
    shared_state.change(Shared, (state, tx) => state.tell(edit tx, client, reason))
  }
}

// The listener calls this whenever a connection ends, unless handle_connection returned normally.
pub fn send_goodbye(socket: net.Conn, reason: listener.EndReason) {
  match reason {
    :full => _ = Net.write(socket, "The server is full.\n")
    :draining => _ = Net.write(socket, "The server is shutting down.\n")
    :too_long => _ = Net.write(socket, "That line is too long.\n")
    :idle | :stopped(_) | :closed | :aborted => {}
  }
}
