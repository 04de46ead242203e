// Starts the built server and talks to it, for the scripts here and in slow/. They're given the
// program's path in PROGRAM, and a free port in PORT.
import exec
import net
import settings
import unix

pub unique type Server { process: exec.Child, port: net.Port, teacher_key: Text? }

// Returns once the server is listening. A second one at the same time needs a port offset.
pub fn start(options: Str, port_offset: Int = 0) -> Server {
  program = Env.get("PROGRAM") else panic("PROGRAM isn't set")
  first_port = settings.port("PORT") else panic("PORT isn't set")
  port = net.Port(first_port.number() + port_offset)
  arguments = "--listen 127.0.0.1:{port} {options}".words().map(word => Text(word))
  command = exec.any_program(program, arguments)
  :started(process) = exec.start(command, exec.Start { output: :pipe, error: :inherit })
    else panic("the server didn't start")

  output = Exec.stream(process, :output) else panic("the server has no output")
  printed =
    read_through(output, if arguments.has("--class") { "teacher key: " } else { "listening" })
  teacher_key = printed.cut_text("\nteacher key: ").1.map(key => Text(key.trim()))
  Server { process, port, teacher_key }
}

pub fn Server.connect(self) -> net.Conn { net.connect("127.0.0.1", @port) }

pub fn Server.connect_player(self, name: Str) -> net.Conn {
  player = @connect()
  _ = ask(player, "join {name}", "{name} joined.")
  player
}

pub fn Server.connect_teacher(self) -> net.Conn {
  key = @teacher_key else panic("only a class has a teacher")
  teacher = @connect()
  _ = ask(teacher, "teach {key}", "You are the teacher.")
  teacher
}

pub fn Server.stop(self) {
  // On Windows, :term is a kill.
  stopped = exec.stop(@process, :term, 10s)
  if stopped is not :exited(0) and Process.system() is not :windows {
    panic("the server didn't stop cleanly")
  }
}

// Adds the last newline.
pub fn send(client: net.Conn, lines: Str) { client.add("{lines}\n".bytes) }

// No script types a command that should be refused, so this panics at a refusal.
pub fn read_until(client: net.Conn, is_complete: fn(Str) -> Bool) -> Text {
  var told = ""
  while not is_complete(told) {
    more = client.next() else panic("the server hung up after: {told.last_bytes(2000)}")
    told.add(more.utf8_lossy())
    if told.contains("No:") { panic("a command was refused: {told.last_bytes(2000)}") }
  }

  told
}

// Reads until the marker has come, and then to the end of a line.
pub fn read_through(client: net.Conn, marker: Str) -> Text {
  read_until(client, told => told.ends_with("\n") and told.contains(marker))
}

pub fn ask(client: net.Conn, lines: Str, marker: Str) -> Text {
  send(client, lines)
  read_through(client, marker)
}
