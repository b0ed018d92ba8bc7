// How the scripts start and stop the built server, and talk to it.
import exec
import net
import settings
import streams

pub type Session { pub socket: net.Conn, lines: streams.LineReader = streams.LineReader.new(1_024) }

pub fn Session.new(port: net.Port) -> Session { Session { socket: net.connect("127.0.0.1", port) } }

pub fn Session.read_line(edit self) -> Text {
  if not @socket.next_line(edit @lines) { panic("the server closed the connection") }
  @lines.line().utf8_lossy()
}

// A script may use the next few ports too.
pub fn first_port() -> net.Port { settings.port("PORT") else panic("PORT isn't set") }

pub fn start(
  port: net.Port,
  variables: List<exec.EnvVar> = [],
  folder: Str = "data",
) -> exec.Child {
  program = Env.get("PROGRAM") else panic("PROGRAM isn't set")
  command = exec.any_program(program, [
    "--listen",
    "127.0.0.1:{port}",
    "--data",
    "{folder}",
    "--tests",
    "memory,disk",
  ])
  :started(server) = exec.start(command, exec.Start {
    output: :pipe,
    error: :inherit,
    settings: variables,
  }) else panic("the server didn't start")

  if Exec.stream(server, :output)?.next() is none { panic("the server didn't start") }
  server
}

pub fn stop_cleanly(take server: exec.Child, timeout: Duration = 30s) {
  if exec.stop(server, :term, timeout) is not :exited(0) { panic("the server didn't stop cleanly") }
}

pub fn kill(take server: exec.Child) { _ = exec.stop(server, :kill, 10s) }

// Sends a request for each number, and checks its reply.
pub fn exchange(
  edit session: Session,
  numbers: [Int],
  request: fn(Int) -> Text,
  reply: fn(Int) -> Text,
) {
  for batch in numbers.chunks(200) {
    session.socket.add(batch.map(n => "{request(n)}\n").join(""))
    for n in batch {
      if session.read_line() != reply(n) { panic("a reply is wrong") }
    }
  }
}

pub data Expected { serial: Text, verdict: Text }

pub fn check_verdicts(port: net.Port, servers: [Expected]) {
  var session = Session(port)
  for batch in servers.chunks(200) {
    session.socket.add(batch.map(server => "VERDICT {server.serial}\n").join(""))
    for server in batch {
      if session.read_line() != server.verdict { panic("a verdict is wrong") }
    }
  }
}
