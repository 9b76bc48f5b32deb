// What the scripts share. The built server's path is in PROGRAM, and a free port is in PORT.
import exec
import net
import random
import settings
import streams

pub fn check(is_ok: Bool, problem: Str) {
  if not is_ok { panic("{problem}") }
}

pub fn free_port() -> net.Port { settings.port("PORT") else panic("PORT isn't set") }

// The command that runs the server with these extra arguments and this memory limit.
pub fn server_command(arguments: [Text], memory: Str, port: net.Port) -> Command {
  program = Env.get("PROGRAM") else panic("PROGRAM isn't set")
  words: List<Text> = ["STET_MEMORY={memory}", copy Str(program), "--listen", "127.0.0.1:{port}"]
  exec.any_program("env", words + arguments)
}

// Returns once the server is listening.
pub fn start_server(arguments: [Text], memory: Str, port: net.Port) -> exec.Child {
  command = server_command(arguments, memory, port)
  :started(server) = exec.start(command, exec.Start { output: :pipe, error: :inherit })
    else panic("the server didn't start")
  check(Exec.stream(server, :output)?.next() is not none, "the server didn't start")
  server
}

pub fn stop_server(server: exec.Child) {
  check(exec.stop(server, :term, 10s) is :exited(0), "the server didn't stop cleanly")
}

pub fn ask(client: net.Conn, request: Str) -> Text {
  client.add("{request}\n")
  var lines = streams.LineReader.new(32 << 20)
  check(client.next_line(edit lines), "the server closed the connection")
  lines.line().utf8_lossy()
}

pub fn add_line(station: Str, readings: [Int]) -> Text {
  "add {station} {readings.map(reading => "{reading}").join(" ")}"
}

pub fn start(arguments: [Text], memory: Str = "1G") -> exec.Child {
  start_server(arguments, memory, free_port())
}

pub fn kill(server: exec.Child) {
  check(exec.stop(server, :kill, 10s) is :killed(_), "the server had already ended")
}

pub fn connect() -> net.Conn { net.connect("127.0.0.1", free_port()) }

pub fn expect_reply(client: net.Conn, request: Str, expected: Str) {
  reply = ask(client, request)
  check(reply == expected, "{request.first_bytes(40)} got {reply.first_bytes(200)}")
}

pub fn expect_no_start(arguments: [Text], memory: Str, reason: Str) {
  command = server_command(arguments, memory, free_port())
  ended = exec.run(command, exec.Start { error: :pipe }, timeout: 20s) catch e { copy e.result }
  said = ended.error.utf8_lossy()
  check(ended.code() == 1 and said.contains(reason), "it exited with {ended.code()}: {said}")
  check(ended.unchecked_output.is_empty(), "it printed {ended.unchecked_output.utf8_lossy()}")
}

pub fn noise(edit rng: random.Rng, count: Size, bits: Int = 16) -> List<Int> {
  List.filled_by(count, _ => rng.below(1 << bits))
}
