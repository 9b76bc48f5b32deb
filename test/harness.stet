// What the scripts share. The built server's path is in PROGRAM, and a free port is in PORT.
import exec
import net
import random
import settings
import streams
import tasks

pub fn check(is_ok: Bool, problem: Str) {
  if not is_ok { panic("{problem}") }
}

// ## Servers
//
// A script that runs several at once gives each its own `slot`, which chooses its port.

fn port_of(slot: Int) -> net.Port {
  first = settings.port("PORT") else panic("PORT isn't set")
  net.Port(Int(first) + slot)
}

fn server_command(arguments: [Text], memory: Str, slot: Int) -> Command {
  program = Env.get("PROGRAM") else panic("PROGRAM isn't set")
  address = "127.0.0.1:{port_of(slot)}"
  words: List<Text> = ["STET_MEMORY={memory}", copy Str(program), "--listen", address]
  exec.any_program("env", words + arguments)
}

// Runs the server with these extra arguments and this memory limit, and returns once it's
// listening.
pub fn start(arguments: [Text], memory: Str = "1G", slot: Int = 0) -> exec.Child {
  command = server_command(arguments, memory, slot)
  :started(server) = exec.start(command, exec.Start { output: :pipe, error: :inherit })
    else panic("the server didn't start")
  check(Exec.stream(server, :output)?.next() is not none, "the server didn't start")
  server
}

pub fn stop(server: exec.Child) {
  check(exec.stop(server, :term, 10s) is :exited(0), "the server didn't stop cleanly")
}

pub fn kill(server: exec.Child) {
  check(exec.stop(server, :kill, 10s) is :killed(_), "the server had already ended")
}

// The server is stopped after `work`, and so after its connections have closed.
pub fn with_server<E>(arguments: [Text], memory: Str, work: fn() fails E) {
  server = start(arguments, memory)
  work()
  stop(server)
}

// The server has to exit with 1 and give this reason, without saying that it's listening.
pub fn expect_no_start(arguments: [Text], memory: Str, reason: Str) {
  command = server_command(arguments, memory, slot: 0)
  ended = exec.run(command, exec.Start { error: :pipe }, timeout: 20s) catch e { copy e.result }
  said = ended.error.utf8_lossy()
  check(ended.code() == 1 and said.contains(reason), "it exited with {ended.code()}: {said}")
  check(ended.unchecked_output.is_empty(), "it printed {ended.unchecked_output.utf8_lossy()}")
}

// ## Requests

pub fn connect(slot: Int = 0) -> net.Conn { net.connect("127.0.0.1", port_of(slot)) }

pub fn ask(client: net.Conn, request: Str) -> Text {
  client.add("{request}\n")
  var lines = streams.LineReader.new(32 << 20)
  check(client.next_line(edit lines), "the server closed the connection")
  lines.line().utf8_lossy()
}

fn check_reply(request: Str, reply: Str, expected: Str) {
  check(reply == expected, "{request.first_bytes(40)} got {reply.first_bytes(200)}")
}

pub fn expect_reply(client: net.Conn, request: Str, expected: Str) {
  check_reply(request, ask(client, request), expected)
}

// Like `expect_reply`, but returns false if the request gets `error full`.
pub fn expect_unless_full(client: net.Conn, request: Str, expected: Str) -> Bool {
  reply = ask(client, request)
  if reply == "error full" { return false }
  check_reply(request, reply, expected)
  true
}

// Like `expect_reply`, but gives the memory that drops have freed five seconds to come back.
pub fn expect_soon(client: net.Conn, request: Str, expected: Str) {
  began_at = Clock.monotonic()
  while not expect_unless_full(client, request, expected) {
    check(Clock.monotonic() - began_at < 5s, "{request.first_bytes(40)} still got error full")
    _ = tasks.sleep(50ms)
  }
}

// ## Readings

// Random readings, which make the deepest trees.
pub fn noise(edit rng: random.Rng, count: Size, bits: Int = 16) -> List<Int> {
  List.filled_by(count, _ => rng.below(1 << bits))
}

// `station` may have a line's number after it.
pub fn add_line(station: Str, readings: [Int]) -> Text {
  "add {station} {readings.map(reading => "{reading}").join(" ")}"
}

// Adds lines of noise until one gets `error full`, and returns how many were taken. `station_for`
// names each line's station, from a count of 0. None of them may have readings yet.
pub fn add_until_full(
  client: net.Conn,
  seed: Int,
  readings_each: Size,
  bits: Int,
  station_for: fn(Int) -> Text,
) -> Int {
  var rng = random.new(seed), totals = Map<Text, Int>(), added = 0
  loop {
    station = station_for(added)
    edit total = totals.get_or_insert(station, 0)
    total += readings_each
    line = add_line(station, noise(edit rng, readings_each, bits))
    if not expect_unless_full(client, line, "ok {total}") { return added }
    added += 1
  }
}

// The server has to list just these stations, which are in one region and have `total` readings
// each.
pub fn expect_stations(client: net.Conn, stations: [Text], total: Int) {
  tallies = stations.sorted().map(station => " {station}:{total}")
  expect_reply(client, "stations", "stations {tallies.size}{tallies.join("")}")
}
