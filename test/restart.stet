// Checks the built server's data folder with real files, kills and memory limits.
import exec
import net
import random
import ./harness { add_line, ask, check, free_port, server_command, start_server, stop_server }

fn start(arguments: [Text], memory: Str = "1G") -> exec.Child {
  start_server(arguments, memory, free_port())
}

fn kill(server: exec.Child) {
  check(exec.stop(server, :kill, 10s) is :killed(_), "the server had already ended")
}

fn connect() -> net.Conn { net.connect("127.0.0.1", free_port()) }

fn expect_reply(client: net.Conn, request: Str, expected: Str) {
  reply = ask(client, request)
  check(reply == expected, "{request.first_bytes(40)} got {reply.first_bytes(200)}")
}

fn expect_no_start(arguments: [Text], memory: Str, reason: Str) {
  command = server_command(arguments, memory, free_port())
  ended = exec.run(command, exec.Start { error: :pipe }, timeout: 20s) catch e { copy e.result }
  said = ended.error.utf8_lossy()
  check(ended.code() == 1 and said.contains(reason), "it exited with {ended.code()}: {said}")
}

fn noise(edit rng: random.Rng, count: Size, bits: Int = 16) -> List<Int> {
  List.filled_by(count, _ => rng.below(1 << bits))
}

// Fills a server's memory, and returns how many stations it took.
fn fill_memory(bits: Int) -> Int {
  client = connect()
  var rng = random.new(1), added = 0
  loop {
    reply = ask(client, add_line("coast/s{added} #1", noise(edit rng, 1000, bits)))
    if reply == "error full" { break }
    check(reply == "ok 1000", "an add failed")
    added += 1
  }

  expect_reply(client, "add coast/s0 #1 5", "seen next 2 total 1000")
  added
}

fn check_full_server(bits: Int, k: Int) {
  arguments: List<Text> = ["--data", "full-{bits}-{k}", "--bits", "{bits}", "-k", "{k}"]
  filled = start(arguments, "64M")
  added = fill_memory(bits)
  kill(filled)
  expect_no_start(arguments, "32M", "too large")

  server = start(arguments, "64M")
  client = connect()
  names = List.filled_by(added, station => "s{station}").sorted()
  expect_reply(
    client,
    "stations",
    "stations {added}{names.map(name => " coast/{name}:1000").join("")}",
  )
  check(ask(client, "quantile coast 0.5").ends_with(" total {added}000"), "no room to merge")
  expect_reply(client, "drop coast/s0", "dropped 1000")
  stop_server(server)
}

fn main() {
  for (bits, k) in [(16, 1000), (8, 1000), (32, 100_000)] { check_full_server(bits, k) }
}
