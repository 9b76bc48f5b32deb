// These tests run the real main with a data folder, on a simulated disk, network and clock.
import random
import server/scenarios {
  checkpoint, kill, power_loss, read_file_bytes, run_command, send_sigterm, start, write_bytes,
  write_file,
}
import ./main

with scenarios

fn with_server(options: [Str], scenario: fn()) {
  scenarios.run(
    main.main,
    settings: ["--listen", "127.0.0.1:8090", "--data", "new/data"] + options,
    scenario,
  )
}

// Sends text on a new connection, and returns what arrives within a second.
fn send(text: Str) -> Text {
  reply = write_bytes("client", text, 1s).bytes().utf8_lossy()
  scenarios.close("client")
  reply
}

type Stop = kill | power_loss | sigterm

fn Stop.happen(self) {
  match self {
    :kill => kill()
    :power_loss => power_loss()
    :sigterm => send_sigterm()
  }
}

fn restart(stop: Stop) {
  stop.happen()
  start([])
}

// Runs another server on the same folder, which is expected to exit.
fn run_another(options: Str = "") -> scenarios.CommandResult {
  run_command("--listen 127.0.0.1:8091 --data new/data {options}")
}

test "adds, drops and numbers outlast a restart" {
  stop = each(Stop.all)
  with_server([], () => {
    expect send("add coast/pier #1 120 95 143\nadd coast/cape 180 120\n") == "ok 3\nok 2\n"
    expect send("add coast/bad 9999\ndrop coast/bad\n") == "ok 1\ndropped 1\n"
    restart(stop)
    expect send("stations\n") == "stations 2 coast/cape:2 coast/pier:3\n"
    expect send("quantile coast 0.8\n") == "quantile 143 within 0 total 5\n"

    expect send("add coast/pier #1 120 95 143\n") == "seen next 2 total 3\n"
    expect send("add coast/pier #2 70000\nadd coast/pier #3 7\n")
      == "error out-of-range\nerror gap next 2\n"
    expect send("add coast/pier 60\nadd coast/pier #2 70\n") == "ok 4\nok 5\n"
    expect send("drop coast/pier\n") == "dropped 5\n"
    restart(stop)
    expect send("add coast/pier #3 1\nadd coast/pier #1 1\n") == "error gap next 1\nok 1\n"
    expect send("stations\n") == "stations 2 coast/cape:2 coast/pier:1\n"
  })
}

test "a second server can't use the folder" {
  with_server([], () => {
    second = run_another()
    expect second.exit_code == 1 and second.stderr.contains("another process")
    expect send("add coast/pier 1\n") == "ok 1\n"
  })
}

const file_names = ["digests.0", "digests.1", "digests.end"]

fn saved_files() -> List<List<u8>?> { file_names.map(name => read_file_bytes("new/data/{name}")) }

test "a folder keeps the options that it was made with, even if it has no stations" {
  with_server([], () => {
    each(Stop.all).happen()
    before = saved_files()
    other = run_another(each("-k 500", "--bits 15"))
    expect other.exit_code == 2 and other.stderr.contains("--bits 16 and -k 1000")
    expect saved_files() == before
    start([])
    expect send("stations\n") == "stations 0\n"
  })
}

test "a folder of random bytes is refused, and left as it is" {
  with_server([], () => {
    expect send("add coast/pier 1\n") == "ok 1\n"
    send_sigterm()
    var rng = random.new(1)
    for name in file_names {
      size = read_file_bytes("new/data/{name}")?.size else panic("{name} is missing")
      write_file("new/data/{name}", List.filled_by(size, _ => u8(rng.below(256))))
    }

    before = saved_files()
    damaged = run_another()
    expect damaged.exit_code == 1 and damaged.stderr.contains("damaged")
    expect saved_files() == before
  })
}

test "a file isn't a folder" {
  scenarios.run(main.main, autostart: false, files: [("new/data", "text")], () => {
    expect run_another().exit_code == 1
  })
}

test "without a folder, nothing is written" {
  scenarios.run(main.main, settings: ["--listen", "127.0.0.1:8090"], () => {
    expect send("add coast/pier #1 1\n") == "ok 1\n"
    expect scenarios.count_writes_containing("pier") == 0
    restart(:sigterm)
    expect send("stations\n") == "stations 0\n"
  })
}
