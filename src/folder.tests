// What a client sees of a server that has a data folder, through restarts and failures.
import codec
import random
import tasks
import server/scenarios {
  becomes_true, checkpoint, kill, power_loss, read_file_bytes, remove_file, run_command,
  send_sigterm, set_disk_fault, start, wait, write_bytes, write_bytes_until, write_file,
}
import ./main
import ./scenes

with scenarios

fn with_folder(options: [Str] = [], scene: fn()) {
  scenes.with_server(["--data", "new/data"] + options, scene)
}

// Sends text on a connection of its own, so that it makes no difference if the server has
// restarted.
fn send_once(text: Str) -> Text {
  reply = scenes.send("client", text)
  scenarios.close("client")
  reply
}

type Stop = kill | power_loss | sigterm

fn Stop.happen(self) {
  match self {
    :kill => kill()
    :power_loss => power_loss()
    :sigterm => send_sigterm()
  }
}

fn restart(stop: Stop) {
  stop.happen()
  start([])
}

// Runs another server on the same folder, which is expected to exit.
fn run_another(options: Str = "") -> scenarios.CommandResult {
  run_command("--listen 127.0.0.1:8091 --data new/data {options}")
}

// ## Restarts

test "adds, drops and numbers outlast a restart" {
  stop = each(Stop.all)
  with_folder(() => {
    expect send_once("add coast/pier #1 120 95 143\nadd coast/cape 180 120\n") == "ok 3\nok 2\n"
    expect send_once("add coast/bad 9999\ndrop coast/bad\n") == "ok 1\ndropped 1\n"
    restart(stop)
    expect send_once("stations\n") == "stations 2 coast/cape:2 coast/pier:3\n"
    expect send_once("quantile coast 0.8\n") == "quantile 143 within 0 total 5\n"

    expect send_once("add coast/pier #1 120 95 143\n") == "seen next 2 total 3\n"
    expect send_once("add coast/pier #2 70000\nadd coast/pier #3 7\n")
      == "error out-of-range\nerror gap next 2\n"
    expect send_once("add coast/pier 60\nadd coast/pier #2 70\n") == "ok 4\nok 5\n"
    expect send_once("drop coast/pier\n") == "dropped 5\n"
    restart(stop)
    expect send_once("add coast/pier #3 1\nadd coast/pier #1 1\n") == "error gap next 1\nok 1\n"
    expect send_once("stations\n") == "stations 2 coast/cape:2 coast/pier:1\n"
  })
}

test "moves, and the numbers that they leave behind, outlast a restart" {
  stop = each(Stop.all)
  with_folder(() => {
    expect send_once("add coast/peir #1 120 95\nadd coast/pier 143\nadd coast/cape 180 120\n")
      == "ok 2\nok 1\nok 2\n"
    expect send_once("move coast/peir coast/pier\nmove coast/cape hills/cape\n")
      == "moved 2 total 3\nmoved 2 total 2\n"
    restart(stop)
    expect send_once("stations\n") == "stations 2 coast/pier:3 hills/cape:2\n"
    expect send_once("quantile hills 1\nquantile coast 1\n")
      == "quantile 180 within 0 total 2\nquantile 143 within 0 total 3\n"
    expect send_once("move coast/peir coast/pier\nadd coast/peir #1 120 95\nadd coast/peir 7\n")
      == "error unknown\nseen next 2 total 0\nok 1\n"
  })
}

test "a name that a move emptied can be dropped, and then starts again from 1" {
  with_folder(() => {
    expect send_once("add coast/a #1 5\nadd coast/a #2 6\nmove coast/a coast/b\n")
      == "ok 1\nok 2\nmoved 2 total 2\n"
    expect send_once("add coast/a #2 6\ndrop coast/a\ndrop coast/a\nstations\n")
      == "seen next 3 total 0\ndropped 0\nerror unknown\nstations 1 coast/b:2\n"

    restart(each(Stop.all))
    expect send_once("add coast/a #2 9\nadd coast/a #1 9\ndigest coast\n")
      == "error gap next 1\nok 1\ndigest total 3 nodes 5-5:1 6-6:1 9-9:1\n"

    // This name never used a number, so it has nothing to drop.
    expect send_once("add coast/c 7\nmove coast/c coast/b\ndrop coast/c\n")
      == "ok 1\nmoved 1 total 3\nerror unknown\n"

    expect send_once("move coast/a coast/b\n") == "moved 1 total 4\n"
    set_disk_fault(:full)
    expect send_once("drop coast/a\nadd coast/a #1 9\n") == "error storage\nseen next 2 total 0\n"
    set_disk_fault(:ok)
    wait(4s)
    expect send_once("drop coast/a\n") == "dropped 0\n"
  })
}

// ## Making and refusing a folder

test "a second server can't use the folder" {
  with_folder(() => {
    second = run_another()
    expect second.exit_code == 1 and second.stderr.contains("another process")
    expect send_once("add coast/pier 1\n") == "ok 1\n"
  })
}

const file_names = ["digests.0", "digests.1", "digests.end", "digests.made"]

fn saved_files() -> List<List<u8>?> { file_names.map(name => read_file_bytes("new/data/{name}")) }

test "a folder keeps the options that it was made with, even if it has no stations" {
  with_folder(() => {
    each(Stop.all).happen()
    before = saved_files()
    other = run_another(each("-k 500", "--bits 15"))
    expect other.exit_code == 2 and other.stderr.contains("--bits 16 and -k 1000")
    expect saved_files() == before
    start([])
    expect send_once("stations\n") == "stations 0\n"
  })
}

test "a folder of random bytes is refused, and left as it is" {
  with_folder(() => {
    expect send_once("add coast/pier 1\n") == "ok 1\n"
    send_sigterm()
    var rng = random.new(1)
    for name in file_names {
      size = read_file_bytes("new/data/{name}")?.size else panic("{name} is missing")
      write_file("new/data/{name}", List.filled_by(size, _ => u8(rng.below(256))))
    }

    before = saved_files()
    damaged = run_another()
    expect damaged.exit_code == 1 and damaged.stderr.contains("damaged")
    expect saved_files() == before
  })
}

test "a folder that has lost its log isn't taken for a new one" {
  with_folder(() => {
    expect send_once("add coast/pier 1\n") == "ok 1\n"
    each(Stop.all).happen()
    is_removed = each(true, false)
    for name in ["digests.0", "digests.1", "digests.end"] {
      if is_removed { remove_file("new/data/{name}") } else { write_file("new/data/{name}", []) }
    }

    for _ in 0..2 {
      damaged = run_another()
      expect damaged.exit_code == 1 and damaged.stderr.contains("damaged")
    }
  })
}

test "whatever fails as a folder is made, the server starts on it afterwards" {
  scenarios.run(main.main, autostart: false, () => {
    simulate(() => {
      start(["--listen", "127.0.0.1:8090", "--data", "new/data"])

      // A simulation resumes tasks late, so `start` may return before the server listens.
      _ = becomes_true(1m, () => send_once("stations\n") != "")
    })

    // The first start may have failed, as it should if it can't listen.
    start([])
    expect send_once("add coast/pier 1\n") == "ok 1\n"
    restart(:power_loss)
    expect send_once("stations\n") == "stations 1 coast/pier:1\n"
  })
}

test "a file isn't a folder" {
  scenarios.run(main.main, autostart: false, files: [("new/data", "text")], () => {
    expect run_another().exit_code == 1
  })
}

test "without a folder, nothing is written" {
  scenes.with_server(() => {
    expect send_once("add coast/pier #1 1\n") == "ok 1\n"
    expect scenarios.count_writes_containing("pier") == 0
    restart(:sigterm)
    expect send_once("stations\n") == "stations 0\n"
  })
}

// ## A disk that fails

const refused_storage = "error storage\n"

fn expect_only_changes_refused() {
  expect send_once("add coast/pier #2 6\ndrop coast/pier\nadd coast/cape 6\n")
    == refused_storage.repeat(3)
  expect send_once("move coast/pier coast/cape\nmove coast/cape coast/pier\n")
    == "error storage\nerror unknown\n"
  expect send_once("add coast/pier #1 5\nadd coast/pier #3 5\n")
    == "seen next 2 total 1\nerror gap next 2\n"
  expect send_once("add coast/pier 70000\ndrop coast/cape\n")
    == "error out-of-range\nerror unknown\n"
  expect send_once("rank coast 9\nstations\n")
    == "rank 1 within 0 total 1\nstations 1 coast/pier:1\n"
}

test "a full disk refuses changes until there's room, even if the server starts on it" {
  with_folder(() => {
    expect send_once("add coast/pier #1 5\n") == "ok 1\n"
    set_disk_fault(:full)
    expect_only_changes_refused()
    stop: Stop? = each(none, :kill, :power_loss, :sigterm)
    if stop is some(how) { restart(how) }
    wait(each(0s, 10m))
    expect_only_changes_refused()

    // A log that couldn't be closed has to be copied first, which is tried every half minute.
    set_disk_fault(:ok)
    wait(if stop is none { 4s } else { 35s })
    expect send_once("add coast/pier #2 6\n") == "ok 2\n"
    restart(:kill)
    expect send_once("digest coast/pier\n") == "digest total 2 nodes 5-5:1 6-6:1\n"
    expect send_once("stations\n") == "stations 1 coast/pier:2\n"
  })
}

test "a move that a full disk refused works once there's room" {
  with_folder(() => {
    expect send_once("add coast/peir 7\nadd coast/pier 120 95 143\nadd hills/cape 180 120\n")
      == "ok 1\nok 3\nok 2\n"
    set_disk_fault(:full)
    expect send_once("move coast/peir coast/pier\nstations\n")
      == "error storage\nstations 3 coast/peir:1 coast/pier:3 hills/cape:2\n"
    set_disk_fault(:ok)
    wait(4s)
    expect send_once("move coast/peir coast/pier\n") == "moved 1 total 4\n"
    restart(:power_loss)
    expect send_once("stations\n") == "stations 2 coast/pier:4 hills/cape:2\n"
  })
}

test "a move that may not be saved gets no reply, and isn't shown until it is" {
  with_folder(() => {
    expect send_once("add r/a 5\n") == "ok 1\n"
    set_disk_fault(:error)
    reply = write_bytes_until("a", "move r/a r/b\n", 1m, so_far => so_far.is_closed())
    expect reply.bytes().is_empty() and reply.is_closed()
    expect send_once("move r/a r/b\nstations\n") == refused_storage.repeat(2)

    set_disk_fault(:ok)
    wait(4s)
    expect send_once("move r/a r/b\n") == "error unknown\n"
    restart(:power_loss)
    expect send_once("stations\n") == "stations 1 r/b:1\n"
  })
}

test "a change that may not be saved gets no reply, and isn't shown until it is" {
  with_folder(() => {
    expect send_once("add coast/pier #1 5\n") == "ok 1\n"
    set_disk_fault(:error)
    reply = write_bytes_until(
      "a",
      "rank coast 9\nadd coast/pier #2 6\n",
      1m,
      so_far => so_far.is_closed(),
    )
    expect reply.bytes() == "rank 1 within 0 total 1\n" and reply.is_closed()
    expect send_once("add coast/pier #2 6\nrank coast 9\nstations\n") == refused_storage.repeat(3)

    set_disk_fault(:ok)
    wait(4s)
    expect send_once("add coast/pier #2 6\nadd coast/pier #3 7\n") == "seen next 3 total 2\nok 3\n"
    restart(:power_loss)
    expect send_once("digest coast\n") == "digest total 3 nodes 5-5:1 6-6:1 7-7:1\n"
  })
}

test "while a sync is slow, nothing that waits for it is shown" {
  with_folder(() => {
    set_disk_fault(:slow(10s))
    expect write_bytes("a", "add coast/pier #1 5\n", 1s).bytes().is_empty()
    expect send_once(each("add coast/pier #1 5\n", "stations\n", "rank coast 9\n")) == ""
  })
}

// The lines of the replies that arrive before the connection is lost.
fn replies_to(connection: Str, lines: [Text]) -> List<Text> {
  reply = write_bytes_until(connection, lines.join("\n") + "\n", 1m, so_far => {
    so_far.is_closed() or so_far.bytes().count(byte => byte == '\n') == lines.size
  })

  scenarios.close(connection)
  reply.bytes().utf8_lossy().lines().map(line => copy line)
}

test "whatever fails, a confirmed change is kept, and a refused one isn't" {
  with_folder(() => {
    expect send_once("add r/old 1\n") == "ok 1\n"
    lines: List<Text> = ["add r/a 1 2", "drop r/old", "add r/b 1 2"]
    replies = simulate(() => tasks.map_index(3, at => replies_to("client-{at}", [lines[at]])))

    // A later sync mustn't bring back what was refused, or build on what was lost.
    wait(4s)
    expect send_once("add r/later 1\n") == "ok 1\n"
    listed = send_once("stations\n")
    restart(:power_loss)
    expect send_once("stations\n") == listed

    is_made = [listed.contains("r/a:2"), not listed.contains("r/old"), listed.contains("r/b:2")]
    for at, told in replies {
      match told.first()?.words().list() {
        some(["ok", "2"] | ["dropped", "1"]) => expect is_made[at]
        some(["error", "storage"]) => expect not is_made[at]
        some(_) => panic("an unexpected reply")
        none => {}
      }
    }

    expect not listed.contains("r/a:1") and not listed.contains("r/b:1")
  })
}

test "whatever fails, a line that's sent again counts once" {
  with_folder(() => {
    lines = List.filled_by(3, at => "add coast/pier #{at + 1} {at} {at}")
    replies = simulate(() => tasks.map_index(2, client => replies_to("client-{client}", lines)))
    restart(:power_loss)

    // Whichever way a client was told that a line was counted, it still is.
    again = replies_to("again", lines)
    for told in replies {
      for at, reply in told {
        if reply.starts_with("ok ") or reply.starts_with("seen ") {
          expect again[at].starts_with("seen ")
        }
      }
    }

    restart(:power_loss)
    expect send_once("digest coast/pier\n") == "digest total 6 nodes 0-0:2 1-1:2 2-2:2\n"
  })
}

test "whatever fails, a move is whole or absent, and its readings count once" {
  with_folder(() => {
    expect send_once("add r/a #1 1 2\nadd r/b 3\n") == "ok 2\nok 1\n"
    before = "stations 2 r/a:2 r/b:1"
    (to, confirmed, after) = each(
      ("r/b", "moved 2 total 3", "stations 1 r/b:3"),
      ("s/c", "moved 2 total 2", "stations 2 r/b:1 s/c:2"),
    )
    lines: List<List<Text>> = [["move r/a {to}"], ["stations", "add r/a #1 1 2", "stations"]]
    replies = simulate(() => tasks.map_index(2, at => replies_to("client-{at}", lines[at])))
    restart(:power_loss)

    listed = send_once("stations\n")
    expect listed == "{before}\n" or listed == "{after}\n"
    if replies[0].first() is some(reply) {
      expect reply == if listed == "{after}\n" { confirmed } else { "error storage" }
    }

    // Whatever the other client was shown of the move was whole, and has lasted.
    for reply in replies[1] {
      if reply == after or reply == "seen next 2 total 0" {
        expect listed == "{after}\n"
      } else {
        expect reply == before or reply is "seen next 2 total 2" | "error storage"
      }
    }

    expect send_once("add r/a #1 1 2\n").starts_with("seen next 2 ")
  })
}

test "whatever fails, a confirmed drop of an emptied name lasts, and a refused one doesn't" {
  with_folder(() => {
    expect send_once("add r/a #1 1\nadd r/b #1 2\nmove r/a r/c\nmove r/b r/c\n")
      == "ok 1\nok 1\nmoved 1 total 1\nmoved 1 total 2\n"
    replies = simulate(() => replies_to("a", ["drop r/a"]))
    restart(:power_loss)

    turn = send_once("add r/a #9 1\n")
    expect turn is "error gap next 1\n" | "error gap next 2\n"
    if replies.first() is some(reply) {
      expect reply == if turn == "error gap next 1\n" { "dropped 0" } else { "error storage" }
    }

    expect send_once("add r/b #1 2\ndigest r\n")
      == "seen next 2 total 0\ndigest total 2 nodes 1-1:1 2-2:1\n"
  })
}

// ## Checkpoints

// A heavy station has 4000 readings, because that's `min_weight_to_reclaim`: the least whose
// removal causes a checkpoint. A station's weight stops at k, so k has to be at least that.
const heavy_options: List<Str> = ["--bits", "1", "-k", "5000"]

fn add_heavy_station(name: Str = "heavy") {
  expect send_once("add r/{name}{" 1".repeat(4000)}\n") == "ok 4000\n"
}

test "dropping most of the readings takes them out of the folder" {
  with_folder(heavy_options, () => {
    add_heavy_station()
    expect send_once("add r/light #1 0\ndrop r/heavy\n") == "ok 1\ndropped 4000\n"
    wait(1s)
    expect scenarios.count_files_containing("heavy") == 0
    restart(each(Stop.all))
    expect send_once("stations\nadd r/light #1 0\n")
      == "stations 1 r/light:1\nseen next 2 total 1\n"
  })
}

test "merging stations takes what they no longer need out of the folder" {
  with_folder(heavy_options, () => {
    for name in ["heavy-1", "heavy-2", "heavy-3"] { add_heavy_station(name) }
    expect send_once("add r/light #1 0\nmove r/light r/all\n") == "ok 1\nmoved 1 total 1\n"
    expect send_once("move r/heavy-1 r/heavy-2\nmove r/heavy-3 r/heavy-2\n")
      == "moved 4000 total 8000\nmoved 4000 total 12000\n"
    wait(1s)
    expect scenarios.count_files_containing("heavy-1") == 0
    restart(each(Stop.all))
    expect send_once("stations\nadd r/light #1 0\n")
      == "stations 2 r/all:1 r/heavy-2:12000\nseen next 2 total 0\n"
  })
}

test "whatever fails during a checkpoint, a move is made at most once" {
  with_folder(heavy_options, () => {
    add_heavy_station()
    expect send_once("add r/a #1 0\nadd r/b 1\n") == "ok 1\nok 1\n"
    lines: List<Text> = ["drop r/heavy", "move r/a r/b", "add r/a #2 1"]
    replies = simulate(() => {
      told = replies_to("a", lines)
      wait(1s)
      told
    })

    restart(:power_loss)
    expect send_once("add r/a #1 0\n").starts_with("seen ")
    _ = send_once("drop r/heavy\nadd r/a #2 1\n")
    listed = send_once("stations\n")
    is_moved = listed == "stations 2 r/a:1 r/b:2\n"
    expect is_moved or listed == "stations 2 r/a:2 r/b:1\n"
    if replies.get(1) is some(reply) {
      expect reply == if is_moved { "moved 1 total 2" } else { "error storage" }
    }
  })
}

test "whatever fails during a checkpoint, each line counts once" {
  with_folder(heavy_options, () => {
    add_heavy_station()
    expect send_once("add r/light #1 0\n") == "ok 1\n"
    lines: List<Text> = ["drop r/heavy", "add r/light #2 1", "add r/light 0", "add r/light #3 1"]
    replies = simulate(() => {
      told = replies_to("a", lines)
      wait(1s)
      told
    })

    restart(:power_loss)
    if replies.has("dropped 4000") { expect send_once("rank r/heavy 1\n") == "error unknown\n" }

    // The add with no number counts once if it was confirmed, and may if it got no reply.
    _ = replies_to("a", [lines[1], lines[3]])
    zeros = match replies.get(2) {
      none => [1, 2]
      some("error storage") => [1, 1]
      some(_) => [2, 2]
    }

    listed = send_once("digest r/light\n")
    expect zeros.any(count => listed == "digest total {count + 2} nodes 0-0:{count} 1-1:2\n")
  })
}

// ## Older folders

// The log of a server from before `move`, which was killed. Its checkpoint has `add r/a #1 0 1`,
// and then come `add r/a #2 1`, `add r/b 0`, `add r/c 0` and `drop r/c`.
const older_log = """
  0a0a0a0a0a0a0a0a0a0a0a0a0a0a0a0a0a0a0a0a0a0a0a0a0a0a0a0a0a0a0a0a0a0a0a0a0a0a0a0a0a0a0a0a0a0a3337
  3333363639373632202332203136360a0a363537363739333236203020c1e544821b8de6d6011988130a0a3332383638
  3134353038203020c3c48282df3067fd4161417202581f820b23a6850001c3c28f00c3c28f01c049a6c049a6c3c28f01
  c049a6c049a60a0a333036373539393731332032200a0a333531353539353238302031363620c1802ac34d2982df3067
  fd416141720241010a0a333135333934313936332032303120c1802ac34d2982df3067fd41624172e041000a0a333334
  303237313331382032333620c1802ac34d2982df3067fd41634172e041000a0a3130323537303236312032373120c180
  2ac1292482df3067fd416341720a
  """

test "a folder from before moves still loads" {
  with_folder(heavy_options, () => {
    kill()
    log = codec.from_hex(older_log.replace("\n", "")) else panic("not hex")
    write_file("new/data/digests.0", "\n{"-".repeat(62)}\n")
    write_file("new/data/digests.1", log)
    start([])
    expect send_once("stations\nadd r/a #2 1\n") == "stations 2 r/a:3 r/b:1\nseen next 3 total 3\n"
    expect send_once("digest r\n") == "digest total 4 nodes 0-0:2 1-1:2\n"
  })
}
