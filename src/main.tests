// What a client sees of a server that has no data folder. With the default k, a digest of these
// tests' few readings is exact.
import concurrency_check { Timing }
import runtime
import server/scenarios { checkpoint, close, run_command, send_sigterm, wait, write_bytes }
import ./exact_model
import ./scenes { send, with_server }

// Readings are from 0 to 7, and compression begins with the fourth.
fn with_coarse_server(scene: fn()) { with_server(["--bits", "3", "-k", "4"], scene) }

// ## Adds

test "each station has its own total, whichever connection adds to it" with scenarios {
  with_server(() => {
    expect send("a", "add coast/pier 12 7\nadd coast/cape 9\r\n") == "ok 2\nok 1\n"
    expect send("b", "add coast/pier 3\nadd hills/pier 3\n") == "ok 3\nok 1\n"
  })
}

test "a numbered add is only counted in its turn" with scenarios {
  with_server(() => {
    expect send("a", "add coast/pier #1 120 95 143\n") == "ok 3\n"
    expect send("b", "add coast/pier #1 120 95 143\n") == "seen next 2 total 3\n"

    // A line can't jump over one that was refused.
    expect send("b", "add coast/pier #2 70000\nadd coast/pier #3 7\n")
      == "error out-of-range\nerror gap next 2\n"
    expect send("b", "add coast/pier 60\nadd coast/pier #2 70\n") == "ok 4\nok 5\n"
    expect send("b", "add coast/pier #2 70000\nadd coast/pier #4 70000\n")
      == "seen next 3 total 5\nerror gap next 3\n"
    expect send("b", "add coast/new #2 1\nrank coast/new 1\n")
      == "error gap next 1\nerror unknown\n"

    expect send("b", "drop coast/pier\nadd coast/pier #3 1\nadd coast/pier #1 1\n")
      == "dropped 5\nerror gap next 1\nok 1\n"
  })
}

test "a reading that's out of range refuses its whole line" with scenarios {
  with_server(() => {
    expect send("a", "add coast/pier 5 65536\n") == "error out-of-range\n"
    expect send("a", "digest coast/pier\n") == "error unknown\n"
    expect send("a", "add coast/pier 0 65535\n") == "ok 2\n"
    expect send("a", "add coast/pier 5 -1\n") == "error out-of-range\n"
    expect send("a", "digest coast/pier\n") == "digest total 2 nodes 0-0:1 65535-65535:1\n"
  })
}

// ## Queries

test "a station's digest is compressed as it grows" with scenarios {
  with_coarse_server(() => {
    expect send("a", "add coast/pier 2 2 2\n") == "ok 3\n"
    expect send("a", "digest coast/pier\n") == "digest total 3 nodes 2-2:3\n"
    expect send("a", "add coast/pier 2 2 2 2 7\n") == "ok 8\n"
    expect send("a", "digest coast/pier\n") == "digest total 8 nodes 0-7:1 2-2:7\n"
  })
}

test "a rank counts the readings at or below a value" with scenarios {
  with_server(() => {
    expect send("a", "add coast/pier 30 10 20 20\n") == "ok 4\n"
    expect send("a", "rank coast/pier 19\n") == "rank 1 within 0 total 4\n"
    expect send("a", "rank coast/pier 20\n") == "rank 3 within 0 total 4\n"
    expect send("a", "rank coast/pier 70000\n") == "rank 4 within 0 total 4\n"
    expect send("a", "rank coast/cape 20\n") == "error unknown\n"
  })
}

test "a quantile is the lowest reading with that fraction at or below it" with scenarios {
  with_server(() => {
    expect send("a", "add coast/pier 40 10 30 20\n") == "ok 4\n"
    expect send("a", "quantile coast/pier 0\n") == "quantile 10 within 0 total 4\n"
    expect send("a", "quantile coast/pier 0.5\n") == "quantile 20 within 0 total 4\n"
    expect send("a", "quantile coast/pier 0.51\n") == "quantile 30 within 0 total 4\n"
    expect send("a", "quantile coast/pier 1\n") == "quantile 40 within 0 total 4\n"
    expect send("a", "quantile coast/cape 1\n") == "error unknown\n"
  })
}

test "a compressed digest states its error bound" with scenarios {
  with_coarse_server(() => {
    expect send("a", "add coast/pier 2 2 2 2 2 2 2 7\n") == "ok 8\n"
    expect send("a", "rank coast/pier 2\n") == "rank 7 within 3 total 8\n"
  })
}

test "a region has its own stations' readings and no others" with scenarios {
  with_server(() => {
    expect send("a", "add coast/pier 10 30\nadd coast/cape 20 40\n") == "ok 2\nok 2\n"
    expect send("a", "add coastal/pier 1\nadd hills/coast 2\n") == "ok 1\nok 1\n"
    expect send("b", "rank coast 30\n") == "rank 3 within 0 total 4\n"
    expect send("b", "quantile coast 0.5\n") == "quantile 20 within 0 total 4\n"
    expect send("b", "rank pier 30\nquantile pier 1\ndigest pier\n") == "error unknown\n".repeat(3)
  })
}

test "a merge is compressed, and leaves its stations as they were" with scenarios {
  with_coarse_server(() => {
    expect send("a", "add coast/pier 2 2 2\nadd coast/cape 2 2 7\n") == "ok 3\nok 3\n"
    expect send("a", "digest coast\n") == "digest total 6 nodes 0-7:1 2-2:5\n"
    expect send("a", "digest coast/cape\n") == "digest total 3 nodes 2-2:2 7-7:1\n"
  })
}

// ## Lists and drops

fn add_three_stations() {
  expect send("a", "add coast/pier 120 95 143\nadd coast-x/a 7\nadd coast/cape 180 120\n")
    == "ok 3\nok 1\nok 2\n"
}

test "stations are listed with their totals, by region and then by name" with scenarios {
  with_server(() => {
    expect send("a", "stations\n") == "stations 0\n"
    add_three_stations()
    expect send("a", "stations\n") == "stations 3 coast/cape:2 coast/pier:3 coast-x/a:1\n"
  })
}

test "names are listed in byte order" with scenarios {
  with_server(() => {
    for name in ["a", "_", "9", "10", "1", "-"] { expect send("a", "add r/{name} 1\n") == "ok 1\n" }
    expect send("a", "stations\n") == "stations 6 r/-:1 r/1:1 r/10:1 r/9:1 r/_:1 r/a:1\n"
  })
}

test "a dropped station leaves its region, and its name starts again from nothing" with scenarios {
  with_server(() => {
    add_three_stations()
    expect send("a", "add coast/bad 9999 9999\n") == "ok 2\n"
    expect send("a", "quantile coast 1\n") == "quantile 9999 within 0 total 7\n"
    expect send("a", "drop coast/bad\n") == "dropped 2\n"
    expect send("a", "quantile coast 1\n") == "quantile 180 within 0 total 5\n"
    expect send("a", "rank coast/bad 1\ndrop coast/bad\n") == "error unknown\n".repeat(2)
    expect send("a", "add coast/bad 50\n") == "ok 1\n"
    expect send("a", "digest coast/bad\n") == "digest total 1 nodes 50-50:1\n"

    // A region goes with its last station, and can't be dropped all at once.
    expect send("a", "drop coast-x/a\n") == "dropped 1\n"
    expect send("a", "digest coast-x\n") == "error unknown\n"
    reply = write_bytes("a", "drop coast\n", 1s)
    expect reply.bytes() == "error bad-request\n"
    expect reply.is_closed()
    expect send("b", "stations\n") == "stations 3 coast/bad:1 coast/cape:2 coast/pier:3\n"
    expect send("b", "rank coast 180\n") == "rank 6 within 0 total 6\n"
  })
}

// ## Moves

test "a move merges a station into another, or gives it a new name" with scenarios {
  with_server(() => {
    expect send("a", "add coast/peir 120 95\nadd coast/pier 143\nadd coast/cape 180 120\n")
      == "ok 2\nok 1\nok 2\n"
    expect send("a", "move coast/peir coast/pier\n") == "moved 2 total 3\n"
    expect send("a", "digest coast/pier\n") == "digest total 3 nodes 95-95:1 120-120:1 143-143:1\n"
    expect send("a", "rank coast/peir 120\nrank coast 120\n")
      == "error unknown\nrank 3 within 0 total 5\n"

    expect send("a", "move coast/cape hills/cape\n") == "moved 2 total 2\n"
    expect send("a", "stations\n") == "stations 2 coast/pier:3 hills/cape:2\n"
    expect send("a", "quantile hills 1\nquantile coast 1\n")
      == "quantile 180 within 0 total 2\nquantile 143 within 0 total 3\n"

    expect send("a", "move coast/peir coast/pier\nadd coast/peir 7\n") == "error unknown\nok 1\n"
    names = each("coast hills/cape", "coast/pier hills", "coast/pier", "coast/pier coast/pier")
    reply = write_bytes("a", "move {names}\n", 1s)
    expect reply.bytes() == "error bad-request\n" and reply.is_closed()
    expect send("b", "stations\n") == "stations 3 coast/peir:1 coast/pier:3 hills/cape:2\n"
  })
}

test "a compressed digest is moved as it is, or merged within the usual bound" with scenarios {
  with_server(["--bits", "10", "-k", "20"], () => {
    for (station, lowest) in [("r/a", 0), ("r/b", 24)] {
      readings = List.filled_by(1000, at => " {lowest + at}").join("")
      expect send("a", "add {station}{readings}\n") == "ok 1000\n"
    }

    before = send("a", "digest r/a\n")
    expect send("a", "move r/a r/c\n") == "moved 1000 total 1000\n"
    expect send("a", "digest r/c\n") == before
    expect send("a", "move r/c r/b\n") == "moved 1000 total 2000\n"
    expect send("a", "quantile r/b 0\nquantile r/b 1\n")
      == "quantile 0 within 500 total 2000\nquantile 1023 within 500 total 2000\n"
  })
}

test "a merge that leaves only the root still knows the lowest and highest reading" with scenarios {
  with_server(["--bits", "3", "-k", "1"], () => {
    expect send("a", "add r/a 1\nadd r/b 6\nmove r/a r/b\n") == "ok 1\nok 1\nmoved 1 total 2\n"
    expect send("a", "digest r/b\n") == "digest total 2 nodes 0-7:2\n"
    expect send("a", "rank r/b 3\n") == "rank 1 within 3 total 2\n"
    expect send("a", "quantile r/b 0.5\n") == "quantile 1 within 3 total 2\n"
    expect send("a", "quantile r/b 0.51\n") == "quantile 6 within 3 total 2\n"
  })
}

test "each name keeps its own numbers through a move" with scenarios {
  with_server(() => {
    expect send("a", "add r/a #1 1\nadd r/a #2 2\nadd r/b #1 3\n") == "ok 1\nok 2\nok 1\n"
    expect send("a", "move r/a r/b\n") == "moved 2 total 3\n"
    expect send("a", "add r/a #1 1\nadd r/a #2 2\n") == "seen next 3 total 0\n".repeat(2)
    expect send("a", "add r/b #1 3\nadd r/b #2 4\n") == "seen next 2 total 3\nok 4\n"

    // A new name starts from 1, and an old one goes on from where it was.
    expect send("a", "move r/b r/c\nadd r/c #3 5\nadd r/c #1 5\n")
      == "moved 4 total 4\nerror gap next 1\nok 5\n"
    expect send("a", "move r/c r/a\nadd r/a #2 2\nadd r/a #3 6\n")
      == "moved 5 total 5\nseen next 3 total 5\nok 6\n"

    // Only a drop of that very name gives its numbers back.
    expect send("a", "drop r/a\ndrop r/c\nadd r/b #2 4\n")
      == "dropped 6\ndropped 0\nseen next 3 total 0\n"
    expect send("a", "add r/b #3 7\ndrop r/b\nadd r/b #1 8\nadd r/a #1 9\n")
      == "ok 1\ndropped 1\nok 1\nok 1\n"
  })
}

// ## Clients that race

test "clients that add, query, move, drop and list at once are answered as if in one order"
    with scenarios {
  with_server(() => {
    histories = simulate(only: [], () => tasks.map_index(3, client => {
      station = if client == 0 { "coast/cape" } else { "coast/pier" }
      requests: List<Text> = [
        "add {station} {client} {10 + client}\n",
        "rank coast 10\n",
        "digest coast\n",
        "stations\n",
        "quantile coast/pier 0.5\n",
        "move {station} {if client == 1 { "coast/cape" } else { "coast/new" }}\n",
        "add {station} 5 {20 + client}\n",
        "rank coast/pier {client}\n",
        "quantile coast 0.5\n",
        "digest coast/cape\n",
        "drop {station}\n",
        "stations\n",
      ]

      // The clients start at different points, so that inserts overlap queries.
      (requests[client..] + requests[..client]).map(
        request => concurrency_check.call(request, Timing {}, line => send("client-{client}", line))
      )
    }))

    calls = concurrency_check.merge(histories)
    expect calls.all(call => call.result is not none)
    expect concurrency_check.find_violation(
      List<(Text, Int)>(),
      calls,
      (kept, call) => call.result == exact_model.exact_reply(edit kept, call.request),
    ) is none
  })
}

// ## Options and limits

test "k and the number of bits have to be in range" with scenarios {
  scenarios.run(main, autostart: false, () => {
    option = each("-k 0", "-k 100001", "--bits 33", "--bits -1")
    expect run_command("--listen 127.0.0.1:8090 {option}").exit_code == 2
  })
}

test "with no bits, the only reading is 0" with scenarios {
  with_server(["--bits", "0", "-k", "1"], () => {
    expect send("a", "add r/a 0 0 0\nadd r/a 1\n") == "ok 3\nerror out-of-range\n"
    expect send("a", "digest r\n") == "digest total 3 nodes 0-0:3\n"
    expect send("a", "quantile r 0.5\n") == "quantile 0 within 0 total 3\n"
    expect send("a", "rank r -1\n") == "rank 0 within 0 total 3\n"
  })
}

test "a reading may have 32 bits, and a rank's value 64" with scenarios {
  with_server(["--bits", "32"], () => {
    expect send("a", "add r/a 4294967295 0\nadd r/a 4294967296\n") == "ok 2\nerror out-of-range\n"
    expect send("a", "digest r/a\n") == "digest total 2 nodes 0-0:1 4294967295-4294967295:1\n"
    expect send("a", "rank r/a -9223372036854775808\n") == "rank 0 within 0 total 2\n"
    expect send("a", "rank r/a 9223372036854775807\n") == "rank 2 within 0 total 2\n"
    reply = write_bytes("a", "rank r/a 9223372036854775808\n", 1s)
    expect reply.bytes() == "error bad-request\n" and reply.is_closed()
  })
}

test "while data fills the memory, only adds and moves are refused" with scenarios {
  with_server(() => {
    expect send("a", "add coast/pier 5\n") == "ok 1\n"
    runtime.simulate_memory_shortage(true)
    expect send("a", "add coast/pier 6\nadd coast/cape 6\n") == "error full\n".repeat(2)
    expect send("a", "move coast/pier coast/cape\nmove coast/cape coast/pier\n")
      == "error full\nerror unknown\n"
    target = each("coast", "coast/pier")
    expect send("a", "rank {target} 5\n") == "rank 1 within 0 total 1\n"
    expect send("a", "quantile {target} 1\n") == "quantile 5 within 0 total 1\n"
    expect send("a", "digest {target}\n") == "digest total 1 nodes 5-5:1\n"
    expect send("a", "stations\ndrop coast/pier\n") == "stations 1 coast/pier:1\ndropped 1\n"
  })
}

// ## Lines and connections

test "a bad line adds nothing, and closes the connection" with scenarios {
  with_server(() => {
    reply = write_bytes("a", "add coast/pier 1 two\nadd coast/pier 3\n", 1s)
    expect reply.bytes() == "error bad-request\n"
    expect reply.is_closed()
    expect send("b", "add coast/pier 4\n") == "ok 1\n"
  })
}

test "a blank line is a bad one, and only the lines before it count" with scenarios {
  with_server(() => {
    reply = write_bytes("a", "add r/a 1\n\nadd r/a 2\n", 1s)
    expect reply.bytes() == "ok 1\nerror bad-request\n" and reply.is_closed()
    expect send("b", "stations\n") == "stations 1 r/a:1\n"
  })
}

test "a line may have 16384 bytes, and no more" with scenarios {
  with_server(() => {
    longest = "add coast/pier{" 1".repeat(8185)}"
    expect longest.size == 16384
    expect send("a", "{longest}\n") == "ok 8185\n"

    reply = write_bytes("a", "{longest}1\n", 1s)
    expect reply.bytes() == "error too-long\n"
    expect reply.is_closed()
    expect send("b", "add coast/pier 1\n") == "ok 8186\n"
  })
}

test "a line counts only once it's complete" with scenarios {
  with_server(() => {
    expect send("a", "add coast/pier 1") == ""
    expect send("b", "add coast/pier 1") == ""
    close("b")
    expect send("a", "25\n") == "ok 1\n"
  })
}

test "a station may be silent for most of an hour" with scenarios {
  with_server(() => {
    expect send("a", "add coast/pier 1\n") == "ok 1\n"
    wait(55m, jumps: 5)
    expect send("a", "add coast/pier 1\n") == "ok 2\n"
    wait(65m, jumps: 5)
    expect write_bytes("a", "", 1s).is_closed()
  })
}

test "a line that stalls for a minute is dropped with its connection" with scenarios {
  with_server(() => {
    expect send("a", "add coast/pier 1") == ""
    wait(50s, jumps: 5)
    expect not write_bytes("a", "", 1s).is_closed()
    wait(15s, jumps: 5)
    expect write_bytes("a", "", 1s).is_closed()
    expect send("b", "digest coast\n") == "error unknown\n"
  })
}

// ## Shutting down

test "a shutdown doesn't wait for an idle client" with scenarios {
  with_server(() => {
    expect send("a", "add coast/pier 1\n") == "ok 1\n"
    since = checkpoint()
    send_sigterm()
    expect since.exit_codes() == [0]
    expect checkpoint().at - since.at < 1000
  })
}

test "a shutdown answers the requests that have arrived" with scenarios {
  with_server(() => {
    expect send("a", "add coast/pier 1\n") == "ok 1\n"
    early = simulate(only: [], () => {
      reply = write_bytes("a", "add coast/pier 2\nrank coast 1\n", 0s)
      send_sigterm()
      reply.bytes().utf8_lossy()
    })

    expect early + send("a", "") == "ok 2\nrank 1 within 0 total 2\n"
  })
}
