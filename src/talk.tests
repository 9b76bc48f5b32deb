// How long a connection may hold a reply back, behind a stand-in for an owner that's slow.
import cli
import tasks
import server/mailbox
import server/scenarios { write_bytes_until }
import ./journal { Journal }
import ./owner { Requests }
import ./scenes { send }

// Work takes no time in a scene, so this owner sleeps in place of merging a large region. It
// answers its nth request with `ok n`.
fn answer_slowly(delays: [Duration]) {
  var answered = 0
  mailbox.serve(Requests, _ => {
    _ = tasks.sleep(delays[answered])
    answered += 1
    :added(answered)
  })
}

data Flags { listen: net.Address }

Flags is cli.Cli

fn serve_slowly(delays: [Duration]) -> u8 {
  listen = cli.read<Flags>("digests").listen
  with Requests = mailbox.new(), Journal = journal.InMemory {} {
    _ = tasks.cancel_when(() => serve_clients(listen), () => answer_slowly(delays))
  }

  0
}

fn with_slow_owner(delays: [Duration], scene: fn()) {
  scenarios.run(() => serve_slowly(delays), settings: ["--listen", "127.0.0.1:8090"], scene)
}

test "an add is acknowledged without waiting for all the queries behind it" with scenarios {
  with_slow_owner([0s] + List.filled(100, 300ms), () => {
    expect send("a", "add coast/pier 1\n" + "quantile coast 0.5\n".repeat(100))
      .starts_with("ok 1\n")
  })
}

table Pace | delay: Duration {
  instant  | 0s
  quick    | 8ms
  slow     | 300ms
}

type RunLength = Int where 1 <= it <= 60

// Whichever requests are slow, and whoever makes them so.
test "a reply waits for at most one slow request after its own" (
  runs: [(Pace, RunLength); 3],
  watched: RunLength,
) with scenarios {
  delays = runs.flat_map(((pace, length)) => List.filled(length, pace.delay))
  number = min(watched, delays.size)
  var due = (delays.max() else 0s) + 50ms
  for delay in delays[..number] { due += delay }

  with_slow_owner(delays, () => {
    lines = "add coast/pier 1\n".repeat(delays.size)
    arrived = write_bytes_until("a", lines, due, reply => reply.bytes().contains("ok {number}\n"))
    expect arrived.bytes().contains("ok {number}\n")
  })
}
