// Fills a server that's never queried, and then sends the same changes to one that is. That one has
// to give the same replies, up to the very last change that fitted, and answer every query.
import net
import random
import tasks
import ./harness { add_line, ask, check, connect, noise, start, stop }

data Trial { memory: Text, bits: Int, k: Int, stations: Int, is_saved: Bool = false }

const trials: List<Trial> = [
  Trial { memory: "16M", bits: 16, k: 100_000, stations: 30 },
  Trial { memory: "16M", bits: 32, k: 100_000, stations: 5, is_saved: true },
  Trial { memory: "24M", bits: 32, k: 1000, stations: 100 },
  Trial { memory: "48M", bits: 24, k: 100_000, stations: 9000 },
]

const queries: List<Text> = ["quantile r 0.5", "rank r 99", "digest r", "digest r/s0", "stations"]

// When the queries come, in thousandths of the way to a full server.
const moments = [300, 600, 800, 850, 900, 930, 960, 980, 990, 995, 999]

fn Trial.run<E>(self, slot: Int, folder: Str, work: fn(net.Conn) fails E) {
  var arguments: List<Text> = ["--bits", "{@bits}", "-k", "{@k}"]
  if @is_saved { arguments += ["--data", folder] }
  server = start(arguments, @memory, slot)
  work(connect(slot))
  stop(server)
}

// r/s0 comes first, and is never moved away.
fn Trial.draw_change(self, at: Int, edit rng: random.Rng) -> Text {
  station = at % @stations
  if station > 0 and rng.below(300) == 0 { return "move r/s{station} r/s{rng.below(station)}" }
  add_line("r/s{station}", noise(edit rng, 1 + rng.below(9), @bits))
}

fn Trial.check_twins(self, number: Int) {
  var rng = random.new(number), changes = List<(Text, Text)>()
  @run(
    number,
    "unqueried-{number}",
    client => loop {
      change = @draw_change(changes.size, edit rng)
      reply = ask(client, change)
      if reply == "error full" { break }
      changes.push((change, reply))
    },
  )

  @run(
    number,
    "queried-{number}",
    client => for at, (change, expected) in changes {
      if moments.any(moment => at == changes.size * moment / 1000) {
        for _ in 0..2 {
          query = queries[rng.below(queries.size)]
          check(not ask(client, query).starts_with("error"), "{self} refused {query}")
        }
      }

      reply = ask(client, change)
      check(reply == expected, "{self}: change {at + 1} of {changes.size} got {reply}")
    },
  )
}

fn main() {
  _ = tasks.map_index(trials.size, number => trials[number].check_twins(number))
}
