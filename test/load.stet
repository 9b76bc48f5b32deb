// Checks the built server's answers under load: many stations streaming at once over real sockets,
// and the largest digest.
import conns { Conns }
import random
import ./harness { add_line, ask, check, connect, expect_reply, noise, with_server }

const station_count = 200
const lines_per_station = 10
const readings_per_line = 1000

fn number(word: Str) -> Int { word.to_int() else panic("not a number: {word}") }

// Every station streams its lines at once, each on its own connection. Returns all the readings.
fn stream_gusts() -> List<Int> {
  var stations = Conns<Int>.new(conns.Limits {
    max_unsent_bytes: 1 << 20,
    max_connections: station_count,
    idle_timeout: 60s,
    write_timeout: 60s,
  })

  var rng = random.new(1), sent = List<Int>()
  for station in 0..station_count {
    check(stations.add(station, connect()), "a station couldn't connect")
    for _ in 0..lines_per_station {
      readings = List.filled_by(readings_per_line, _ => station + rng.below(rng.below(900) + 1))
      line = add_line("coast/s{station}", readings)
      check(stations.send(station, "{line}\n") is :queued, "a line wasn't sent")
      sent.extend(readings)
    }

    stations.shutdown(station)
  }

  var replies = List.filled(station_count, List<u8>())
  while not stations.is_empty() {
    stations.wait()
    while stations.next() is some(event) {
      if event is :data(station, bytes) { replies[station].extend(bytes) }
    }
  }

  expected = List.filled_by(lines_per_station, i => "ok {(i + 1) * readings_per_line}\n").join("")
  check(replies.all(reply => reply == expected), "a station's lines weren't all acknowledged")
  sent
}

fn check_many_stations() {
  sent = stream_gusts()
  client = connect()
  for value in 0..1100 by 37 {
    reply = ask(client, "rank coast {value}")
    ["rank", rank, "within", bound, "total", total] = reply.words().list() else panic("{reply}")
    check(number(total) == sent.size, "readings were lost")
    check(number(bound) == sent.size * 8 / 1000, "the bound isn't 0.8%")
    true_rank = sent.count(reading => reading <= value)
    check((number(rank) - true_rank).abs() <= number(bound), "a rank is outside its bound")
  }
}

fn check_largest_digest() {
  client = connect()
  var rng = random.new(2)
  for line in 0..400 {
    readings = noise(edit rng, 1000, bits: 32)
    expect_reply(client, add_line("coast/s{line % 2}", readings), "ok {1000 * (line / 2 + 1)}")
  }

  reply = ask(client, "digest coast")
  nodes = reply.strip_prefix("digest total 400000 nodes ") else panic("the total is wrong")
  counts = nodes.words().map(node => number(node.cut(':').1 else panic("{node}")))
  check(counts.sum() == 400_000, "the counts don't add up")
}

fn main() {
  with_server([], "1G", check_many_stations)
  with_server(["--bits", "32", "-k", "100000"], "2G", check_largest_digest)
}
