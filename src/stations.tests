fn station(number: Int) -> Station { Station { region: "coast", name: "s{number}" } }

// ## The limit of 10,000 stations

// Stations 0 to 9,999, each with one reading from a line that has this number.
fn full_server(shape: Shape, number: LineNumber?) -> Stations {
  var stations = Stations.new(shape)
  for at in 0..10_000 { expect stations.add(station(at), number, [1]) == :added(1) }
  stations
}

test "a full server refuses new stations, and goes on serving those that it has" {
  var stations = full_server(Shape { bits: 1, k: 1 }, number: none)
  expect stations.add(station(10_000), none, [1]) == :refused(:full)
  expect stations.query(:station(station(10_000)), :digest) == :refused(:unknown)
  expect stations.add(station(0), none, [0]) == :added(2)
  expect stations.query(:region("coast"), :rank(1)) is :rank(rank) and rank.total == 10_001
}

test "a full server says that a line is out of turn before it says that it's full" {
  var stations = full_server(Shape { bits: 1, k: 1 }, number: 1)
  has_memory = each(true, false)
  expect stations.answer(:add(station(0), 1, [1]), has_memory) == :seen(2, 1)
  expect stations.answer(:add(station(10_000), 2, [1]), has_memory) == :gap(1)
  expect stations.answer(:add(station(10_000), 1, [1]), has_memory) == :refused(:full)
  expect stations.answer(:add(station(10_000), 2, [1]), has_memory) == :gap(1)
}

test "a drop frees one of the 10,000 places" {
  var stations = full_server(Shape { bits: 1, k: 1 }, number: none)
  expect stations.add(station(10_000), none, [1]) == :refused(:full)
  expect stations.roster().size == 10_000
  expect stations.drop(station(5)) == :dropped(1)
  expect stations.add(station(10_000), none, [1]) == :added(1)
  expect stations.add(station(5), none, [1]) == :refused(:full)
}

test "a move works with 10,000 stations, and a merge frees a place" {
  var stations = full_server(Shape { bits: 16, k: 1000 }, number: 1)
  expect stations.move(Move { from: station(0), to: station(10_000) }) == :moved(1, 1)
  expect stations.add(station(each(0, 10_001)), none, [1]) == :refused(:full)
  expect stations.move(Move { from: station(1), to: station(2) }) == :moved(1, 2)
  expect stations.add(station(10_001), none, [1]) == :added(1)
}

// ## Memory and checkpoints

test "a request that there's no memory for is refused, and changes nothing" {
  var stations = Stations.new(Shape { bits: 3, k: 4 })
  expect stations.answer(:add(station(0), none, [5]), has_memory: true) == :added(1)
  expect stations.answer(:add(station(each(0, 1)), none, [6]), has_memory: false) == :refused(:full)
  expect stations.answer(:query(:region("coast"), :digest), has_memory: false) == :refused(:full)
  expect stations.answer(:query(:region("coast"), :quantile(1)), has_memory: true)
    == :quantile(Estimate { value: 5, error_bound: 0, total: 1 })
}

test "a vacated name weighs on a checkpoint only if it has a number to keep" {
  var stations = Stations.new(Shape { bits: 1, k: 1 })
  for number in 1..=4 {
    _ = stations.add(station(number), if number == 1 { none } else { 1 }, [1])
    _ = stations.move(Move { from: station(number), to: station(0) })
  }

  expect stations.entry_count() == 4 and stations.weight() == 4

  // Dropping it counts towards the next checkpoint, as a station does.
  removed = stations.removed_weight()
  expect stations.drop(station(2)) == :dropped(0)
  expect stations.entry_count() == 3 and stations.removed_weight() == removed + 1
}

// ## What a drop leaves

type Number = Int where 0 <= it < 6
type Reading = Int where 0 <= it < 8

// Six stations in two regions.
fn spread_out(number: Number) -> Station {
  Station { region: if number < 4 { "coast" } else { "hills" }, name: "s{number}" }
}

// A merge's nodes depend on its order, so this also shows that a drop doesn't reorder the others.
test "after a drop, every answer is as if the station had never been added" (
  adds: [(Number, [Reading; 3]); 10],
  dropped: Number,
) {
  shape = Shape { bits: 3, k: 4 }
  var stations = Stations.new(shape), without = Stations.new(shape)
  for (number, [a, b, c]) in adds {
    _ = stations.add(spread_out(number), none, [a, b, c])
    if number != dropped { _ = without.add(spread_out(number), none, [a, b, c]) }
  }

  had = 3 * adds.count(((number, _)) => number == dropped)
  expect stations.drop(spread_out(dropped))
    == if had > 0 { :dropped(had) } else { :refused(:unknown) }

  expect stations.roster() == without.roster()
  expect stations.census() == without.census()

  var targets: List<Target> = [:region("coast"), :region("hills")]
  for number in 0..6 { targets.push(:station(spread_out(number))) }
  questions: List<Question> = [:digest, :rank(3), :quantile(0), :quantile(0.5), :quantile(1)]
  for target in targets {
    for question in questions {
      expect stations.query(target, question) == without.query(target, question)
    }
  }
}
