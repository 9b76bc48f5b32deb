fn station(number: Int) -> Station { Station { region: "coast", name: "s{number}" } }

test "a full server refuses new stations, and goes on serving those that it has" {
  var stations = Stations.new(Shape { bits: 1, k: 1 })
  for number in 0..10_000 { expect stations.add(station(number), [1]) == :added(1) }
  expect stations.add(station(10_000), [1]) == :refused(:full)
  expect stations.query(:station(station(10_000)), :digest) == :refused(:unknown)
  expect stations.add(station(0), [0]) == :added(2)
  expect stations.query(:region("coast"), :rank(1)) is :rank(rank) and rank.total == 10_001
}

test "a request that there's no memory for is refused, and changes nothing" {
  var stations = Stations.new(Shape { bits: 3, k: 4 })
  expect stations.answer(:add(station(0), [5]), has_memory: true) == :added(1)
  expect stations.answer(:add(station(each(0, 1)), [6]), has_memory: false) == :refused(:full)
  expect stations.answer(:query(:region("coast"), :digest), has_memory: false) == :refused(:full)
  expect stations.answer(:query(:region("coast"), :quantile(1)), has_memory: true)
    == :quantile(Estimate { value: 5, error_bound: 0, total: 1 })
}
