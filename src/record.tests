import ./protocol { Move, Question, Target }

const coarse = Shape { bits: 3, k: 4 }
const pier = Station { region: "coast", name: "pier" }

fn checkpoint_of(stations: Stations) -> List<List<u8>> {
  [bytes.encode(Record.shape(stations.shape))]
    + List.filled_by(stations.entry_count(), at => encode_entry(stations.entry_at(at)))
}

fn load_all(records: [List<u8>]) -> Stations {
  var loader = Loader { stations: Stations.new(coarse) }
  for record in records { loader.load(record) }
  loader.stations
}

type Place = Int where 0 <= it < 4
type Reading = Int where 0 <= it <= 8  // 8 is out of range.
type SmallNumber = Int where 1 <= it <= 3
type Offset = Int where 1 <= it < 4

type Step =
  | add(Place, SmallNumber?, [Reading; 3])
  | plain_add(Place, [Reading; 3])
  | drop(Place)
  | move(Place, Offset)

fn station_at(place: Place) -> Station { Station { region: "coast", name: "s{place}" } }

fn Step.request(self) -> Request {
  match self {
    :add(place, number, [a, b, c]) =>
      :add(station_at(place), number.map(n => LineNumber(n)), [a, b, c])
    :plain_add(place, [a, b, c]) => :add(station_at(place), none, [a, b, c])
    :drop(place) => :drop(station_at(place))
    :move(place, offset) =>
      :move(Move { from: station_at(place), to: station_at((place + offset) % 4) })
  }
}

fn expect_same_replies(edit a: Stations, edit b: Stations) {
  var requests: List<Request> = [:stations]
  targets = List.filled_by(4, at => Target.station(station_at(Place(at)))) + [:region("coast")]
  questions: List<Question> = [:digest, :rank(3), :quantile(0), :quantile(0.5), :quantile(1)]
  for target in targets {
    for question in questions { requests.push(:query(target, question)) }
  }

  for place in 0..4 { requests.push(:add(station_at(place), 100, [1])) }
  for request in requests { expect a.answer(request, true) == b.answer(request, true) }
}

test "a checkpoint and the requests since rebuild the very same stations" (
  before: [Step; 12],
  since: List<Step>,
  later: List<Step>,
) {
  var stations = Stations.new(coarse)
  for step in before { _ = stations.answer(step.request(), true) }
  var records = checkpoint_of(stations)
  for step in since {
    if stations.answer(step.request(), true) is :added(_) | :dropped(_) | :moved(_, _) {
      records.push(bytes.encode(Record.accepted(step.request())))
    }
  }

  var loaded = load_all(records)
  expect_same_replies(edit stations, edit loaded)
  for step in later {
    expect loaded.answer(step.request(), true) == stations.answer(step.request(), true)
  }

  expect_same_replies(edit stations, edit loaded)
}

test "records of another shape are refused, with that shape" {
  other = each(Shape { bits: 4, k: 4 }, Shape { bits: 3, k: 5 })
  expect load_all([bytes.encode(Record.shape(other))]) fails :other_shape(saved) and saved == other
}

test "records that no server could have written are damage" {
  var stations = Stations.new(coarse)
  _ = stations.answer(:add(pier, 1, [5]), true)
  [shape, station] = checkpoint_of(stations) else panic("not two records")
  expect load_all([station]) fails :damaged

  extra: List<u8> = each(
    shape,
    station,
    copy station[..station.size - 1],
    bytes.encode(Record.accepted(:add(pier, 1, [5]))),
    bytes.encode(Record.accepted(:add(pier, none, [8]))),
    bytes.encode(Record.accepted(:drop(station_at(0)))),
    bytes.encode(Record.accepted(:move(Move { from: station_at(0), to: pier }))),
    bytes.encode(Record.accepted(:stations)),
    bytes.encode(Record.vacated(pier, 2)),
  )
  expect load_all([shape, station, extra]) fails :damaged

  vacated = bytes.encode(Record.vacated(pier, 2))
  expect load_all([shape, vacated, vacated]) fails :damaged
  expect load_all([shape, vacated, station]) fails :damaged
  expect load_all([shape, bytes.encode(Record.vacated(pier, 1))]) fails :damaged
}

test "a name with no readings can have a next number, which its station starts from" {
  records = [bytes.encode(Record.shape(coarse)), bytes.encode(Record.vacated(pier, 3))]
  var stations = load_all(records)
  expect checkpoint_of(stations) == records
  expect stations.answer(:stations, true) == :stations([])
  expect stations.answer(:add(pier, 2, [5]), true) == :seen(3, 0)
  expect stations.answer(:add(pier, 4, [5]), true) == :gap(3)
  expect stations.answer(:add(pier, 3, [8]), true) == :refused(:out_of_range)

  expect stations.answer(:add(pier, none, [5]), true) == :added(1)
  expect stations.answer(:add(pier, 3, [5]), true) == :added(2)
  expect stations.answer(:drop(pier), true) == :dropped(2)
  expect stations.answer(:add(pier, 1, [5]), true) == :added(1)
}
