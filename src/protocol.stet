// The requests and replies, and how each is written as a line.
// A `Request` is also a saved format.
import ./digest { Fraction, NinePlaces }
import ./tree { Node }

const max_name_size = 64
const max_tally_suffix_size = " :{Int.max_value()}".size
const name_letters = ascii_set_where(c => c is 'a'..='z' | '0'..='9' | '-' | '_')

// A station is written as `region/name`.
pub data Station { region: Text, name: Text }

Station is Ordered  // by region, and then by name

// How many bytes it takes to write.
pub fn Station.size(self) -> Int { @region.size + 1 + @name.size }

// Whose readings a query is about.
pub type Target = station(Station) | region(Text)

// An add has at least one reading, so no station is ever without any.
pub type Readings = List<Int> where it.size > 0

// A station may number its adds, so that one that it sends again isn't counted again.
pub type LineNumber = Int where it >= 1

pub type Question = rank(value: Int) | quantile(Fraction) | digest

// All of one station's readings are to go to another.
pub data Move { from: Station, to: Station } where from != to

// Careful: the data folder's log holds these as bytes (see record.stet). So renaming or removing a
// case or a field, here or in any type inside, or narrowing a `where`, can stop old folders from
// loading. `stet check` compares them with saved/, and `stet accept` records a change that's safe.
pub type Request =
  | add(station: Station, number: LineNumber?, readings: Readings)
  | query(Target, Question)
  | drop(Station)
  | stations
  | move(Move)

pub table Refusal | word: Str {
  bad_request     | "bad-request"
  too_long        | "too-long"
  out_of_range    | "out-of-range"
  unknown         | "unknown"
  full            | "full"
  storage         | "storage"
}

// An answer from a digest of `total` readings, whose ranks are off by at most `error_bound`.
pub data Estimate { value: Int, error_bound: Int, total: Int }

// A station in the list, with how many readings it has.
pub data Tally { station: Station, total: Int }

Tally is Ordered

pub type Reply =
  | added(total: Int)
  | seen(next: Int, total: Int)
  | gap(next: Int)
  | rank(Estimate)
  | quantile(Estimate)
  | digest(total: Int, nodes: List<Node>)
  | dropped(total: Int)
  | moved(count: Int, total: Int)
  | stations(List<Tally>)
  | refused(Refusal)

fn parse_name(word: Str) -> Text? {
  is_name = 1 <= word.size <= max_name_size and word.bytes.all(byte => name_letters.has(byte))
  if is_name { word } else { none }
}

fn parse_station(word: Str) -> Station? {
  (region, name) = word.cut('/')
  Station { region: try parse_name(region), name: try parse_name(try name) }
}

fn parse_target(word: Str) -> Target? {
  if word.has('/') { :station(try parse_station(word)) } else { :region(try parse_name(word)) }
}

fn parse_readings(words: [Str]) -> Readings? {
  if words.is_empty() { return none }
  var readings = List<Int>()
  for word in words { readings.push(try word.to_int()) }
  readings
}

fn parse_add(station: Str, words: [Str]) -> Request? {
  if words.first()?.strip_prefix("#") is some(digits) {
    number = try LineNumber.of(try Int.of(try digits.to_u64()))
    return :add(try parse_station(station), number, try parse_readings(words[1..]))
  }

  :add(try parse_station(station), none, try parse_readings(words))
}

fn parse_move(from: Str, to: Str) -> Move? {
  (source, destination) = (try parse_station(from), try parse_station(to))
  if source == destination { none } else { Move { from: source, to: destination } }
}

fn parse_fraction(word: Str) -> Fraction? { Fraction.of(try NinePlaces.read(word)) }

pub fn parse_request(line: [u8]) -> Request? {
  words = (try line.utf8()).words().list()
  match words {
    ["add", station, ..] => parse_add(station, words[2..])
    ["rank", target, value] => :query(try parse_target(target), :rank(try value.to_int()))
    ["quantile", target, fraction] =>
      :query(try parse_target(target), :quantile(try parse_fraction(fraction)))
    ["digest", target] => :query(try parse_target(target), :digest)
    ["drop", station] => :drop(try parse_station(station))
    ["move", from, to] => :move(try parse_move(from, to))
    ["stations"] => :stations
    else => none
  }
}

fn Estimate.words(self) -> Text { "{@value} within {@error_bound} total {@total}" }

pub fn Reply.line(self) -> Text {
  match self {
    :added(total) => "ok {total}\n"
    :seen(next, total) => "seen next {next} total {total}\n"
    :gap(next) => "error gap next {next}\n"
    :rank(estimate) => "rank {estimate.words()}\n"
    :quantile(estimate) => "quantile {estimate.words()}\n"
    :digest(total, nodes) => {
      var line = "digest total {total} nodes"
      for node in nodes { line.add(" {node.low}-{node.high}:{node.count}") }
      line + "\n"
    }
    :dropped(total) => "dropped {total}\n"
    :moved(count, total) => "moved {count} total {total}\n"
    :stations(tallies) => {
      var line = "stations {tallies.size}"

      // The line may be over a megabyte, and growing it in steps would take twice that.
      line.reserve(tallies.sum(tally => tally.station.size() + max_tally_suffix_size) + 1)
      for Tally { station, total } in tallies {
        line.add(" {station.region}/{station.name}:{total}")
      }

      line.add("\n")
      line
    }
    :refused(refusal) => "error {refusal.word}\n"
  }
}
