const pier = Station { region: "coast", name: "pier" }

expect parse_request("add coast/pier 120") == :add(pier, none, [120])
expect parse_request(" add  coast/pier 0 -3\t7 ") == :add(pier, none, [0, -3, 7])
expect parse_request("rank coast/pier -5") == :query(:station(pier), :rank(-5))
expect parse_request("rank coast/pier") is none
expect parse_request("rank coast/pier 1 2") is none
expect parse_request("quantile coast/pier 0.999") == :query(:station(pier), :quantile(0.999))
expect parse_request("quantile coast 1") == :query(:region("coast"), :quantile(1))
expect parse_request("digest coast") == :query(:region("coast"), :digest)
expect parse_request("digest coast/") is none

test "a fraction is from 0 to 1, with at most nine places" {
  fraction = each("", "-0.1", "1.000000001", "95", "0.0000000001", "nan", "1e999")
  expect parse_request("quantile coast/pier {fraction}") is none
}

test "an add needs a station and at least one integer" {
  line = each(
    "",
    "add",
    "add coast/pier",
    "add coast 1",
    "add coast/ 1",
    "add /pier 1",
    "add coast/pier/end 1",
    "add Coast/pier 1",
    "add coast/pier 1.5",
    "add coast/pier 1 x",
    "add coast/pier 9223372036854775808",
    "ADD coast/pier 1",
  )
  expect parse_request(line) is none
}

expect parse_request("add coast/pier #1 120 95") == :add(pier, 1, [120, 95])
expect parse_request("add coast/pier #007 1") == :add(pier, 7, [1])
expect parse_request("add coast/pier #9223372036854775807 1") == :add(pier, Int.max_value(), [1])

test "an add's number is from 1, and comes once, before at least one reading" {
  rest = each(
    "#0 1",
    "#-1 1",
    "#+1 1",
    "# 1",
    "##1 1",
    "#1.0 1",
    "#x 1",
    "#9223372036854775808 1",
    "#18446744073709551617 1",
    "#3",
    "1 #3",
    "#1 #2 1",
  )
  expect parse_request("add coast/pier {rest}") is none
}

expect parse_request("drop coast/pier") == :drop(pier)

test "a drop names exactly one station" {
  rest = each("", "coast", "coast/", "/pier", "coast/*", "coast pier", "coast/pier 1", "a/b a/c")
  expect parse_request("drop {rest}") is none
}

expect parse_request("move coast/pier hills/pier")
  == :move(Move { from: pier, to: Station { region: "hills", name: "pier" } })

test "a move names two different stations" {
  rest = each(
    "",
    "coast/pier",
    "coast hills/cape",
    "coast/pier hills",
    "coast hills",
    "coast/pier coast/pier",
    "coast/pier coast/",
    "coast/pier coast/{"x".repeat(65)}",
    "a/b a/c a/d",
  )
  expect parse_request("move {rest}") is none
}

expect parse_request("stations") == :stations
expect parse_request("stations coast") is none
expect parse_request("stations coast/pier") is none

test "a name has at most 64 bytes" {
  expect parse_request("add coast/{"x".repeat(64)} 1") is not none
  expect parse_request("add coast/{"x".repeat(65)} 1") is none
}

test "no line makes the parser panic" (line: List<u8>) { _ = parse_request(line) }

// Names that look like commands, numbers or each other.
type Name = coast | add | digest | digits | symbols

table Name.word(self) -> Str {
  :coast   => "coast"
  :add     => "add"
  :digest  => "digest"
  :digits  => "120"
  :symbols => "-a_9z0"
}

test "an add is read with its station, its number and all of its readings, in order" (
  region: Name,
  name: Name,
  number: LineNumber?,
  first: Int,
  rest: List<Int>,
) {
  readings = [first] + rest
  mark = if number is some(given) { "#{given} " } else { "" }
  line = "add {region.word()}/{name.word()} {mark}{readings.map(reading => "{reading}").join(" ")}"
  expect parse_request(line)
    == :add(Station { region: region.word(), name: name.word() }, number, readings)
}

test "a query is read with its target and its question" (
  region: Name,
  name: Name?,
  question: Question,
) {
  (word, target): (Text, Target) = if name is some(station) {
    (
      "{region.word()}/{station.word()}",
      :station(Station { region: region.word(), name: station.word() }),
    )
  } else {
    (region.word(), :region(region.word()))
  }

  line = match question {
    :rank(value) => "rank {word} {value}"
    :quantile(fraction) => "quantile {word} {fraction}"
    :digest => "digest {word}"
  }

  expect parse_request(line) == :query(target, question)
}
