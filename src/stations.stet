// Every station's digest, and the answer to each request. Nothing here waits.
//
// A *vacated* name is one whose readings have been moved away, and that only has a next number.
part stations_checkpoint, stations_terms

import ./digest { Digest, Shape, true_rank }
import ./protocol {
  Estimate, LineNumber, Move, Question, Refusal, Reply, Request, Station, Tally, Target,
}

const max_stations = 10_000

// What's kept for a station: its digest, and the number that its next numbered add has to have.
pub data Series { digest: Digest, next: LineNumber = 1 }

// How many stations and vacated names there are, and how long the stations' names are together.
pub data Census { stations: Size, vacated: Size, name_bytes: Int }

pub type Stations {
  pub readonly shape: Shape,
  series: Map<Station, Series>,

  // Each vacated name's next number, until it's dropped. Without it, a line that's sent again would
  // count under both names. A name that has used up no numbers isn't kept.
  vacated: Map<Station, LineNumber> = Map(),

  // The length of all the stations' names together, so that a census doesn't have to add them up.
  name_bytes: Int = 0,

  // The weight of all that has been dropped or moved, including in the log that was loaded. It only
  // grows.
  removed_weight: Int = 0,

  // The most entries that a drop has found in each table since a drop last shrank it.
  series_peak: Int = 0,
  vacated_peak: Int = 0,
}
  claim every _, series in @series { series.digest.shape == @shape and series.digest.total > 0 }
  claim every station, next in @vacated { not @series.has(station) and next > 1 }
  claim @name_bytes == @series.entry_list().sum(entry => entry.key.size())

pub fn Stations.new(shape: Shape) -> Stations {
  claim result.shape == shape, result.series.is_empty(), result.vacated.is_empty()

  Stations { shape, series: Map() }
}

pub fn Stations.census(self) -> Census {
  Census { stations: @series.size, vacated: @vacated.size, name_bytes: @name_bytes }
}

// ## Answering a request

// A request that there's no memory for is refused, since running out would lose every digest.
pub fn Stations.answer(edit self, request: Request, has_memory: Bool) -> Reply {
  claim if (old self).is_out_of_turn(request) {
    request is :add(station, some(number), _)
      and (old self).is_true_turn_reply(station, number, result)
  } else if has_memory {
    match request {
      :add(station, number, readings) => @is_true_add(old self, station, number, readings, result)
      :query(target, question) => (old self).is_true_answer(target, question, result)
      :drop(station) => @is_true_drop(old self, station, result)
      :move(move) => @is_true_move(old self, move, result)
      :stations => result is :stations(tallies) and (old self).is_true_roster(tallies)
    }
  } else if request is :move(move) and (old self).readings_at(move.from).size == 0 {
    result is :refused(:unknown)
  } else {
    result is :refused(:full)
  }

  // Without memory, nothing large is built.
  claim if not has_memory {
    Digest.merge never called and Digest.nodes never called and Stations.roster never called
  }

  // Nothing changes unless the client is told that its readings were added, dropped or moved.
  claim result is :added(_) | :dropped(_) | :moved(_, _) or identical(self, old self)
  claim (result is :added(_) | :dropped(_) | :moved(_, _))
    == (old self).would_change(request, has_memory)

  // A line that's counted uses up its number, and only a drop gives numbers back. So no line is
  // counted twice.
  claim if request is :add(station, some(number), _) and result is :added(_) {
    (old self).next_at(station) <= number < @next_at(station)
  }

  claim every station: Station {
    request == :drop(station) or @next_at(station) >= (old self).next_at(station)
  }

  // `seen` is only said of a number that's used up, and only counting its line uses one up.
  claim if result is :seen(_, _) {
    request is :add(station, some(number), _) and number < (old self).next_at(station)
  }

  claim every station: Station, number: LineNumber {
    if (old self).next_at(station) <= number < @next_at(station) {
      request is :add(to, some(given), readings)
        and to == station
        and given == number
        and @readings_at(station) == (old self).readings_at(station) + readings
    }
  }

  if @check_turn(request) is some(reply) { return reply }
  if not has_memory {
    // A client that sends a move again can then tell that the first one was made.
    is_unknown = request is :move(move) and not @series.has(move.from)
    return :refused(if is_unknown { :unknown } else { :full })
  }

  match request {
    :add(station, number, readings) => @add(station, number, readings)
    :query(target, question) => @query(target, question)
    :drop(station) => @drop(station)
    :move(move) => @move(move)
    :stations => :stations(@roster())
  }
}

// Whether `answer` would change anything, so that a change can be recorded before it's made.
pub fn Stations.would_change(self, request: Request, has_memory: Bool) -> Bool {
  has_memory and match request {
    :add(station, _, readings) =>
      @check_turn(request) is none and @refusal_of_add(station, readings) is none
    :drop(station) => @series.has(station) or @vacated.has(station)
    :move(move) => @series.has(move.from)
    :query(_, _) | :stations => false
  }
}

// ## Adding

// The reply to a numbered add that's out of turn, or none for any other request.
fn Stations.check_turn(self, request: Request) -> Reply? {
  :add(station, some(number), _) = request else return none
  (next, total) = match @series.get(station) {
    some(series) => (series.next, series.digest.total)
    none => (@vacated.get(station) else 1, 0)
  }

  if number < next { return :seen(next, total) }
  if number > next { :gap(next) } else { none }
}

fn Stations.refusal_of_add(self, station: Station, readings: [Int]) -> Refusal? {
  if not readings.all(reading => @shape.fits(reading)) { return :out_of_range }
  if @series.size >= max_stations and not @series.has(station) { :full } else { none }
}

// Adds all of the readings or none. A station exists from its first reading.
fn Stations.add(edit self, station: Station, number: LineNumber?, readings: [Int]) -> Reply {
  require readings.size > 0
  claim @is_true_add(old self, station, number, readings, result)

  if @refusal_of_add(station, readings) is some(refusal) { return :refused(refusal) }
  if not @series.has(station) {
    @series[station] = Series {
      digest: Digest.new(@shape),
      next: @vacated.swap_remove(station) else 1,
    }

    @name_bytes += station.size()
  }

  edit series = @series[station]
  if number is not none { series.next += 1 }
  edit digest = series.digest
  for at, reading in readings {
    // The proof finds this by itself, but only after a long search.
    invariant digest.readings == (old self).readings_at(station) + readings[..at]

    digest.add(reading)
  }

  :added(digest.total)
}

// ## Dropping and moving

proof fn one_is_left_out(all: Map<Station, Series>, station: Station) {
  require all.has(station)

  spec others = all.entry_list().filter(entry => entry.key != station)
  claim others.size == all.size - 1
  claim others.sum(entry => entry.key.size())
    == all.entry_list().sum(entry => entry.key.size()) - station.size()
}

// Takes a station out, without copying its digest.
fn Stations.remove(edit self, station: Station) -> Series {
  require @series.has(station)
  claim identical((old self).series.get(station), result), not @series.has(station)
  claim @series.size == (old self).series.size - 1
  claim @grand_total() == (old self).grand_total() - result.digest.total
  claim @shape == old @shape, identical(@vacated, old @vacated)
  claim every other: Station {
    other == station or identical(@series.get(other), (old self).series.get(other))
  }

  claim every region: Text {
    @total_of(:region(region))
      == (old self).total_of(:region(region))
        - (if region == station.region { result.digest.total } else { 0 })
  }

  series = replace(edit @series[station], Series { digest: Digest.new(@shape) })

  proof one_is_left_out(@series, station)

  // The others keep their order, since a region's estimates depend on the order of its merges.
  @series.retain((other, _) => other != station)
  @name_bytes -= station.size()
  @removed_weight += weight_of(series.digest)
  series
}

// A table keeps its room as entries are removed. This frees that room once the table is down to
// half of its `peak` size, and returns the peak to go by from now on.
fn shrink_if_halved<V: Copy>(edit names: Map<Station, V>, peak: Int) -> Int {
  claim identical(names.entry_list(), (old names).entry_list())

  if 2 * names.size > peak { return max(peak, names.size) }
  names.shrink_to_fit()
  names.size
}

fn Stations.drop(edit self, station: Station) -> Reply {
  claim @is_true_drop(old self, station, result)

  var total = 0
  if @series.has(station) {
    total = @remove(station).digest.total
  } else {
    if @vacated.swap_remove(station) is none { return :refused(:unknown) }
    @removed_weight += vacated_weight
  }

  @series_peak = shrink_if_halved(edit @series, @series_peak)
  @vacated_peak = shrink_if_halved(edit @vacated, @vacated_peak)
  :dropped(total)
}

// Only the readings move. Each name keeps its own next number.
fn Stations.move(edit self, move: Move) -> Reply {
  claim @is_true_move(old self, move, result)

  // The server holds as many readings as it did.
  claim @grand_total() == (old self).grand_total()

  Move { from, to } = move
  if not @series.has(from) { return :refused(:unknown) }
  Series { digest, next } = @remove(from)
  if next > 1 { @vacated[from] = next }

  count = digest.total
  if edit @series.get(to) is some(series) {
    series.digest.merge(digest)
  } else {
    @series[to] = Series { digest, next: @vacated.swap_remove(to) else 1 }
    @name_bytes += to.size()
  }

  :moved(count, @series[to].digest.total)
}

// ## Querying and listing

// Merges the digests of the region's stations into a new one, so that they keep their own accuracy.
fn Stations.merge_region(self, region: Text) -> Digest {
  claim result.total == @total_of(:region(region))
  claim every value: Int {
    true_rank(result.readings, value) == @rank_in(:region(region), value)
  }

  var merged = Digest.new(@shape)
  for station, series in @series {
    if station.region == region { merged.merge(series.digest) }
  }

  merged
}

fn estimate(digest: Digest, value: Int) -> Estimate {
  Estimate { value, error_bound: digest.error_bound(), total: digest.total }
}

fn answer_from(digest: Digest, question: Question) -> Reply {
  if digest.total == 0 { return :refused(:unknown) }
  match question {
    :rank(value) => :rank(estimate(digest, digest.rank(value)))
    :quantile(fraction) => :quantile(estimate(digest, digest.quantile(fraction)))
    :digest => :digest(digest.total, digest.nodes())
  }
}

pub fn Stations.query(self, target: Target, question: Question) -> Reply {
  claim @is_true_answer(target, question, result)

  match target {
    :station(station) => {
      series = @series.get(station) else return :refused(:unknown)
      answer_from(series.digest, question)
    }
    :region(region) => answer_from(@merge_region(region), question)
  }
}

fn Stations.roster(self) -> List<Tally> {
  claim @is_true_roster(result)

  var tallies = @series.map((station, series) => Tally { station, total: series.digest.total })
  tallies.sort()
  tallies
}
