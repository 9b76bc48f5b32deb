// Every station's digest, and the answer to each request. Nothing here waits.
import bytes
import ./digest { Digest, Fraction, Shape, place, true_rank }
import ./listing
import ./protocol {
  Estimate, LineNumber, Move, Question, Refusal, Reply, Request, Station, Tally, Target,
}
import ./record { Record }
import ./tree { Node }

const max_stations = 10_000

// What's kept for a station: its digest, and the number that its next numbered add has to have.
pub data Series { digest: Digest, next: LineNumber = 1 }

// How many stations and vacated names there are, and how long the stations' names are together.
pub data Census { stations: Size, vacated: Size, name_bytes: Int }

pub type Stations {
  pub readonly shape: Shape,
  series: Map<Station, Series>,

  // The next number of each name that has used up some numbers, and whose readings have all been
  // moved away, until it's dropped. Without it, a line that's sent again would count under both
  // names.
  vacated: Map<Station, LineNumber> = Map(),
  name_bytes: Int = 0,
  removed_weight: Int = 0,

  // The most entries that a drop has found in each table since it was last shrunk.
  series_peak: Int = 0,
  vacated_peak: Int = 0,
}
  claim every _, series in @series { series.digest.shape == @shape and series.digest.total > 0 }
  claim every station, next in @vacated { not @series.has(station) and next > 1 }
  claim @name_bytes == @series.entry_list().sum(entry => entry.key.size())

// ## Terms for the claims

spec fn Stations.readings_at(self, station: Station) -> [Int] {
  if @series.get(station) is some(series) { series.digest.readings } else { [] }
}

spec fn Stations.next_at(self, station: Station) -> Int {
  if @series.get(station) is some(series) { series.next } else { @vacated.get(station) else 1 }
}

// How many readings the target has absorbed.
spec fn Stations.total_of(self, target: Target) -> Int {
  match target {
    :station(station) => @readings_at(station).size
    :region(region) => @series.entry_list()
      .sum(entry => if entry.key.region == region { entry.value.digest.total } else { 0 })
  }
}

spec fn Stations.grand_total(self) -> Int {
  @series.entry_list().sum(entry => entry.value.digest.total)
}

// How many of the target's readings are at or below `value`.
spec fn Stations.rank_in(self, target: Target, value: Int) -> Int {
  match target {
    :station(station) => true_rank(@readings_at(station), value)
    :region(region) => @series.entry_list().sum(entry => if entry.key.region == region {
      true_rank(entry.value.digest.readings, value)
    } else {
      0
    })
  }
}

// Whether this is a numbered add that doesn't have the number that its station expects.
spec fn Stations.is_out_of_turn(self, request: Request) -> Bool {
  request is :add(station, some(number), _) and number != @next_at(station)
}

spec fn Stations.is_true_turn_reply(self, station: Station, number: Int, reply: Reply) -> Bool {
  if number < @next_at(station) {
    reply is :seen(next, total)
      and next == @next_at(station)
      and total == @readings_at(station).size
  } else {
    reply is :gap(next) and next == @next_at(station)
  }
}

// Why an add has to be refused, or none if it has to be accepted.
spec fn Stations.reason_to_refuse(self, station: Station, readings: [Int]) -> Refusal? {
  if readings.any(reading => reading < 0 or reading >= 1 << @shape.bits) { return :out_of_range }
  if @series.has(station) or @series.size < max_stations { none } else { :full }
}

// The station has gained exactly these readings and no other has changed, or else nothing has.
spec fn Stations.is_true_add(
  self,
  before: Stations,
  station: Station,
  number: LineNumber?,
  readings: [Int],
  reply: Reply,
) -> Bool {
  if before.reason_to_refuse(station, readings) is some(reason) {
    return reply == :refused(reason) and identical(self, before)
  }

  reply is :added(total)
    and total == @readings_at(station).size
    and @readings_at(station) == before.readings_at(station) + readings
    and @next_at(station) == before.next_at(station) + (if number is none { 0 } else { 1 })
    and @shape == before.shape
    and every other: Station {
      other == station
        or (@readings_at(other) == before.readings_at(other)
          and @next_at(other) == before.next_at(other))
    }
}

// The name's readings and number are gone and the others are as they were, or else it had neither
// and nothing has changed.
spec fn Stations.is_true_drop(self, before: Stations, station: Station, reply: Reply) -> Bool {
  had = before.readings_at(station).size
  if had == 0 and before.next_at(station) == 1 {
    return reply is :refused(:unknown) and identical(self, before)
  }

  reply is :dropped(total)
    and total == had
    and not @series.has(station)
    and @next_at(station) == 1
    and @series.size == before.series.size - (if had > 0 { 1 } else { 0 })
    and @shape == before.shape
    and @total_of(:region(station.region)) == before.total_of(:region(station.region)) - had
    and every other: Station {
      other == station
        or (identical(@series.get(other), before.series.get(other))
          and @next_at(other) == before.next_at(other))
    }
}

// TO has gained exactly FROM's readings, and no other station and no name's next number has
// changed. Or else FROM was unknown, and nothing has changed.
spec fn Stations.is_true_move(self, before: Stations, move: Move, reply: Reply) -> Bool {
  (from, to) = (move.from, move.to)
  if before.readings_at(from).size == 0 {
    return reply is :refused(:unknown) and identical(self, before)
  }

  reply is :moved(count, total)
    and count == before.readings_at(from).size
    and total == @readings_at(to).size
    and @readings_at(to) == before.readings_at(to) + before.readings_at(from)
    and (before.series.has(to)
      or identical(@series.get(to)?.digest, before.series.get(from)?.digest))
    and not @series.has(from)
    and @series.size == before.series.size - (if before.series.has(to) { 1 } else { 0 })
    and @shape == before.shape
    and (every station: Station { @next_at(station) == before.next_at(station) })
    and (every region: Text {
      @total_of(:region(region))
        == before.total_of(:region(region))
          + (if region == to.region { count } else { 0 })
          - (if region == from.region { count } else { 0 })
    })
    and every other: Station {
      other == from or other == to or identical(@series.get(other), before.series.get(other))
    }
}

// An estimate has the exact total, and its bound isn't a loose one: it's at most bits * n / 2k,
// rounded up.
spec fn Stations.has_true_terms(self, target: Target, answer: Estimate) -> Bool {
  answer.total == @total_of(target)
    and answer.error_bound == (@shape.bits * (answer.total / @shape.k)).ceil_div(2)
    and 2 * answer.error_bound * @shape.k <= @shape.bits * answer.total + @shape.k
}

// A rank is within its bound, and is exact if none of the readings or all of them count.
spec fn Stations.is_true_rank(self, target: Target, value: Int, rank: Estimate) -> Bool {
  truth = @rank_in(target, value)
  (rank.value - truth).abs() <= rank.error_bound
    and 0 <= rank.value <= rank.total
    and if truth == 0 or truth == rank.total { rank.value == truth }
}

// A quantile is within its bound and within what was measured, and 0 and 1 are the extremes.
spec fn Stations.is_true_quantile(
  self,
  target: Target,
  fraction: Fraction,
  quantile: Estimate,
) -> Bool {
  wanted = place(quantile.total, fraction)
  below = @rank_in(target, quantile.value - 1)
  at_or_below = @rank_in(target, quantile.value)
  at_or_below >= wanted - quantile.error_bound
    and below < max(wanted, 1) + quantile.error_bound
    and at_or_below > 0
    and below < quantile.total
    and (fraction != 0 or below == 0)
    and (fraction != 1 or at_or_below == quantile.total)
}

// The counts add up to the total, and no range is said to hold more readings than it does. Ranges
// only overlap by nesting, so each reading can then be paired with a count whose range it's in.
spec fn Stations.is_true_listing(self, target: Target, nodes: [Node]) -> Bool {
  nodes.sum(node => node.count) == @total_of(target)
    and listing.is_well_formed(nodes, @shape.bits)
    and every low: Int, high: Int {
      if 0 <= low <= high {
        listing.listed_within(nodes, low, high)
          <= @rank_in(target, high) - @rank_in(target, low - 1)
      }
    }
}

// Every query about known readings is answered, and truly.
spec fn Stations.is_true_answer(self, target: Target, question: Question, reply: Reply) -> Bool {
  if @total_of(target) == 0 { return reply is :refused(:unknown) }
  match question {
    :rank(value) =>
      reply is :rank(rank) and @has_true_terms(target, rank) and @is_true_rank(target, value, rank)
    :quantile(fraction) => reply is :quantile(quantile)
      and @has_true_terms(target, quantile)
      and @is_true_quantile(target, fraction, quantile)
    :digest => reply is :digest(total, nodes)
      and total == @total_of(target)
      and @is_true_listing(target, nodes)
      and listing.has_only_survivors(nodes, @shape.bits, total / @shape.k)
      and listing.is_detailed(nodes, total / @shape.k)
      and nodes.size <= 4 * @shape.k
  }
}

// Each station that has readings is listed with its total, and no other is. The order is strict,
// so none is listed twice.
spec fn Stations.is_true_roster(self, tallies: [Tally]) -> Bool {
  (every tally in tallies {
    tally.total == @readings_at(tally.station).size and tally.total > 0
  })
    and (every station: Station {
      @readings_at(station).size == 0 or any tally in tallies { tally.station == station }
    })
    and every i in 1..tallies.size { comes_before(tallies[i - 1].station, tallies[i].station) }
}

spec fn comes_before(a: Station, b: Station) -> Bool {
  a.region < b.region or (a.region == b.region and a.name < b.name)
}

// ## Answering requests

pub fn Stations.new(shape: Shape) -> Stations {
  claim result.shape == shape, result.series.is_empty(), result.vacated.is_empty()

  Stations { shape, series: Map() }
}

// The reply to a numbered add that's out of turn, or none for any other request.
fn Stations.check_turn(self, request: Request) -> Reply? {
  :add(station, some(number), _) = request else return none
  (next, total) = match @series.get(station) {
    some(series) => (series.next, series.digest.total)
    none => (@vacated.get(station) else 1, 0)
  }

  if number < next { return :seen(next, total) }
  if number > next { :gap(next) } else { none }
}

fn Stations.refusal_of_add(self, station: Station, readings: [Int]) -> Refusal? {
  if not readings.all(reading => @shape.fits(reading)) { return :out_of_range }
  if @series.size >= max_stations and not @series.has(station) { :full } else { none }
}

// Adds all of the readings or none. A station exists from its first reading.
fn Stations.add(edit self, station: Station, number: LineNumber?, readings: [Int]) -> Reply {
  require readings.size > 0
  claim @is_true_add(old self, station, number, readings, result)

  if @refusal_of_add(station, readings) is some(refusal) { return :refused(refusal) }
  if not @series.has(station) {
    @series[station] = Series {
      digest: Digest.new(@shape),
      next: @vacated.swap_remove(station) else 1,
    }

    @name_bytes += station.size()
  }

  edit series = @series[station]
  if number is not none { series.next += 1 }
  edit digest = series.digest
  for at, reading in readings {
    // The proof finds this by itself, but only after a long search.
    invariant digest.readings == (old self).readings_at(station) + readings[..at]

    digest.add(reading)
  }

  :added(digest.total)
}

proof fn one_is_left_out(all: Map<Station, Series>, station: Station) {
  require all.has(station)

  spec others = all.entry_list().filter(entry => entry.key != station)
  claim others.size == all.size - 1
  claim others.sum(entry => entry.key.size())
    == all.entry_list().sum(entry => entry.key.size()) - station.size()
}

// Takes a station out, without copying its digest.
fn Stations.remove(edit self, station: Station) -> Series {
  require @series.has(station)
  claim identical((old self).series.get(station), result), not @series.has(station)
  claim @series.size == (old self).series.size - 1
  claim @grand_total() == (old self).grand_total() - result.digest.total
  claim @shape == old @shape, identical(@vacated, old @vacated)
  claim every other: Station {
    other == station or identical(@series.get(other), (old self).series.get(other))
  }

  claim every region: Text {
    @total_of(:region(region))
      == (old self).total_of(:region(region))
        - (if region == station.region { result.digest.total } else { 0 })
  }

  series = replace(edit @series[station], Series { digest: Digest.new(@shape) })

  proof one_is_left_out(@series, station)

  // The others keep their order, since a region's estimates depend on the order of its merges.
  @series.retain((other, _) => other != station)
  @name_bytes -= station.size()
  @removed_weight += weight_of(series.digest.total, @shape)
  series
}

// A table keeps its room as entries are removed, so this frees it once half of them have gone.
fn shrink_if_halved<V: Copy>(edit names: Map<Station, V>, edit peak: Int) {
  claim identical(names.entry_list(), (old names).entry_list())

  peak = max(peak, names.size)
  if 2 * names.size <= peak {
    names.shrink_to_fit()
    peak = names.size
  }
}

fn Stations.drop(edit self, station: Station) -> Reply {
  claim @is_true_drop(old self, station, result)

  var total = 0
  if @series.has(station) {
    total = @remove(station).digest.total
  } else {
    if @vacated.swap_remove(station) is none { return :refused(:unknown) }
    @removed_weight += 1
  }

  shrink_if_halved(edit @series, edit @series_peak)
  shrink_if_halved(edit @vacated, edit @vacated_peak)
  :dropped(total)
}

// Only the readings move. Each name keeps its own next number.
fn Stations.move(edit self, move: Move) -> Reply {
  claim @is_true_move(old self, move, result)

  // The server holds as many readings as it did.
  claim @grand_total() == (old self).grand_total()

  Move { from, to } = move
  if not @series.has(from) { return :refused(:unknown) }
  Series { digest, next } = @remove(from)
  if next > 1 { @vacated[from] = next }

  count = digest.total
  if edit @series.get(to) is some(series) {
    series.digest.merge(digest)
  } else {
    @series[to] = Series { digest, next: @vacated.swap_remove(to) else 1 }
    @name_bytes += to.size()
  }

  :moved(count, @series[to].digest.total)
}

// Merges the digests of the region's stations into a new one, so that they keep their own accuracy.
fn Stations.merge_region(self, region: Text) -> Digest {
  claim result.total == @total_of(:region(region))
  claim every value: Int {
    true_rank(result.readings, value) == @rank_in(:region(region), value)
  }

  var merged = Digest.new(@shape)
  for station, series in @series {
    if station.region == region { merged.merge(series.digest) }
  }

  merged
}

fn estimate(digest: Digest, value: Int) -> Estimate {
  Estimate { value, error_bound: digest.error_bound(), total: digest.total }
}

fn answer_from(digest: Digest, question: Question) -> Reply {
  if digest.total == 0 { return :refused(:unknown) }
  match question {
    :rank(value) => :rank(estimate(digest, digest.rank(value)))
    :quantile(fraction) => :quantile(estimate(digest, digest.quantile(fraction)))
    :digest => :digest(digest.total, digest.nodes())
  }
}

pub fn Stations.query(self, target: Target, question: Question) -> Reply {
  claim @is_true_answer(target, question, result)

  match target {
    :station(station) => {
      series = @series.get(station) else return :refused(:unknown)
      answer_from(series.digest, question)
    }
    :region(region) => answer_from(@merge_region(region), question)
  }
}

fn Stations.roster(self) -> List<Tally> {
  claim @is_true_roster(result)

  var tallies = @series.map((station, series) => Tally { station, total: series.digest.total })
  tallies.sort()
  tallies
}

pub fn Stations.census(self) -> Census {
  Census { stations: @series.size, vacated: @vacated.size, name_bytes: @name_bytes }
}

// Whether `answer` would change anything, so that a change can be recorded before it's made.
pub fn Stations.would_change(self, request: Request, has_memory: Bool) -> Bool {
  has_memory and match request {
    :add(station, _, readings) =>
      @check_turn(request) is none and @refusal_of_add(station, readings) is none
    :drop(station) => @series.has(station) or @vacated.has(station)
    :move(move) => @series.has(move.from)
    :query(_, _) | :stations => false
  }
}

// A request that there's no memory for is refused, since running out would lose every digest.
pub fn Stations.answer(edit self, request: Request, has_memory: Bool) -> Reply {
  claim if (old self).is_out_of_turn(request) {
    request is :add(station, some(number), _)
      and (old self).is_true_turn_reply(station, number, result)
  } else if has_memory {
    match request {
      :add(station, number, readings) => @is_true_add(old self, station, number, readings, result)
      :query(target, question) => (old self).is_true_answer(target, question, result)
      :drop(station) => @is_true_drop(old self, station, result)
      :move(move) => @is_true_move(old self, move, result)
      :stations => result is :stations(tallies) and (old self).is_true_roster(tallies)
    }
  } else if request is :move(move) and (old self).readings_at(move.from).size == 0 {
    result is :refused(:unknown)
  } else {
    result is :refused(:full)
  }

  // Without memory, nothing large is built.
  claim if not has_memory {
    Digest.merge never called and Digest.nodes never called and Stations.roster never called
  }

  // Nothing changes unless the client is told that its readings were added, dropped or moved.
  claim result is :added(_) | :dropped(_) | :moved(_, _) or identical(self, old self)
  claim (result is :added(_) | :dropped(_) | :moved(_, _))
    == (old self).would_change(request, has_memory)

  // A line that's counted uses up its number, and only a drop gives numbers back. So no line is
  // counted twice.
  claim if request is :add(station, some(number), _) and result is :added(_) {
    (old self).next_at(station) <= number < @next_at(station)
  }

  claim every station: Station {
    request == :drop(station) or @next_at(station) >= (old self).next_at(station)
  }

  // Whatever a name has been through, a drop leaves it as if it had never been used, and leaves
  // every other name's readings and number alone.
  claim if has_memory and request is :drop(dropped) {
    @readings_at(dropped).size == 0 and @next_at(dropped) == 1 and every other: Station {
      other == dropped
        or (@readings_at(other) == (old self).readings_at(other)
          and @next_at(other) == (old self).next_at(other))
    }
  }

  // `seen` is only said of a number that's used up, and only counting its line uses one up.
  claim if result is :seen(_, _) {
    request is :add(station, some(number), _) and number < (old self).next_at(station)
  }

  claim every station: Station, number: LineNumber {
    if (old self).next_at(station) <= number < @next_at(station) {
      request is :add(to, some(given), readings)
        and to == station
        and given == number
        and @readings_at(station) == (old self).readings_at(station) + readings
    }
  }

  if @check_turn(request) is some(reply) { return reply }
  if not has_memory {
    // A client that sends a move again can then tell that the first one was made.
    is_unknown = request is :move(move) and not @series.has(move.from)
    return :refused(if is_unknown { :unknown } else { :full })
  }

  match request {
    :add(station, number, readings) => @add(station, number, readings)
    :query(target, question) => @query(target, question)
    :drop(station) => @drop(station)
    :move(move) => @move(move)
    :stations => :stations(@roster())
  }
}

// ## Saving and restoring
//
// The stations are saved and restored in order, since a region's estimates depend on it.

pub fn Stations.record_count(self) -> Size { @vacated.size + @series.size }

// The vacated names come first, so that their table has finished growing before the digests load.
pub fn Stations.record_at(self, at: Size) -> List<u8> {
  if at < @vacated.size {
    return bytes.encode(Record.vacated(@vacated.key_at(at), @vacated.value_at(at)))
  }

  position = at - @vacated.size
  series = @series.value_at(position)
  digest = series.digest.save()
  bytes.encode(Record.station(@series.key_at(position), series.next, digest))
}

// A rough measure of a digest's size, which stops growing once compression begins.
fn weight_of(total: Int, shape: Shape) -> Int { min(total, shape.k) }

// A vacated name counts as one reading, since a checkpoint has to write it too.
pub fn Stations.weight(self) -> Int {
  var weight: Int = @vacated.size
  for _, series in @series { weight += weight_of(series.digest.total, @shape) }
  weight
}

// The weight of all that has been dropped or moved in this value.
pub fn Stations.weight_removed(self) -> Int { @removed_weight }

// Puts a saved station after the others. Returns false if it couldn't have been saved with them.
pub fn Stations.restore(edit self, station: Station, take series: Series) -> Bool {
  claim if result {
    @series.keys() == (old self).series.keys() + [station]
      and identical(@series.get(station), old series)
      and every other: Station {
        other == station or identical(@series.get(other), (old self).series.get(other))
      }
  }

  if @series.has(station) or @vacated.has(station) or @series.size >= max_stations { return false }
  if series.digest.shape != @shape or series.digest.total == 0 { return false }
  @series[station] = series
  @name_bytes += station.size()
  true
}

// Their table may have doubled as they were loaded, which no move would have been allowed to do.
pub fn Stations.shrink_vacated(edit self) { @vacated.shrink_to_fit() }

// Gives a name with no readings its saved number. Returns false if it already has one, or if
// it's 1, which is never saved.
pub fn Stations.restore_vacated(edit self, station: Station, next: LineNumber) -> Bool {
  if @series.has(station) or @vacated.has(station) or next == 1 { return false }
  @vacated[station] = next
  true
}
