// Every station's digest, and the answer to each request. Nothing here waits.
import ./digest { Digest, Fraction, Shape, place, true_rank }
import ./listing
import ./protocol { Estimate, Question, Refusal, Reply, Request, Station, Tally, Target }
import ./tree { Node }

const max_stations = 10_000

// What it takes to list a station, as measured, besides two copies of its name.
const tally_bytes = 128

pub type Stations { shape: Shape, digests: Map<Station, Digest>, name_bytes: Int = 0 }
  claim every _, digest in @digests { digest.shape == @shape and digest.total > 0 }
  claim @name_bytes == @digests.entry_list().sum(entry => entry.key.size())

// ## Terms for the claims

spec fn Stations.readings_at(self, station: Station) -> [Int] {
  if @digests.get(station) is some(digest) { digest.readings } else { [] }
}

// How many readings the target has absorbed.
spec fn Stations.total_of(self, target: Target) -> Int {
  match target {
    :station(station) => @readings_at(station).size
    :region(region) => @digests.entry_list()
      .sum(entry => if entry.key.region == region { entry.value.total } else { 0 })
  }
}

// How many of the target's readings are at or below `value`.
spec fn Stations.rank_in(self, target: Target, value: Int) -> Int {
  match target {
    :station(station) => true_rank(@readings_at(station), value)
    :region(region) => @digests.entry_list().sum(entry => if entry.key.region == region {
      true_rank(entry.value.readings, value)
    } else {
      0
    })
  }
}

// Why an add has to be refused, or none if it has to be accepted.
spec fn Stations.reason_to_refuse(self, station: Station, readings: [Int]) -> Refusal? {
  if readings.any(reading => reading < 0 or reading >= 1 << @shape.bits) { return :out_of_range }
  if @digests.has(station) or @digests.size < max_stations { none } else { :full }
}

// The station has gained exactly these readings and no other has changed, or else nothing has.
spec fn Stations.is_true_add(
  self,
  before: Stations,
  station: Station,
  readings: [Int],
  reply: Reply,
) -> Bool {
  if before.reason_to_refuse(station, readings) is some(reason) {
    return reply == :refused(reason) and identical(self, before)
  }

  reply is :added(total)
    and total == @readings_at(station).size
    and @readings_at(station) == before.readings_at(station) + readings
    and @shape == before.shape
    and every other: Station {
      other == station or @readings_at(other) == before.readings_at(other)
    }
}

// The station is gone and the others are as they were, or else it was unknown and nothing has
// changed.
spec fn Stations.is_true_drop(self, before: Stations, station: Station, reply: Reply) -> Bool {
  had = before.readings_at(station).size
  if had == 0 {
    return reply is :refused(:unknown) and identical(self, before)
  }

  reply is :dropped(total)
    and total == had
    and not @digests.has(station)
    and @digests.size == before.digests.size - 1
    and @shape == before.shape
    and @total_of(:region(station.region)) == before.total_of(:region(station.region)) - had
    and every other: Station {
      other == station or identical(@digests.get(other), before.digests.get(other))
    }
}

// An estimate has the exact total, and its bound isn't a loose one: it's at most bits * n / 2k,
// rounded up.
spec fn Stations.has_true_terms(self, target: Target, answer: Estimate) -> Bool {
  answer.total == @total_of(target)
    and answer.error_bound == (@shape.bits * (answer.total / @shape.k)).ceil_div(2)
    and 2 * answer.error_bound * @shape.k <= @shape.bits * answer.total + @shape.k
}

// A rank is within its bound, and is exact if none of the readings or all of them count.
spec fn Stations.is_true_rank(self, target: Target, value: Int, rank: Estimate) -> Bool {
  truth = @rank_in(target, value)
  (rank.value - truth).abs() <= rank.error_bound
    and 0 <= rank.value <= rank.total
    and if truth == 0 or truth == rank.total { rank.value == truth }
}

// A quantile is within its bound and within what was measured, and 0 and 1 are the extremes.
spec fn Stations.is_true_quantile(
  self,
  target: Target,
  fraction: Fraction,
  quantile: Estimate,
) -> Bool {
  wanted = place(quantile.total, fraction)
  below = @rank_in(target, quantile.value - 1)
  at_or_below = @rank_in(target, quantile.value)
  at_or_below >= wanted - quantile.error_bound
    and below < max(wanted, 1) + quantile.error_bound
    and at_or_below > 0
    and below < quantile.total
    and (fraction != 0 or below == 0)
    and (fraction != 1 or at_or_below == quantile.total)
}

// The counts add up to the total, and no range is said to hold more readings than it does. Ranges
// only overlap by nesting, so each reading can then be paired with a count whose range it's in.
spec fn Stations.is_true_listing(self, target: Target, nodes: [Node]) -> Bool {
  nodes.sum(node => node.count) == @total_of(target)
    and listing.is_well_formed(nodes, @shape.bits)
    and every low: Int, high: Int {
      if 0 <= low <= high {
        listing.listed_within(nodes, low, high)
          <= @rank_in(target, high) - @rank_in(target, low - 1)
      }
    }
}

// Every query about known readings is answered, and truly.
spec fn Stations.is_true_answer(self, target: Target, question: Question, reply: Reply) -> Bool {
  if @total_of(target) == 0 { return reply is :refused(:unknown) }
  match question {
    :rank(value) =>
      reply is :rank(rank) and @has_true_terms(target, rank) and @is_true_rank(target, value, rank)
    :quantile(fraction) => reply is :quantile(quantile)
      and @has_true_terms(target, quantile)
      and @is_true_quantile(target, fraction, quantile)
    :digest => reply is :digest(total, nodes)
      and total == @total_of(target)
      and @is_true_listing(target, nodes)
      and listing.has_only_survivors(nodes, @shape.bits, total / @shape.k)
      and listing.is_detailed(nodes, total / @shape.k)
      and nodes.size <= 4 * @shape.k
  }
}

// Each station that has readings is listed with its total, and no other is. The order is strict,
// so none is listed twice.
spec fn Stations.is_true_roster(self, tallies: [Tally]) -> Bool {
  (every tally in tallies {
    tally.total == @readings_at(tally.station).size and tally.total > 0
  })
    and (every station: Station {
      @readings_at(station).size == 0 or any tally in tallies { tally.station == station }
    })
    and every i in 1..tallies.size { comes_before(tallies[i - 1].station, tallies[i].station) }
}

spec fn comes_before(a: Station, b: Station) -> Bool {
  a.region < b.region or (a.region == b.region and a.name < b.name)
}

// ## Answering requests

pub fn Stations.new(shape: Shape) -> Stations {
  claim result.shape == shape, result.digests.is_empty()

  Stations { shape, digests: Map() }
}

// Adds all of the readings or none. A station exists from its first reading.
fn Stations.add(edit self, station: Station, readings: [Int]) -> Reply {
  require readings.size > 0
  claim @is_true_add(old self, station, readings, result)

  if not readings.all(reading => @shape.fits(reading)) { return :refused(:out_of_range) }
  if not @digests.has(station) {
    if @digests.size >= max_stations { return :refused(:full) }
    @name_bytes += station.size()
  }

  edit digest = @digests.get_or_insert(station, Digest.new(@shape))
  for at, reading in readings {
    // The proof finds this by itself, but only after a long search.
    invariant digest.readings == (old self).readings_at(station) + readings[..at]

    digest.add(reading)
  }

  :added(digest.total)
}

fn Stations.drop(edit self, station: Station) -> Reply {
  claim @is_true_drop(old self, station, result)

  total = @digests.get(station)?.total else return :refused(:unknown)

  prove @digests.entry_list().count(entry => entry.key == station) == 1

  // The others keep their order, since a region's estimates depend on the order of its merges.
  @digests.retain((other, _) => other != station)
  @name_bytes -= station.size()
  :dropped(total)
}

// Merges the digests of the region's stations into a new one, so that they keep their own accuracy.
fn Stations.merge_region(self, region: Text) -> Digest {
  claim result.total == @total_of(:region(region))
  claim every value: Int {
    true_rank(result.readings, value) == @rank_in(:region(region), value)
  }

  var merged = Digest.new(@shape)
  for station, digest in @digests {
    if station.region == region { merged.merge(digest) }
  }

  merged
}

fn estimate(digest: Digest, value: Int) -> Estimate {
  Estimate { value, error_bound: digest.error_bound(), total: digest.total }
}

fn answer_from(digest: Digest, question: Question) -> Reply {
  if digest.total == 0 { return :refused(:unknown) }
  match question {
    :rank(value) => :rank(estimate(digest, digest.rank(value)))
    :quantile(fraction) => :quantile(estimate(digest, digest.quantile(fraction)))
    :digest => :digest(digest.total, digest.nodes())
  }
}

pub fn Stations.query(self, target: Target, question: Question) -> Reply {
  claim @is_true_answer(target, question, result)

  match target {
    :station(station) => {
      digest = @digests.get(station) else return :refused(:unknown)
      answer_from(digest, question)
    }
    :region(region) => answer_from(@merge_region(region), question)
  }
}

fn Stations.roster(self) -> List<Tally> {
  claim @is_true_roster(result)

  var tallies = @digests.map((station, digest) => Tally { station, total: digest.total })
  tallies.sort()
  tallies
}

// The most memory that listing the stations can take, including the reply's text.
pub fn Stations.max_roster_bytes(self) -> Int { tally_bytes * @digests.size + 2 * @name_bytes }

// A request that there's no memory for is refused, since running out would lose every digest.
pub fn Stations.answer(edit self, request: Request, has_memory: Bool) -> Reply {
  claim if has_memory {
    match request {
      :add(station, readings) => @is_true_add(old self, station, readings, result)
      :query(target, question) => (old self).is_true_answer(target, question, result)
      :drop(station) => @is_true_drop(old self, station, result)
      :stations => result is :stations(tallies) and (old self).is_true_roster(tallies)
    }
  } else {
    result is :refused(:full)
  }

  // Without memory, nothing large is built.
  claim if not has_memory {
    Digest.merge never called and Digest.nodes never called and Stations.roster never called
  }

  // Nothing changes unless the client is told that its readings were added or dropped.
  claim result is :added(_) | :dropped(_) or identical(self, old self)

  if not has_memory { return :refused(:full) }
  match request {
    :add(station, readings) => @add(station, readings)
    :query(target, question) => @query(target, question)
    :drop(station) => @drop(station)
    :stations => :stations(@roster())
  }
}
