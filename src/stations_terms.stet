// Terms for the claims in stations.stet, which say what makes each reply true. None of this runs,
// and it's kept apart from the code that it judges, so that one slip can't change both.
part of stations

import ./digest { Fraction, place }
import ./listing
import ./tree { Node }

// ## What the stations hold

spec fn Stations.readings_at(self, station: Station) -> [Int] {
  if @series.get(station) is some(series) { series.digest.readings } else { [] }
}

spec fn Stations.next_at(self, station: Station) -> Int {
  if @series.get(station) is some(series) { series.next } else { @vacated.get(station) else 1 }
}

// How many readings the target has absorbed.
spec fn Stations.total_of(self, target: Target) -> Int {
  match target {
    :station(station) => @readings_at(station).size
    :region(region) => @series.entry_list()
      .sum(entry => if entry.key.region == region { entry.value.digest.total } else { 0 })
  }
}

spec fn Stations.grand_total(self) -> Int {
  @series.entry_list().sum(entry => entry.value.digest.total)
}

// How many of the target's readings are at or below `value`.
spec fn Stations.rank_in(self, target: Target, value: Int) -> Int {
  match target {
    :station(station) => true_rank(@readings_at(station), value)
    :region(region) => @series.entry_list().sum(entry => if entry.key.region == region {
      true_rank(entry.value.digest.readings, value)
    } else {
      0
    })
  }
}

// ## Changes

// Whether this is a numbered add that doesn't have the number that its station expects.
spec fn Stations.is_out_of_turn(self, request: Request) -> Bool {
  request is :add(station, some(number), _) and number != @next_at(station)
}

spec fn Stations.is_true_turn_reply(self, station: Station, number: Int, reply: Reply) -> Bool {
  if number < @next_at(station) {
    reply is :seen(next, total)
      and next == @next_at(station)
      and total == @readings_at(station).size
  } else {
    reply is :gap(next) and next == @next_at(station)
  }
}

// Why an add has to be refused, or none if it has to be accepted.
spec fn Stations.reason_to_refuse(self, station: Station, readings: [Int]) -> Refusal? {
  if readings.any(reading => reading < 0 or reading >= 1 << @shape.bits) { return :out_of_range }
  if @series.has(station) or @series.size < max_stations { none } else { :full }
}

// The station has gained exactly these readings and no other has changed, or else nothing has.
spec fn Stations.is_true_add(
  self,
  before: Stations,
  station: Station,
  number: LineNumber?,
  readings: [Int],
  reply: Reply,
) -> Bool {
  if before.reason_to_refuse(station, readings) is some(reason) {
    return reply == :refused(reason) and identical(self, before)
  }

  reply is :added(total)
    and total == @readings_at(station).size
    and @readings_at(station) == before.readings_at(station) + readings
    and @next_at(station) == before.next_at(station) + (if number is none { 0 } else { 1 })
    and @shape == before.shape
    and every other: Station {
      other == station
        or (@readings_at(other) == before.readings_at(other)
          and @next_at(other) == before.next_at(other))
    }
}

// Whatever a name has been through, a drop leaves it as if it had never been used, and leaves every
// other name alone. It's only refused if the name was already like that.
spec fn Stations.is_true_drop(self, before: Stations, station: Station, reply: Reply) -> Bool {
  had = before.readings_at(station).size
  not @series.has(station)
    and @next_at(station) == 1
    and (every other: Station {
      other == station
        or (identical(@series.get(other), before.series.get(other))
          and @next_at(other) == before.next_at(other))
    })
    and if had == 0 and before.next_at(station) == 1 {
      reply is :refused(:unknown) and identical(self, before)
    } else {
      reply is :dropped(total)
        and total == had
        and @series.size == before.series.size - (if had > 0 { 1 } else { 0 })
        and @shape == before.shape
        and @total_of(:region(station.region)) == before.total_of(:region(station.region)) - had
    }
}

// TO has gained exactly FROM's readings, and no other station and no name's next number has
// changed. Or else FROM was unknown, and nothing has changed.
spec fn Stations.is_true_move(self, before: Stations, move: Move, reply: Reply) -> Bool {
  (from, to) = (move.from, move.to)
  if before.readings_at(from).size == 0 {
    return reply is :refused(:unknown) and identical(self, before)
  }

  reply is :moved(count, total)
    and count == before.readings_at(from).size
    and total == @readings_at(to).size
    and @readings_at(to) == before.readings_at(to) + before.readings_at(from)
    and (before.series.has(to)
      or identical(@series.get(to)?.digest, before.series.get(from)?.digest))
    and not @series.has(from)
    and @series.size == before.series.size - (if before.series.has(to) { 1 } else { 0 })
    and @shape == before.shape
    and (every station: Station { @next_at(station) == before.next_at(station) })
    and (every region: Text {
      @total_of(:region(region))
        == before.total_of(:region(region))
          + (if region == to.region { count } else { 0 })
          - (if region == from.region { count } else { 0 })
    })
    and every other: Station {
      other == from or other == to or identical(@series.get(other), before.series.get(other))
    }
}

// ## Queries and lists

// An estimate has the exact total, and its bound isn't a loose one: it's at most bits * n / 2k,
// rounded up.
spec fn Stations.has_true_terms(self, target: Target, answer: Estimate) -> Bool {
  answer.total == @total_of(target)
    and answer.error_bound == (@shape.bits * (answer.total / @shape.k)).ceil_div(2)
    and 2 * answer.error_bound * @shape.k <= @shape.bits * answer.total + @shape.k
}

// A rank is within its bound, and is exact if none of the readings or all of them count.
spec fn Stations.is_true_rank(self, target: Target, value: Int, rank: Estimate) -> Bool {
  truth = @rank_in(target, value)
  (rank.value - truth).abs() <= rank.error_bound
    and 0 <= rank.value <= rank.total
    and if truth == 0 or truth == rank.total { rank.value == truth }
}

// A quantile is within its bound and within what was measured, and 0 and 1 are the extremes.
spec fn Stations.is_true_quantile(
  self,
  target: Target,
  fraction: Fraction,
  quantile: Estimate,
) -> Bool {
  wanted = place(quantile.total, fraction)
  below = @rank_in(target, quantile.value - 1)
  at_or_below = @rank_in(target, quantile.value)
  at_or_below >= wanted - quantile.error_bound
    and below < max(wanted, 1) + quantile.error_bound
    and at_or_below > 0
    and below < quantile.total
    and (fraction != 0 or below == 0)
    and (fraction != 1 or at_or_below == quantile.total)
}

// The counts add up to the total, and no range is said to hold more readings than it does. Ranges
// only overlap by nesting, so each reading can then be paired with a count whose range it's in.
spec fn Stations.is_true_listing(self, target: Target, nodes: [Node]) -> Bool {
  nodes.sum(node => node.count) == @total_of(target)
    and listing.is_well_formed(nodes, @shape.bits)
    and every low: Int, high: Int {
      if 0 <= low <= high {
        listing.listed_within(nodes, low, high)
          <= @rank_in(target, high) - @rank_in(target, low - 1)
      }
    }
}

// Every query about known readings is answered, and truly.
spec fn Stations.is_true_answer(self, target: Target, question: Question, reply: Reply) -> Bool {
  if @total_of(target) == 0 { return reply is :refused(:unknown) }
  match question {
    :rank(value) =>
      reply is :rank(rank) and @has_true_terms(target, rank) and @is_true_rank(target, value, rank)
    :quantile(fraction) => reply is :quantile(quantile)
      and @has_true_terms(target, quantile)
      and @is_true_quantile(target, fraction, quantile)
    :digest => reply is :digest(total, nodes)
      and total == @total_of(target)
      and @is_true_listing(target, nodes)
      and listing.has_only_survivors(nodes, @shape.bits, total / @shape.k)
      and listing.is_detailed(nodes, total / @shape.k)
      and nodes.size <= 4 * @shape.k
  }
}

// Each station that has readings is listed with its total, and no other is. The order is strict,
// so none is listed twice.
spec fn Stations.is_true_roster(self, tallies: [Tally]) -> Bool {
  (every tally in tallies {
    tally.total == @readings_at(tally.station).size and tally.total > 0
  })
    and (every station: Station {
      @readings_at(station).size == 0 or any tally in tallies { tally.station == station }
    })
    and every i in 1..tallies.size { comes_before(tallies[i - 1].station, tallies[i].station) }
}

spec fn comes_before(a: Station, b: Station) -> Bool {
  a.region < b.region or (a.region == b.region and a.name < b.name)
}
