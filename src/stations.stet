// Every station's digest, and the answer to each request. Nothing here waits.
import ./digest { Digest, Shape, place, true_rank }
import ./protocol { Estimate, Question, Reply, Request, Station, Target }

const max_stations = 10_000

pub type Stations { shape: Shape, digests: Map<Station, Digest> }
  claim every _, digest in @digests { digest.shape == @shape }

spec fn Stations.readings_at(self, station: Station) -> [Int] {
  if @digests.get(station) is some(digest) { digest.readings } else { [] }
}

// How many readings the target has absorbed.
spec fn Stations.total_of(self, target: Target) -> Int {
  match target {
    :station(station) => @readings_at(station).size
    :region(region) => @digests.entry_list()
      .sum(entry => if entry.key.region == region { entry.value.total } else { 0 })
  }
}

// How many of the target's readings are at or below `value`.
spec fn Stations.rank_in(self, target: Target, value: Int) -> Int {
  match target {
    :station(station) => true_rank(@readings_at(station), value)
    :region(region) => @digests.entry_list().sum(entry => if entry.key.region == region {
      true_rank(entry.value.readings, value)
    } else {
      0
    })
  }
}

pub fn Stations.new(shape: Shape) -> Stations { Stations { shape, digests: Map() } }

// Adds all of the readings or none. A station exists from its first reading.
fn Stations.add(edit self, station: Station, readings: [Int]) -> Reply {
  claim (result is :added(_))
    == (readings.all(reading => @shape.fits(reading))
      and ((old @digests).has(station) or (old @digests).size < max_stations))
  claim if result is :added(total) {
    @readings_at(station) == (old self).readings_at(station) + readings
      and total == @readings_at(station).size
  } else {
    identical(self, old self)
  }

  claim every other: Station {
    other == station or @readings_at(other) == (old self).readings_at(other)
  }

  if not readings.all(reading => @shape.fits(reading)) { return :refused(:out_of_range) }
  if @digests.size >= max_stations and not @digests.has(station) { return :refused(:full) }
  edit digest = @digests.get_or_insert(station, Digest.new(@shape))
  for reading in readings { digest.add(reading) }
  :added(digest.total)
}

// Merges the digests of the region's stations into a new one, so that they keep their own accuracy.
fn Stations.merge_region(self, region: Text) -> Digest {
  claim result.total == @total_of(:region(region))
  claim every value: Int {
    true_rank(result.readings, value) == @rank_in(:region(region), value)
  }

  var merged = Digest.new(@shape)
  for station, digest in @digests {
    if station.region == region { merged.merge(digest) }
  }

  merged
}

fn estimate(digest: Digest, value: Int) -> Estimate {
  Estimate { value, error_bound: digest.error_bound(), total: digest.total }
}

fn answer_from(digest: Digest, question: Question) -> Reply {
  if digest.total == 0 { return :refused(:unknown) }
  match question {
    :rank(value) => :rank(estimate(digest, digest.rank(value)))
    :quantile(fraction) => :quantile(estimate(digest, digest.quantile(fraction)))
    :digest => :digest(digest.total, digest.nodes())
  }
}

pub fn Stations.query(self, target: Target, question: Question) -> Reply {
  // The stated bound isn't a loose one: it's at most bits * n / 2k, rounded up.
  claim if result is :rank(answer) | :quantile(answer) {
    2 * answer.error_bound * @shape.k <= @shape.bits * answer.total + @shape.k
  }

  // Every query about known readings is answered, with their exact total and within that bound.
  claim if @total_of(target) == 0 {
    result is :refused(:unknown)
  } else {
    match question {
      :rank(value) => result is :rank(rank)
        and rank.total == @total_of(target)
        and (rank.value - @rank_in(target, value)).abs() <= rank.error_bound
      :quantile(fraction) => result is :quantile(quantile)
        and quantile.total == @total_of(target)
        and @rank_in(target, quantile.value)
          >= place(quantile.total, fraction) - quantile.error_bound
        and @rank_in(target, quantile.value - 1)
          < max(place(quantile.total, fraction), 1) + quantile.error_bound
        and @rank_in(target, quantile.value) > 0
        and @rank_in(target, quantile.value - 1) < quantile.total
      :digest => result is :digest(total, nodes)
        and total == @total_of(target)
        and nodes.sum(node => node.count) == total
    }
  }

  match target {
    :station(station) => {
      digest = @digests.get(station) else return :refused(:unknown)
      answer_from(digest, question)
    }
    :region(region) => answer_from(@merge_region(region), question)
  }
}

pub fn Stations.answer(edit self, request: Request) -> Reply {
  match request {
    :add(station, readings) => @add(station, readings)
    :query(target, question) => @query(target, question)
  }
}
