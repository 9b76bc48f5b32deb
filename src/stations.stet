// Every station's digest, and the answer to each request. Nothing here waits.
import ./digest { Digest, Shape }
import ./protocol { Estimate, Question, Reply, Request, Station, Target }

const max_stations = 10_000

pub type Stations { shape: Shape, digests: Map<Station, Digest> }

pub fn Stations.new(shape: Shape) -> Stations { Stations { shape, digests: Map() } }

// Adds all of the readings or none. A station exists from its first reading.
fn Stations.add(edit self, station: Station, readings: [Int]) -> Reply {
  if not readings.all(reading => @shape.fits(reading)) { return :refused(:out_of_range) }
  if @digests.size >= max_stations and not @digests.has(station) { return :refused(:full) }
  edit digest = @digests.get_or_insert(station, Digest.new(@shape))
  for reading in readings { digest.add(reading) }
  :added(digest.total)
}

// Merges the digests of the region's stations into a new one, so that they keep their own accuracy.
fn Stations.merge_region(self, region: Str) -> Digest {
  var merged = Digest.new(@shape)
  for station, digest in @digests {
    if station.region == region { merged.merge(digest) }
  }

  merged
}

fn estimate(digest: Digest, value: Int) -> Estimate {
  Estimate { value, error_bound: digest.error_bound(), total: digest.total }
}

fn answer_from(digest: Digest, question: Question) -> Reply {
  if digest.total == 0 { return :refused(:unknown) }
  match question {
    :rank(value) => :rank(estimate(digest, digest.rank(value)))
    :quantile(fraction) => :quantile(estimate(digest, digest.quantile(fraction)))
    :digest => :digest(digest.total, digest.nodes())
  }
}

pub fn Stations.query(self, target: Target, question: Question) -> Reply {
  match target {
    :station(station) => {
      digest = @digests.get(station) else return :refused(:unknown)
      answer_from(digest, question)
    }
    :region(region) => answer_from(@merge_region(region), question)
  }
}

pub fn Stations.answer(edit self, request: Request) -> Reply {
  match request {
    :add(station, readings) => @add(station, readings)
    :query(target, question) => @query(target, question)
  }
}
