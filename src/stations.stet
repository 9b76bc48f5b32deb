// Every station's digest, and the answer to each request. Nothing here waits.
import ./digest { Digest, Shape }
import ./protocol { Estimate, Reply, Request, Station }

pub type Stations { shape: Shape, digests: Map<Station, Digest> }

pub fn Stations.new(shape: Shape) -> Stations { Stations { shape, digests: Map() } }

// Adds all of the readings or none. A station exists from its first reading.
fn Stations.add(edit self, station: Station, readings: [Int]) -> Reply {
  if not readings.all(reading => @shape.fits(reading)) { return :refused(:out_of_range) }
  edit digest = @digests.get_or_insert(station, Digest.new(@shape))
  for reading in readings { digest.add(reading) }
  :added(digest.total)
}

fn estimate(digest: Digest, value: Int) -> Estimate {
  Estimate { value, error_bound: digest.error_bound(), total: digest.total }
}

pub fn Stations.answer(edit self, request: Request) -> Reply {
  match request {
    :add(station, readings) => @add(station, readings)
    :rank(station, value) => {
      digest = @digests.get(station) else return :refused(:unknown)
      :rank(estimate(digest, digest.rank(value)))
    }
    :quantile(station, fraction) => {
      digest = @digests.get(station) else return :refused(:unknown)
      :quantile(estimate(digest, digest.quantile(fraction)))
    }
    :digest(station) => {
      digest = @digests.get(station) else return :refused(:unknown)
      :digest(digest.total, digest.nodes())
    }
  }
}
