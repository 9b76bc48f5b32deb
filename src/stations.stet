// What the server knows about every station, and the answer to each request. Nothing here waits.
import ./protocol { Reply, Request, Station }

pub type Stations { totals: Map<Station, Int> }

pub fn Stations.new() -> Stations { Stations { totals: Map() } }

pub fn Stations.answer(edit self, request: Request) -> Reply {
  match request {
    :add(station, readings) => {
      edit total = @totals.get_or_insert(station, 0)
      total += readings.size
      :added(total)
    }
  }
}
