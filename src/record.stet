// The records that a data folder holds, and how they rebuild the stations.
//
// The first is always the shape. A checkpoint follows that with each vacated name, and each
// station. Then come the requests that have been accepted since.
import bytes { Bytes }
import ./digest { Digest, Shape }
import ./protocol { LineNumber, Request, Station }
import ./stations { Entry, Series, Stations }

pub type Record =
  | shape(Shape)
  | station(station: Station, next: LineNumber, digest: [u8])
  | accepted(Request)
  | vacated(station: Station, next: LineNumber)

pub Record is Bytes { is_saved = true }

pub fn encode_entry(entry: Entry) -> List<u8> {
  Entry { station, next, saved_digest } = entry
  match saved_digest {
    some(digest) => bytes.encode(Record.station(station, next, digest))
    none => bytes.encode(Record.vacated(station, next))
  }
}

pub type LoadError = damaged | other_shape(Shape) | too_large

// The stations as they're being rebuilt.
pub data Loader { stations: Stations, has_shape: Bool = false }

pub fn Loader.load(edit self, saved: [u8]) {
  record = bytes.try_decode<Record>(saved) else fail LoadError.damaged
  if (record is :shape(_)) == @has_shape { fail LoadError.damaged }
  match record {
    :shape(shape) => {
      if shape != @stations.shape { fail LoadError.other_shape(shape) }
      @has_shape = true
    }
    :station(station, next, saved_digest) => {
      digest = Digest.load(@stations.shape, saved_digest) else fail LoadError.damaged
      if not @stations.restore(station, Series { digest, next }) { fail LoadError.damaged }
    }
    :vacated(station, next) => if not @stations.restore_vacated(station, next) {
      fail LoadError.damaged
    }

    // It finds the stations as they were the first time, so it has to be accepted again.
    :accepted(request) => {
      reply = @stations.answer(request, has_memory: true)
      if reply is not :added(_) | :dropped(_) | :moved(_, _) { fail LoadError.damaged }
    }
  }
}
