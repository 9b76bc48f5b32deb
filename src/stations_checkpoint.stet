// What a checkpoint keeps of the stations, what that weighs, and how it's put back. record.stet has
// its format.
//
// The stations are saved and restored in order, since a region's estimates depend on it.
part of stations

// ## Saving

// A station, or a vacated name, which has no digest.
pub data Entry { station: Station, next: LineNumber, saved_digest: List<u8>? }

pub fn Stations.entry_count(self) -> Size { @vacated.size + @series.size }

// The vacated names come first, so that their table has finished growing before the digests load.
pub fn Stations.entry_at(self, at: Size) -> Entry {
  if at < @vacated.size {
    return Entry { station: @vacated.key_at(at), next: @vacated.value_at(at), saved_digest: none }
  }

  position = at - @vacated.size
  series = @series.value_at(position)
  Entry { station: @series.key_at(position), next: series.next, saved_digest: series.digest.save() }
}

// ## Weighing
//
// A weight is a rough measure of the room that something takes in a checkpoint, counted in
// readings. folder.stet makes a new checkpoint once more has been removed than is left.

const vacated_weight = 1

// A digest stops growing once its compression begins.
fn weight_of(digest: Digest) -> Int { min(digest.total, digest.shape.k) }

// What a checkpoint would have to write now.
pub fn Stations.weight(self) -> Int {
  var weight: Int = vacated_weight * @vacated.size
  for _, series in @series { weight += weight_of(series.digest) }
  weight
}

pub fn Stations.removed_weight(self) -> Int { @removed_weight }

// ## Restoring

// Puts a saved station after the others. Returns false if it couldn't have been saved with them.
pub fn Stations.restore(edit self, station: Station, take series: Series) -> Bool {
  claim if result {
    @series.keys() == (old self).series.keys() + [station]
      and identical(@series.get(station), old series)
      and every other: Station {
        other == station or identical(@series.get(other), (old self).series.get(other))
      }
  }

  if @series.has(station) or @vacated.has(station) or @series.size >= max_stations { return false }
  if series.digest.shape != @shape or series.digest.total == 0 { return false }
  @series[station] = series
  @name_bytes += station.size()
  true
}

// Gives a vacated name its saved number. Returns false if it already has one, or if it's 1, which
// is never saved.
pub fn Stations.restore_vacated(edit self, station: Station, next: LineNumber) -> Bool {
  if @series.has(station) or @vacated.has(station) or next == 1 { return false }
  @vacated[station] = next
  true
}

// Loading may have just doubled the table of vacated names, even where the memory policy would have
// refused a move that did. So it's taken to be half empty.
pub fn Stations.finish_loading(edit self) {
  _ = shrink_if_halved(edit @vacated, peak: 2 * @vacated.size)
}
