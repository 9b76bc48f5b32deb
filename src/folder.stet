// The data folder: loading its log when the server starts, and keeping that short while it runs.
import bytes
import error
import io
import tasks
import server/config
import server/wal
import ./digest { Shape }
import ./journal
import ./memory
import ./owner { Digests }
import ./record { LoadError, Loader, Record }
import ./stations { Stations }

const log_name = "digests"

// A byte of the log may be a reading, which takes about 1 µs to add again.
const min_bytes_between_checkpoints = 1 << 20

// Removed stations that weigh less than this take at most about a megabyte.
const min_weight_to_reclaim = 4000

pub data Opened { log: wal.Writer, stations: Stations, is_new: Bool }

fn explain(problem: LoadError, folder: Path) -> error.Error {
  match problem {
    :damaged => config.exit_error(1, "{folder} is damaged: it has a record that can't be loaded")
    :other_shape(Shape { bits, k }) =>
      config.exit_error(2, "{folder} was made with --bits {bits} and -k {k}")
    :too_large => config.exit_error(1, "{folder} is too large for this server's memory limit")
  }
}

// An empty file that's made once the shape is saved. Without it, a log whose files had been emptied
// or removed would pass for a new one.
fn marker_in(folder: Path) -> Path { "{folder}/{log_name}.made" }

fn load_if_room(edit loader: Loader, saved: [u8], room_to_merge: Size) {
  if not memory.can_load_record(saved.size, room_to_merge) { fail LoadError.too_large }
  loader.load(saved)
}

// Locks the folder and loads it. Its failure has the exit code.
pub fn open(folder: Path, shape: Shape, room_to_merge: Size) -> Opened {
  var loader = Loader { stations: Stations.new(shape) }, problem: LoadError? = none
  var log = wal.open(folder, log_name, saved => {
    load_if_room(edit loader, saved, room_to_merge) catch e { problem = e }
    problem is none
  }) catch e {
    if problem is some(known) { fail explain(known, folder) }
    fail config.exit_error(1, "can't use {folder}: {e}")
  }

  loader.stations.finish_loading()
  if not memory.can_serve_loaded_data(room_to_merge) { fail explain(:too_large, folder) }
  if not loader.has_shape and io.exists(marker_in(folder)) {
    fail config.exit_error(1, "{folder} is damaged: its log is empty or missing")
  }

  // A server that was killed may have left its last records unsynced.
  for ending in ["0", "1"] { io.sync("{folder}/{log_name}.{ending}") }

  log.set_checkpoint_size(min_bytes_between_checkpoints)
  Opened { log, stations: take loader.stations, is_new: not loader.has_shape }
}

// Gets an open log ready for requests. `run_writer` has to be running.
pub fn prepare(folder: Path, shape: Shape, is_new: Bool) {
  if is_new {
    written = wal.write(bytes.encode(Record.shape(shape))) catch e {
      fail config.exit_error(1, "can't write in {folder}: {e}")
    }

    if not wal.wait_synced(written) { fail config.exit_error(1, "can't save in {folder}") }
  }

  if not io.exists(marker_in(folder)) { io.save(marker_in(folder), []) }

  // A server that's often killed would otherwise never finish one. If it fails, the log still has
  // everything.
  if wal.is_checkpoint_due() { _ = wal.checkpoint_now() }
}

// Nothing here may wait, or a request could change the stations partway through.
fn dump(shape: Shape, checkpoint: wal.Checkpoint) -> Bool {
  checkpoint.put(bytes.encode(Record.shape(shape)))
  for at in 0..Digests.entry_count() { checkpoint.put(record.encode_entry(Digests.entry_at(at))) }
  true
}

fn is_worth_reclaiming(weight: Int) -> Bool {
  weight >= min_weight_to_reclaim and weight > Digests.weight()
}

// The log makes a checkpoint once it has grown, but can't tell that the stations have shrunk. So
// this asks for one whenever more has been dropped or moved than is left. That also limits the time
// to replay moves, whose records are short however much they merge.
fn reclaim_space() {
  var reclaimed = 0
  while journal.removals.wait_until(
    () => is_worth_reclaiming(Digests.removed_weight() - reclaimed)
  ) {
    removed = Digests.removed_weight()
    if wal.checkpoint_now() { reclaimed = removed } else if tasks.sleep(10s) is not :woke { return }
  }
}

// Syncs the log and makes its checkpoints until this task is canceled, and then closes it.
pub fn run_writer(shape: Shape) {
  tasks.cancel_when(
    () => wal.run_writer(
      checkpoint => dump(shape, checkpoint),
      saved => bytes.try_decode<Record>(saved) is not none,
    ),
    reclaim_space,
  )
}
