// Where the owner records each add, drop and move, so that they outlast the process.
import bytes
import tasks
import server/wal
import ./protocol { Request }
import ./record { Record }

pub port Journal {
  // Records a request that's about to be applied. If it's refused, nothing was recorded.
  write(request: Request) keeps -> written | refused

  // False if there's surely nothing to wait for.
  may_be_unsaved() readonly -> Bool

  // Waits until all that's been written would survive a power cut.
  wait_until_saved() within forever -> saved | unknown
}

// For a server with no data folder.
pub data InMemory {}

pub InMemory is Journal {
  fn write(self, _request: Request) -> Journal.write { :written }
  fn may_be_unsaved(self) -> Bool { false }
  fn wait_until_saved(self) -> Journal.wait_until_saved { :saved }
}

pub data OnDisk {}

// Woken whenever a drop or a move is written.
pub const removals = tasks.Notify.new()

pub OnDisk is Journal {
  fn write(self, request: Request) -> Journal.write {
    _ = wal.write(bytes.encode(Record.accepted(request))) catch _ { return :refused }
    if request is :drop(_) | :move(_) { removals.wake_all() }
    :written
  }

  // What was loaded has been synced. The log doesn't count that until it has room to copy it, but a
  // server that starts on a full disk has to answer.
  fn may_be_unsaved(self) -> Bool { wal.last_seq() > 0 }

  fn wait_until_saved(self) -> Journal.wait_until_saved {
    if wal.wait_synced(wal.last_seq()) { :saved } else { :unknown }
  }
}
