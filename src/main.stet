// digests --listen HOST:PORT [--bits N] [-k N] [--data DIR]
//
// Summarizes weather stations' readings. README.md describes the protocol.
import cli
import net
import tasks
import server/mailbox
import server/wal
import ./digest { Factor, Shape }
import ./folder
import ./journal { Journal }
import ./memory
import ./owner { Digests, Requests }
import ./stations { Stations }
import ./talk
import ./tree { Height }

// Once they're loaded, there's one way to change the digests, so the claims along it cover every
// request.
claim never uses Digests.answer except [owner.run, folder.open]
claim never uses Digests except [owner.run, folder.open, folder.run_writer]
claim never uses Journal.write except [owner.run]
claim never uses Requests except [owner.run, owner.ask]
claim never uses owner.ask except [talk.handle_connection]

// Keeps a q-digest of each weather station's readings.
data Options {
  listen: net.Address,  // where clients connect
  bits: Height = 16,    // readings are from 0 to 2^N - 1
  k: Factor = 1000,     // the compression factor: higher is larger and more accurate
  data: cli.File?,      // the folder to keep everything in
}

Options is cli.Cli { bits as "--bits N", k as "-k N", data as "--data DIR" }

// Returns whether it could listen.
fn serve(address: net.Address, room_to_merge: Size) -> Bool {
  with Requests = mailbox.new() {
    // The owner outlasts the listener, so it answers the requests that a shutdown lets finish.
    tasks.cancel_when(() => talk.serve_clients(address), () => owner.run(room_to_merge))
  }
}

fn serve_saved(address: net.Address, room_to_merge: Size, shape: Shape, path: Path) -> Bool {
  folder.Opened { log, stations, is_new } = folder.open(path, shape, room_to_merge)
  with wal.Wal = take log, Digests = take stations {
    with Journal = journal.OnDisk {} {
      tasks.cancel_when(
        () => {
          folder.prepare(path, shape, is_new)
          serve(address, room_to_merge)
        },
        () => folder.run_writer(shape),
      )
    }
  }
}

// The exit code is 2 for a bad option or one that the folder wasn't made with, and 1 for any other
// failure.
fn main() {
  Options { listen, bits, k, data } = cli.read<Options>("digests")
  shape = Shape { bits, k }
  room_to_merge = memory.find_room_to_merge(shape)
  has_listened = if data is some(given) {
    serve_saved(listen, room_to_merge, shape, given.path())
  } else {
    with Digests = Stations.new(shape), Journal = journal.InMemory {} {
      serve(listen, room_to_merge)
    }
  }

  if not has_listened { tasks.quit(1) }
}
