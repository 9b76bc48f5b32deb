// digests --listen HOST:PORT [--bits N] [-k N]
//
// Summarizes weather stations' readings. README.md describes the protocol.
import cli
import net
import tasks
import server/listener
import server/mailbox
import ./digest { Factor, Shape }
import ./owner { Digests, Requests }
import ./stations { Stations }
import ./talk
import ./tree { Height }

// There's one way to the digests, so the claims along it cover every request.
claim never uses Digests except [owner.run]
claim never uses Requests except [owner.run, owner.ask]
claim never uses owner.ask except [talk.handle_connection]

// Keeps a q-digest of each weather station's readings.
data Options {
  listen: net.Address,  // where clients connect
  bits: Height = 16,    // readings are from 0 to 2^N - 1
  k: Factor = 1000,     // the compression factor: higher is larger and more accurate
}

Options is cli.Cli { bits as "--bits N", k as "-k N" }

fn serve_clients(address: net.Address) -> Bool {
  listener.serve(
    address.host,
    address.port,
    talk.options,
    port => Console.line("listening on {address.line_with_port(port)}"),
    connection => talk.handle_connection(edit connection),
    talk.send_goodbye,
  )
}

fn own_digests(shape: Shape) {
  with Digests = Stations.new(shape) { owner.run(owner.room_to_merge(shape)) }
}

// The exit code is 2 for a bad option, and 1 for any other failure.
fn main() {
  Options { listen, bits, k } = cli.read<Options>("digests")
  with Requests = mailbox.new() {
    // The owner outlasts the listener, so it answers the requests that a shutdown lets finish.
    has_listened =
      tasks.cancel_when(() => serve_clients(listen), () => own_digests(Shape { bits, k }))
    if not has_listened { tasks.quit(1) }
  }
}
