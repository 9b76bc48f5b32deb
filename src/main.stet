// digests --listen HOST:PORT
//
// Summarizes weather stations' readings. README.md describes the protocol.
import cli
import net
import tasks
import server/listener
import server/mailbox
import ./owner { Requests }
import ./stations { Stations }
import ./talk

data Options is cli.Cli {
  listen: net.Address,  // where clients connect
}

fn serve_clients(address: net.Address) -> Bool {
  listener.serve(
    address.host,
    address.port,
    talk.options,
    port => Console.line("listening on {address.line_with_port(port)}"),
    connection => talk.handle_connection(edit connection),
    talk.send_goodbye,
  )
}

// The exit code is 2 for a bad option, and 1 for any other failure.
fn main() {
  Options { listen } = cli.read<Options>("digests")
  with Requests = mailbox.new() {
    // The owner outlasts the listener, so it answers the requests that a shutdown lets finish.
    has_listened = tasks.cancel_when(() => serve_clients(listen), () => owner.run(Stations.new()))
    if not has_listened { tasks.quit(1) }
  }
}
