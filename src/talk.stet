// The clients' connections. Each reads a line, passes the request to the owner, and sends the
// reply.
import error
import net
import server/listener
import ./memory { Replies }
import ./owner
import ./protocol { Refusal, Reply }

const max_line_size = 16 << 10
const max_wait_between_flushes = 10ms

const options: listener.Options = listener.Options {
  idle_timeout: 1h,  // A station may report only now and then.
  read_timeout: 60s,
  shutdown_timeout: 4s,
  files_per_connection: 0,
  memory_per_connection: 16 * max_line_size,  // A line of short readings grows as it's parsed.
}

// Serves connections until the server is told to stop. Returns whether it could listen.
pub fn serve_clients(address: net.Address) -> Bool {
  listener.serve(
    address.host,
    address.port,
    options,
    port => Console.line("listening on {address.line_with_port(port)}"),
    connection => handle_connection(edit connection),
    send_goodbye,
  )
}

pub fn handle_connection(edit connection: listener.Connection) {
  // The owner is only asked what a whole line says, and only once for each line.
  claim before owner.ask(request) {
    last listener.Connection.read_line returned line and protocol.parse_request(line) == request
  }

  claim before owner.ask(_) {
    owner.ask.calls.size + 1 == listener.Connection.read_line.calls.size
  }

  // A client is sent the owner's reply to its latest line, unless that line isn't a request.
  claim before listener.Connection.send(_, bytes) {
    if owner.ask.calls.size == listener.Connection.read_line.calls.size {
      last owner.ask returned reply and bytes == reply.line()
    } else {
      last listener.Connection.read_line returned line
        and protocol.parse_request(line) is none
        and bytes == "error bad-request\n"
    }
  }

  // No line goes unanswered while a later one is read.
  claim before listener.Connection.read_line(_, _) {
    listener.Connection.send.calls.size == listener.Connection.read_line.calls.size
  }

  var waited = 0s
  loop {
    connection.mark_idle()
    line = connection.read_line(max_line_size)

    // A bad line closes the connection, since the client may be speaking some other protocol.
    request =
      protocol.parse_request(line) else return connection.send(Reply.refused(:bad_request).line())

    asked_at = Clock.monotonic()

    // No reply would be true here, since the request may or may not have been applied. Returning
    // sends the earlier lines' replies.
    reply = owner.ask(request) catch e {
      match e {
        owner.MaybeSaved(_) => return
        error.Error(_) => fail listener.EndReason.aborted
      }
    }

    // Only these replies can be long.
    _hold: memory.Hold? = if reply is :digest(_, _) | :stations(_) { Replies.begin() } else { none }

    connection.send(reply.line())

    // `send` holds replies back while more lines are waiting. That saves a write for each quick
    // add, but mustn't go on through slow requests.
    waited += Clock.monotonic() - asked_at
    if waited >= max_wait_between_flushes {
      connection.flush()
      waited = 0s
    }
  }
}

// The listener calls this whenever a connection ends, unless handle_connection returned normally.
fn send_goodbye(socket: net.Conn, reason: listener.EndReason) {
  refusal: Refusal = match reason {
    :full => :full
    :too_long => :too_long
    :draining | :idle | :stopped(_) | :closed | :aborted => return
  }

  _ = Net.write(socket, Reply.refused(refusal).line())
}
