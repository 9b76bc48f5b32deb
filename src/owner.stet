// The one task that owns the stations. It answers requests one at a time, in order of arrival,
// which is what puts racing inserts and queries in a single order.
import server/config
import server/mailbox
import ./digest { Shape }
import ./protocol { Reply, Request }
import ./stations { Stations }

pub shared port Requests = mailbox.Mailbox<Request, Reply>

// The owner's state. Only its own task is given this port, which is here so that a test can look at
// the digests while `run` serves them.
pub port Digests = Stations { answer }

// The memory that adds have to leave free, since a region's query builds a digest of its own. Call
// this before any are added.
pub fn room_to_merge(shape: Shape) -> Int {
  var bytes = shape.max_merge_bytes()

  // A merge is no larger than its stations together, so half of the memory is always enough.
  while bytes > 0 and not config.has_memory_for_growth(2 * bytes) { bytes = bytes * 15 / 16 }
  bytes
}

// Answers requests until this task is canceled. Adds leave `spare_bytes` of memory free.
pub fn run(spare_bytes: Int) {
  mailbox.serve(Requests, request => {
    // Each request is applied once, as it is, and its reply is passed on as it is.
    claim Digests.answer.calls.size == 1
    claim any Digests.answer(asked, _) returned reply { asked == request and reply == result }

    Digests.answer(request, config.has_memory_for_growth(spare_bytes))
  })
}

// Fails if the caller is canceled or the owner has ended. The request may still have been applied.
pub fn ask(take request: Request) -> Reply {
  // A retry could count its readings twice.
  claim mailbox.call.calls.size <= 1
  claim if succeeds {
    any mailbox.call<Request, Reply>(_, asked, _) returned reply {
      asked == old request and reply == result
    }
  }

  mailbox.call(Requests, request)
}
