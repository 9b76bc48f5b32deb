// The one task that owns the stations. It answers requests one at a time, in order of arrival,
// which is what puts racing inserts and queries in a single order.
import server/mailbox
import ./journal { Journal }
import ./memory
import ./protocol { Reply, Request }
import ./stations { Stations }

pub shared port Requests = mailbox.Mailbox<Request, Reply>

// The owner's state. Only its own task changes it, but a checkpoint reads it too.
pub shared port Digests = Stations {
  answer,
  would_change,
  census,
  entry_count,
  entry_at,
  weight,
  removed_weight,
}

// A change may or may not have been saved, so no reply to it would be true.
pub type MaybeSaved {}

// Answers requests until this task is canceled.
pub fn run(room_to_merge: Size) {
  // Every request is judged by the room to merge that the server started with.
  claim before memory.Policy.has_room_for(policy, _, _, _) { policy.room_to_merge == room_to_merge }

  var policy = memory.Policy.new(room_to_merge)
  mailbox.serve(Requests, request => {
    // Each request is applied once, as it is, and its reply is passed on as it is. But if the
    // journal refuses it, it isn't applied at all.
    claim if Journal.write returned :refused {
      Digests.answer never called and result is :refused(:storage)
    } else {
      Digests.answer.calls.size == 1
        and any Digests.answer(asked, _) returned reply { asked == request and reply == result }
    }

    // The journal gets each change once, before it's made, and gets nothing else.
    claim before Digests.answer(_, has_memory) {
      last Digests.would_change(asked, had_memory) returned is_change
        and asked == request
        and had_memory == has_memory
        and Journal.write.calls.size == (if is_change { 1 } else { 0 })
    }

    claim before Journal.write(written) {
      written == request and last Digests.would_change returned true
    }

    // So nothing but `has_room_for` can have it refused for memory.
    claim before Digests.answer(_, has_memory) {
      last memory.Policy.has_room_for(_, asked, _, _) returned has_memory and asked == request
    }

    // Every other request waits too, or their queries could keep this one short of memory.
    census = Digests.census()
    policy.wait_for_room(request, census)
    has_memory = policy.has_room_for(request, census)

    // Nothing may wait between writing a change and making it, or a checkpoint could miss it.
    if Digests.would_change(request, has_memory) and Journal.write(request) is :refused {
      return :refused(:storage)
    }

    answer = Digests.answer(request, has_memory)
    policy.note_reply(request, has_memory, answer)
    answer
  })
}

// Returns the reply once all that it may show has been saved. The owner goes on meanwhile, so
// callers share their syncs.
//
// Fails if the caller is canceled, the owner has ended or a change may not have been saved. The
// request may still have been applied.
pub fn ask(take request: Request) -> Reply {
  // A retry could count its readings twice.
  claim mailbox.call.calls.size <= 1
  claim if succeeds {
    any mailbox.call<Request, Reply>(_, asked, _) returned reply {
      asked == old request
        and if Journal.may_be_unsaved returned false or Journal.wait_until_saved returned :saved {
          reply == result
        } else {
          result is :refused(:storage) and reply is not :added(_) | :dropped(_) | :moved(_, _)
        }
    }
  }

  claim before Journal.may_be_unsaved() { mailbox.call<Request, Reply> returned _ }
  claim before Journal.wait_until_saved() { mailbox.call<Request, Reply> returned _ }

  reply = mailbox.call(Requests, request)
  if not Journal.may_be_unsaved() or Journal.wait_until_saved() is :saved { return reply }
  if reply is :added(_) | :dropped(_) | :moved(_, _) { fail MaybeSaved {} }
  :refused(:storage)
}
