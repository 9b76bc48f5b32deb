// The one task that owns the stations. It answers requests one at a time, in order of arrival,
// which is what puts racing inserts and queries in a single order.
import runtime
import serving
import server/config
import server/mailbox
import ./digest { Shape }
import ./journal { Journal }
import ./leftovers { Leftovers }
import ./protocol { Reply, Request }
import ./stations { Stations }

pub shared port Requests = mailbox.Mailbox<Request, Reply>

// The owner's state. Only its own task changes it, but a checkpoint reads it too.
pub shared port Digests = Stations {
  answer,
  would_change,
  max_roster_bytes,
  max_vacate_bytes,
  record_count,
  record_at,
  weight,
  weight_removed,
}

// A change may or may not have been saved, so no reply to it would be true.
pub type MaybeSaved {}

// The memory that adds have to leave free, since a region's query builds a digest of its own. Call
// this before any are added.
pub fn room_to_merge(shape: Shape) -> Size {
  var bytes = shape.max_merge_bytes()

  // A merge is no larger than its stations together, so half of the memory is always enough.
  while bytes > 0 and not config.has_memory_for_growth(2 * bytes) { bytes = bytes * 15 / 16 }
  bytes
}

// The memory that adds have to leave free, so that a full server can list its stations. Much of
// what the last list freed may still count as in use, and so may a megabyte of the program's code.
fn room_to_list() -> Int { 2 * Digests.max_roster_bytes() + (1 << 20) }

// Whether the data could grow by `bytes`, and still leave the room to merge or list.
fn has_room_to_grow(bytes: Int, spare_bytes: Size) -> Bool {
  config.has_memory_for_growth(bytes + max(spare_bytes, room_to_list()))
}

// Whether the process has this much to spare for a moment, after what its connections hold.
pub fn has_room(bytes: Int) -> Bool { runtime.reserve(bytes, is_lasting: false) is not none }

// Whether a connection could take this much for a reply, without the runtime ending it.
fn has_room_to_reply(bytes: Int) -> Bool {
  limit = runtime.read(:memory_limit) else return true
  in_use = runtime.read(:memory) else return true
  bytes <= serving.may_hold(in_use, limit)
}

// Adds leave room for a merge or a list, but long lines and unread replies can take it, so those
// look too. The data may grow by `allowance` bytes more than it otherwise could.
fn has_memory_for(request: Request, spare_bytes: Size, allowance: Int) -> Bool {
  // A drop is never refused for memory, and nor are a station's ranks and quantiles.
  claim if request is :drop(_) | :query(:station(_), :rank(_) | :quantile(_)) { result }

  // A region is only merged, or a station moved, once the room for that has been found.
  claim if result and request is :query(:region(_), _) | :move(_) {
    any has_room(bytes) returned is_free { is_free and bytes >= spare_bytes }
  }

  match request {
    :add(_, _, _) => has_room_to_grow(-allowance, spare_bytes)

    // It may keep a longer name and a number, and a merge copies a digest before freeing it.
    :move(_) => has_room_to_grow(Digests.max_vacate_bytes() - allowance, spare_bytes)
      and has_room(spare_bytes)

    // Its reply needs memory too, until the client has read it. So these are the first to be
    // refused, and slow clients leave room for a region's ranks and quantiles.
    :query(_, :digest) => has_room(spare_bytes + spare_bytes / 4)
    :query(:region(_), _) => has_room(spare_bytes)
    :query(:station(_), _) | :drop(_) => true

    // It doesn't ask for the room to merge, which a full server may lack just after a query.
    :stations => has_room_to_reply(Digests.max_roster_bytes())
  }
}

// Answers requests until this task is canceled. Adds leave `spare_bytes` of memory free.
pub fn run(spare_bytes: Size) {
  var left = Leftovers.new()
  mailbox.serve(Requests, request => {
    // Each request is applied once, as it is, and its reply is passed on as it is. But if the
    // journal refuses it, it isn't applied at all.
    claim if Journal.write returned :refused {
      Digests.answer never called and result is :refused(:storage)
    } else {
      Digests.answer.calls.size == 1
        and any Digests.answer(asked, _) returned reply { asked == request and reply == result }
    }

    // The journal gets each change once, before it's made, and gets nothing else.
    claim before Digests.answer(_, has_memory) {
      last Digests.would_change(asked, had_memory) returned is_change
        and asked == request
        and had_memory == has_memory
        and Journal.write.calls.size == (if is_change { 1 } else { 0 })
    }

    claim before Journal.write(written) {
      written == request and last Digests.would_change returned true
    }

    // So nothing but `has_memory_for` can have it refused for memory.
    claim before Digests.answer(_, has_memory) {
      last has_memory_for(asked, spare, _) returned has_memory
        and asked == request
        and spare == spare_bytes
    }

    if left.is_full and has_room_to_grow(0, spare_bytes) { left.is_full = false }

    // Every other request waits too, or their queries could keep this one short of memory.
    left.wait(request, allowance => has_memory_for(request, spare_bytes, allowance))
    has_memory = has_memory_for(request, spare_bytes, left.allowance())

    // Nothing may wait between writing a change and making it, or a checkpoint could miss it.
    if Digests.would_change(request, has_memory) and Journal.write(request) is :refused {
      return :refused(:storage)
    }

    answer = Digests.answer(request, has_memory)
    left.note(request, has_memory, answer)
    answer
  })
}

// Returns the reply once all that it may show has been saved. The owner goes on meanwhile, so
// callers share their syncs.
//
// Fails if the caller is canceled, the owner has ended or a change may not have been saved. The
// request may still have been applied.
pub fn ask(take request: Request) -> Reply {
  // A retry could count its readings twice.
  claim mailbox.call.calls.size <= 1
  claim if succeeds {
    any mailbox.call<Request, Reply>(_, asked, _) returned reply {
      asked == old request
        and if Journal.may_be_unsaved returned false or Journal.wait_until_saved returned :saved {
          reply == result
        } else {
          result is :refused(:storage) and reply is not :added(_) | :dropped(_) | :moved(_, _)
        }
    }
  }

  claim before Journal.may_be_unsaved() { mailbox.call<Request, Reply> returned _ }
  claim before Journal.wait_until_saved() { mailbox.call<Request, Reply> returned _ }

  reply = mailbox.call(Requests, request)
  if not Journal.may_be_unsaved() or Journal.wait_until_saved() is :saved { return reply }
  if reply is :added(_) | :dropped(_) | :moved(_, _) { fail MaybeSaved {} }
  :refused(:storage)
}
