// What requests leave behind in memory, which mustn't get a later one refused. The runtime takes a
// second or two to give back what they've freed, and may count it as in use until then.
import net
import runtime
import serving
import tasks
import ./protocol { Reply, Request }
import ./replies { Replies }

// As measured, with some to spare.
const max_time_to_give_back = 3.5s

// A reply that takes longer than this to send may never be read.
const max_time_to_read = 500ms

// How much the runtime's figures vary when nothing has been freed.
const jitter_bytes = 128 << 10

pub type Leftovers {
  // When a query or a move last freed memory, and when a drop did. Nothing waits for a drop's,
  // since it never made memory any shorter.
  freed_at: MonotonicTime? = none,
  dropped_at: MonotonicTime? = none,

  has_queried: Bool = false,

  // What was still loose after the last whole wait, such as connections. It's no use waiting for.
  settled_loose_bytes: Int = 0,

  // An add was refused with nothing left to come back, so it's no use for adds and moves to wait.
  pub is_full: Bool = false,
}

pub fn Leftovers.new() -> Leftovers { Leftovers {} }

// It's 0 in a test, which has no memory limit.
fn measure(what: net.Metric) -> Int { runtime.read(what) else 0 }

// How much further the data may grow, to make up for the buffers and partly used pages that queries
// leave for good. This covers the most that was measured, and more would eat into the room to
// merge.
pub fn Leftovers.allowance(self) -> Int {
  if @has_queried and not @is_full { (96 << 10) + measure(:memory_limit) / 128 } else { 0 }
}

// The memory that may have been freed, and doesn't count as data. An add could scatter its branches
// over those pages, and then they'd all count.
fn loose_bytes() -> Int {
  idle = min(measure(:memory_idle), serving.Split.idle.of(measure(:memory_limit)))
  idle + max(measure(:memory) - measure(:memory_long_lived) - measure(:code_memory), 0)
}

fn may_still_count(freed_at: MonotonicTime?) -> Bool {
  freed_at is some(at) and Clock.monotonic() - at < max_time_to_give_back
}

fn Leftovers.are_gone(self) -> Bool {
  not may_still_count(@freed_at) and not may_still_count(Replies.last_ended_at())
}

fn is_a_reply_unread() -> Bool {
  Replies.busy_since() is some(since) and Clock.monotonic() - since > max_time_to_read
}

// Returns once the request fits even with the leftovers, or waiting is no use. `fits` is given an
// allowance, which may be negative.
pub fn Leftovers.wait(edit self, request: Request, fits: fn(Int) -> Bool) {
  may_grow = request is :add(_, _, _) | :move(_)
  if (may_grow and @is_full) or @are_gone() { return }

  began_at = Clock.monotonic()
  @settled_loose_bytes = min(@settled_loose_bytes, loose_bytes())
  while not fits(@allowance() - max(loose_bytes() - @settled_loose_bytes - jitter_bytes, 0)) {
    if not may_grow and is_a_reply_unread() { return }
    if tasks.sleep(10ms) is not :woke { return }

    // Replies that end meanwhile mustn't keep this going.
    if @are_gone() or not may_still_count(began_at) {
      @settled_loose_bytes = loose_bytes()
      return
    }
  }
}

// Takes note of a request that has just been answered.
pub fn Leftovers.note(edit self, request: Request, has_memory: Bool, reply: Reply) {
  if not has_memory and request is :add(_, _, _) {
    @is_full = @is_full or (@are_gone() and not may_still_count(@dropped_at))
  }

  if reply is :refused(_) { return }
  match request {
    :add(_, _, _) | :query(:station(_), :rank(_) | :quantile(_)) => {}
    :query(_, _) | :stations => (@freed_at, @has_queried) = (Clock.monotonic(), true)
    :move(_) => (@freed_at, @is_full) = (Clock.monotonic(), false)
    :drop(_) => (@dropped_at, @is_full) = (Clock.monotonic(), false)
  }
}
