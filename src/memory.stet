// The memory policy: which requests there's room for, and when to wait for some. Running out would
// end the process, so a request that doesn't fit is refused with `error full`.
//
// Three budgets come out of the one memory limit. They overlap, since data counts in them all:
//
//   Budget    What counts against it   Up to   Who asks
//   data      long-lived memory        70%     adds and moves
//   reply     all memory in use        87%     `stations`
//   scratch   all memory in use        90%     merges, `digest` and loading a folder
//
// Data has to leave the room to merge a region, or to list the stations, free within its own
// budget. So a server that's full of data still has room in the other two. But long lines and
// unread replies aren't data and can take that room, so merges and lists ask as well.
//
// The listener limits the number of connections by itself, from the options in talk.stet.
import net
import runtime
import serving
import tasks
import server/config
import ./digest { Shape }
import ./protocol { Reply, Request }
import ./stations { Census }
import ./tree

// ## The three budgets

fn fits_data_budget(bytes: Int) -> Bool { config.has_memory_for_growth(bytes) }

// The runtime ends a connection that takes too large a share of what's left.
fn fits_reply_budget(bytes: Int) -> Bool {
  limit = runtime.read(:memory_limit) else return true
  in_use = runtime.read(:memory) else return true
  bytes <= serving.may_hold(in_use, limit)
}

// For memory that's freed again before the next request.
fn fits_scratch_budget(bytes: Int) -> Bool { runtime.reserve(bytes, is_lasting: false) is not none }

// ## What things take, as measured

// A branch of a digest's tree.
const branch_bytes = 64

// The most that a byte of a saved record takes once it's loaded. A saved branch has at least 7.
const loaded_bytes_per_saved_byte = 10

// A station in a list, besides two copies of its name.
const tally_bytes = 128

// The table of vacated names takes 72 bytes more for each of them when it doubles. The rest of this
// is then left for adds.
const vacated_growth_bytes = 96

// Until it's compressed, a merged digest holds two digests' paths (see `digest.stays_small`), but
// never more than a full tree.
fn max_merge_bytes(shape: Shape) -> Int {
  branch_bytes * min(2 * 4 * shape.k * (shape.bits + 1), 2 * tree.width(shape.bits))
}

// This includes the reply's text.
fn max_list_bytes(census: Census) -> Int { tally_bytes * census.stations + 2 * census.name_bytes }

// ## The room that data has to leave free

// A region's query builds a digest of its own. Call this before any readings are added or loaded.
pub fn find_room_to_merge(shape: Shape) -> Size {
  var bytes = max_merge_bytes(shape)

  // A merge is no larger than its stations together, so half of the budget is always enough.
  while bytes > 0 and not fits_data_budget(2 * bytes) { bytes = bytes * 15 / 16 }
  bytes
}

// Much of what the last list freed may still count as in use, and so may a megabyte of the
// program's code.
fn room_to_list(census: Census) -> Int { 2 * max_list_bytes(census) + (1 << 20) }

// ## Loading a folder

pub fn can_load_record(saved_bytes: Size, room_to_merge: Size) -> Bool {
  fits_scratch_budget(max(room_to_merge, loaded_bytes_per_saved_byte * saved_bytes))
}

// What a full server saved is within the data budget, so it passes this with some to spare. Past
// 75%, the runtime leaves replies very little.
pub fn can_serve_loaded_data(room_to_merge: Size) -> Bool {
  fits_scratch_budget(room_to_merge) and not serving.lasts_past(75, 0)
}

// ## Deciding whether a request fits

// For each request, the owner calls `wait_for_room`, `has_room_for` and `note_reply`, in that
// order.
pub type Policy {
  pub readonly room_to_merge: Size,

  // When a query or a move last freed memory, and when a drop did. Nothing waits for a drop's,
  // since it never made memory any shorter.
  freed_at: MonotonicTime? = none,
  dropped_at: MonotonicTime? = none,

  has_queried: Bool = false,

  // What was still loose after the last whole wait, such as connections. It's no use waiting for.
  settled_loose_bytes: Int = 0,

  // An add was refused with nothing left to come back, so it's no use for adds and moves to wait.
  is_full: Bool = false,
}

pub fn Policy.new(room_to_merge: Size) -> Policy {
  claim result.room_to_merge == room_to_merge

  Policy { room_to_merge }
}

// It's 0 in a test, which has no memory limit.
fn measure(what: net.Metric) -> Int { runtime.read(what) else 0 }

// Queries leave some buffers and partly used pages for good, which the runtime counts as data. So
// that they don't get an add refused, the data may go this far over its budget. It covers the most
// that was measured, and more would eat into the room to merge.
fn Policy.query_allowance(self) -> Int {
  if @has_queried and not @is_full { (96 << 10) + measure(:memory_limit) / 128 } else { 0 }
}

// Whether the data could grow by `bytes`, and still leave the room to merge or list.
fn Policy.can_grow_by(self, bytes: Int, census: Census) -> Bool {
  fits_data_budget(bytes + max(@room_to_merge, room_to_list(census)) - @query_allowance())
}

// An add's own size isn't counted, so the last one to be taken may overshoot. `extra_data_bytes` is
// memory to count as data, although the runtime doesn't yet.
pub fn Policy.has_room_for(
  self,
  request: Request,
  census: Census,
  extra_data_bytes: Int = 0,
) -> Bool {
  // A drop is never refused for memory, and nor are a station's ranks and quantiles.
  claim if request is :drop(_) | :query(:station(_), :rank(_) | :quantile(_)) { result }

  // A region is only merged, or a station moved, once the room for that has been found.
  claim if result and request is :query(:region(_), _) | :move(_) {
    any fits_scratch_budget(bytes) returned is_free { is_free and bytes >= @room_to_merge }
  }

  match request {
    :add(_, _, _) => @can_grow_by(extra_data_bytes, census)

    // It may vacate a name, and its merge copies a digest before freeing it.
    :move(_) => @can_grow_by(extra_data_bytes + vacated_growth_bytes * census.vacated, census)
      and fits_scratch_budget(@room_to_merge)

    // Its reply needs memory too, until the client has read it. So these are the first to be
    // refused, and slow clients leave room for a region's ranks and quantiles.
    :query(_, :digest) => fits_scratch_budget(@room_to_merge + @room_to_merge / 4)
    :query(:region(_), _) => fits_scratch_budget(@room_to_merge)
    :query(:station(_), _) | :drop(_) => true

    // It doesn't ask for the room to merge, which a full server may lack just after a query.
    :stations => fits_reply_budget(max_list_bytes(census))
  }
}

// ## Waiting for memory that has been freed
//
// The runtime takes a second or two to give back what a request has freed, and may count it as in
// use until then. That mustn't get a later request refused.

// As measured, with some to spare.
const max_time_to_give_back = 3.5s

// A reply that takes longer than this to send may never be read.
const max_time_to_read = 500ms

// How much the runtime's figures vary when nothing has been freed.
const jitter_bytes = 128 << 10

// The memory that may have been freed, and doesn't count as data.
fn loose_bytes() -> Int {
  idle = min(measure(:memory_idle), serving.Split.idle.of(measure(:memory_limit)))
  idle + max(measure(:memory) - measure(:memory_long_lived) - measure(:code_memory), 0)
}

// The loose memory that waiting may yet give back.
fn Policy.returning_bytes(self) -> Int {
  max(loose_bytes() - @settled_loose_bytes - jitter_bytes, 0)
}

fn may_still_count(freed_at: MonotonicTime?) -> Bool {
  freed_at is some(at) and Clock.monotonic() - at < max_time_to_give_back
}

fn Policy.is_all_given_back(self) -> Bool {
  not may_still_count(@freed_at) and not may_still_count(Replies.last_ended_at())
}

fn is_a_reply_unread() -> Bool {
  Replies.busy_since() is some(since) and Clock.monotonic() - since > max_time_to_read
}

// Returns once the request fits even with what has been freed, or waiting is no use.
pub fn Policy.wait_for_room(edit self, request: Request, census: Census) {
  if @is_full and @can_grow_by(0, census) { @is_full = false }
  may_grow = request is :add(_, _, _) | :move(_)
  if (may_grow and @is_full) or @is_all_given_back() { return }

  began_at = Clock.monotonic()
  @settled_loose_bytes = min(@settled_loose_bytes, loose_bytes())

  // An add could scatter its branches over the freed pages, and then they'd all count as data.
  while not @has_room_for(request, census, extra_data_bytes: @returning_bytes()) {
    if not may_grow and is_a_reply_unread() { return }
    if tasks.sleep(10ms) is not :woke { return }

    // Replies that end meanwhile mustn't keep this going.
    if @is_all_given_back() or not may_still_count(began_at) {
      @settled_loose_bytes = loose_bytes()
      return
    }
  }
}

// Takes note of a request that has just been answered.
pub fn Policy.note_reply(edit self, request: Request, had_room: Bool, reply: Reply) {
  if not had_room and request is :add(_, _, _) {
    @is_full = @is_full or (@is_all_given_back() and not may_still_count(@dropped_at))
  }

  if reply is :refused(_) { return }
  match request {
    :add(_, _, _) | :query(:station(_), :rank(_) | :quantile(_)) => {}
    :query(_, _) | :stations => (@freed_at, @has_queried) = (Clock.monotonic(), true)
    :move(_) => (@freed_at, @is_full) = (Clock.monotonic(), false)
    :drop(_) => (@dropped_at, @is_full) = (Clock.monotonic(), false)
  }
}

// ## Replies that are still being sent
//
// A long reply holds its memory until it's read, so each connection tells the policy of those.

pub shared port Replies = Sending { begin, end, busy_since, last_ended_at }

default Replies = Sending {}

pub type Sending { count: Int = 0, since: MonotonicTime? = none, ended_at: MonotonicTime? = none }

// The reply counts until this is dropped.
pub unique type Hold {} cleanup Replies.end()

pub fn Sending.begin(edit self) -> Hold {
  if @count == 0 { @since = Clock.monotonic() }
  @count += 1
  Hold {}
}

pub fn Sending.end(edit self) {
  @count -= 1
  @ended_at = Clock.monotonic()
  if @count == 0 { @since = none }
}

// Since when there has always been one, or none if there isn't one now.
pub fn Sending.busy_since(self) -> MonotonicTime? { @since }

pub fn Sending.last_ended_at(self) -> MonotonicTime? { @ended_at }
