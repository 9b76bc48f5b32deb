// The memory policy, as the real owner applies it to requests. The scripts in test/ try it under
// real limits.
import server/mailbox
import ./journal { Journal }
import ./owner { Digests, Requests }
import ./protocol { Estimate, Move, Station }
import ./stations { Stations }

with Requests = mailbox.new(), Digests = Stations.new(Shape { bits: 3, k: 4 })
with Journal = journal.InMemory {}

const pier = Station { region: "coast", name: "pier" }
const cape = Station { region: "coast", name: "cape" }

const room_to_merge = 8 << 20

fn with_owner(work: concurrent fn()) { tasks.cancel_when(work, () => owner.run(room_to_merge)) }

// While `work` runs, the digests fill the memory, and something else has all but `bytes` of the
// rest.
fn with_only_free(bytes: Size, work: fn()) {
  runtime.simulate_memory_shortage(true)
  left_free = runtime.reserve(bytes, is_lasting: false)
  var held = List<runtime.Reservation>()
  for bit in reverse 0..40 {
    if runtime.reserve(1 << bit, is_lasting: false) is some(room) { held.push(room) }
  }

  _ = take left_free
  work()
  _ = take held
  runtime.simulate_memory_shortage(false)
}

fn reply_to(request: Request) -> Reply {
  owner.ask(request) catch _ { panic("the owner has ended") }
}

// ## Running short of memory

fn exactly(value: Int) -> Estimate { Estimate { value, error_bound: 0, total: 1 } }

test "a region's ranks and quantiles are refused until the room to merge is back" {
  with_owner(() => {
    expect reply_to(:add(pier, none, [5])) == :added(1)
    with_only_free(each(0, room_to_merge - 1), () => {
      expect reply_to(:query(:region("coast"), :rank(5))) == :refused(:full)
      expect reply_to(:query(:region("coast"), :quantile(1))) == :refused(:full)
    })

    with_only_free(room_to_merge, () => {
      expect reply_to(:query(:region("coast"), :rank(5))) == :rank(exactly(1))
      expect reply_to(:query(:region("coast"), :quantile(1))) == :quantile(exactly(5))
    })
  })
}

test "a station's ranks, quantiles and drop are answered with no memory to spare" {
  with_owner(() => {
    expect reply_to(:add(pier, none, [5])) == :added(1)
    with_only_free(0, () => {
      expect reply_to(:query(:station(pier), :digest)) == :refused(:full)
      expect reply_to(:query(:station(pier), :rank(5))) == :rank(exactly(1))
      expect reply_to(:query(:station(pier), :quantile(1))) == :quantile(exactly(5))
      expect reply_to(:drop(pier)) == :dropped(1)
    })
  })
}

// ## Memory that has been freed, and still counts

const freeing_requests: List<Request> = [
  :query(:region("coast"), :rank(5)),
  :query(:station(pier), :digest),
  :stations,
  :move(Move { from: cape, to: pier }),
]

fn add_both() {
  for station in [pier, cape] { expect reply_to(:add(station, none, [5])) == :added(1) }
}

// Returns the reply and how long it took, if memory is short for the next `span`.
fn ask_while_short(request: Request, span: Duration) -> (Reply, Duration) {
  asked_at = Clock.monotonic()
  (_, answered) = tasks.all(
    () => with_only_free(0, () => { _ = tasks.sleep(span) }),
    () => {
      _ = tasks.sleep(1ms)
      (reply_to(request), Clock.monotonic() - asked_at)
    },
  )
  answered
}

test "after a query or a move, a request waits for its memory and no longer" {
  with_owner(() => {
    add_both()
    expect reply_to(each(freeing_requests)) is not :refused(_)
    request: Request = each(
      :add(cape, none, [5]),
      :move(Move { from: pier, to: cape }),
      :query(:region("coast"), :digest),
    )
    span = each(100ms, 3s)
    (reply, took) = ask_while_short(request, span)
    expect reply is not :refused(_) and took < span + 50ms
  })
}

test "a query waits for the memory of a reply that was read late, but not of one that's unread" {
  with_owner(() => {
    add_both()
    query = Request.query(:station(pier), :digest)
    hold = Replies.begin()
    expect reply_to(query) is :digest(_, _)
    (refusal, took) = ask_while_short(query, 3s)
    expect refusal == :refused(:full) and took < 1s

    _ = tasks.sleep(1m)
    _ = take hold
    expect ask_while_short(query, 2s).0 is :digest(_, _)
  })
}

test "a full server makes one add wait, and refuses the rest at once" {
  with_owner(() => {
    add_both()
    runtime.simulate_memory_shortage(true)
    began_at = Clock.monotonic()
    for _ in 0..10 {
      expect reply_to(:query(:region("coast"), :rank(5))) is :rank(_)
      expect reply_to(:add(pier, none, [5])) == :refused(:full)
    }

    expect Clock.monotonic() - began_at < 4s
  })
}

test "adds wait again once a full server may have room" {
  with_owner(() => {
    add_both()
    runtime.simulate_memory_shortage(true)
    expect reply_to(:add(pier, none, [5])) == :refused(:full)
    if each(true, false) {
      expect reply_to(:drop(cape)) == :dropped(1)
      expect reply_to(:add(pier, none, [5])) == :refused(:full)
    } else {
      runtime.simulate_memory_shortage(false)
    }

    expect reply_to(:query(:region("coast"), :rank(5))) is :rank(_)
    expect ask_while_short(:add(pier, none, [5]), 1s).0 == :added(2)
  })
}

// Memory is short until no query has been answered for two seconds.
test "a caller that keeps on querying doesn't get another's add refused" {
  with_owner(() => {
    add_both()
    expect reply_to(:stations) is :stations(_)
    runtime.simulate_memory_shortage(true)
    reply = tasks.cancel_when(
      () => reply_to(:add(pier, none, [5])),
      () => {
        while tasks.sleep(100ms) is :woke {
          if tasks.within(2s, () => owner.ask(:stations) catch _ { none }) is :cut_short(_) {
            runtime.simulate_memory_shortage(false)
          }
        }
      },
    )

    expect reply == :added(2)
  })
}
