// Callers race through the mailbox, and some give up partway. The digests are coarse, so that they
// are compressed while that happens.
import concurrency_check { Call, Timing }
import runtime
import tasks
import ./digest { Shape }
import ./memory { Replies }
import ./protocol { Estimate, Move, Station, Tally, Target }
import ./query_model

const coarse = Shape { bits: 3, k: 4 }
const patient = Timing { gaps: [0s, 1ms] }
const impatient = Timing { gaps: [0s, 1ms], cancel_one_in: 4, cancel_within: 1ms }

const pier = Station { region: "coast", name: "pier" }
const cape = Station { region: "coast", name: "cape" }

// Each caller makes these calls. The 8 is out of range, so that add is refused. Two callers send
// the same numbers to one station.
fn script(caller: Int) -> List<Request> {
  station = if caller == 0 { cape } else { pier }
  requests: List<Request> = [
    :add(station, 1, [caller, 7 - caller]),
    :query(:region("coast"), :rank(3)),
    :query(:station(pier), :digest),
    :add(pier, none, [caller, 8]),
    :stations,
    :query(:region("coast"), :quantile(0.5)),
    :add(station, none, [4, 4, caller]),
    :query(:station(pier), :rank(caller)),
    :query(:region("coast"), :digest),
    :query(:station(cape), :quantile(1)),
    :add(station, 2, [caller]),
    :move(Move { from: station, to: if station == pier { cape } else { pier } }),
    :drop(station),
    :stations,
  ]

  // The callers start at different points, so that each kind of query overlaps an add.
  requests[2 * caller..] + requests[..2 * caller]
}

fn run_callers(timing: Timing) -> List<Call<Request, Reply>> {
  histories = tasks.map_index(3, caller => script(caller).map(request => {
    concurrency_check.call_or_unknown(request, timing, step => ask(step) catch _ { none })
  }))

  concurrency_check.merge(histories)
}

// The model keeps every reading, and the number of each numbered add that it has counted.
data Readings { pier: List<Int> = [], cape: List<Int> = [], counted: List<(Station, Int)> = [] }

fn Readings.of(self, target: Target) -> List<Int> {
  match target {
    :region(_) => @pier + @cape
    :station(station) => if station == pier { @pier } else { @cape }
  }
}

fn Readings.explains(edit self, call: Call<Request, Reply>) -> Bool {
  match call.request {
    :add(station, number, readings) => {
      next = @counted.count(((to, _)) => to == station) + 1
      if number is some(given) and given != next {
        is_counted = @counted.has((station, given))
        return call.result
          == if is_counted { :seen(next, @of(:station(station)).size) } else { :gap(next) }
      }

      if readings.has(8) { return call.result == :refused(:out_of_range) }
      if number is some(given) { @counted.push((station, given)) }
      edit kept = if station == pier { @pier } else { @cape }
      kept.extend(readings)
      kept.sort()
      call.result == :added(kept.size)
    }
    :stations => {
      tallies = [cape, pier].map(station => Tally { station, total: @of(:station(station)).size })
      call.result == :stations(tallies.filter(tally => tally.total > 0))
    }
    :drop(station) => {
      edit kept = if station == pier { @pier } else { @cape }
      had = kept.size
      if had == 0 and not @counted.any(((to, _)) => to == station) {
        return call.result == :refused(:unknown)
      }

      kept.clear()
      @counted.retain(((to, _)) => to != station)
      call.result == :dropped(had)
    }
    :move(Move { from, to }) => {
      count = @of(:station(from)).size
      if count == 0 { return call.result == :refused(:unknown) }
      all = @of(:region("coast")).sorted()
      (@pier, @cape) = if to == pier { (all, []) } else { ([], all) }
      call.result == :moved(count, all.size)
    }
    :query(target, question) => call.result is some(reply)
      and query_model.is_true_answer(coarse, @of(target), question, reply)
  }
}

// `always` reads the digests from outside the owner's task, so here they're shared.
shared type Watched { stations: Stations, absorbed: Int = 0, dropped: Int = 0 }

Watched is Digests {
  fn answer(edit self, request: Request, has_memory: Bool) -> Reply {
    reply = @stations.answer(request, has_memory)
    if request is :add(_, _, readings) and reply is :added(_) { @absorbed += readings.size }
    if reply is :dropped(total) { @dropped += total }
    reply
  }

  fn would_change(self, request: Request, has_memory: Bool) -> Bool {
    @stations.would_change(request, has_memory)
  }

  fn census(self) -> stations.Census { @stations.census() }
  fn weight(self) -> Int { @stations.weight() }
  fn removed_weight(self) -> Int { @stations.removed_weight() }
  fn entry_count(self) -> Size { @stations.entry_count() }
  fn entry_at(self, at: Size) -> stations.Entry { @stations.entry_at(at) }
}

with Requests = mailbox.new(), Digests = Watched { stations: Stations.new(coarse) }
with Journal = journal.InMemory {}

fn race(timing: Timing) -> List<Call<Request, Reply>> {
  tasks.cancel_when(() => run_callers(timing), () => run(room_to_merge: 0))
}

test "racing requests are all answered, and fit one order" {
  // A caller that panics gets no answer. The next test has that fault.
  calls = simulate(except: [:task_panic], () => race(patient))
  expect calls.all(call => call.result is not none)
  expect concurrency_check.find_violation(Readings {}, calls, Readings.explains) is none
}

test "racing requests fit one order, even if callers give up" {
  calls = simulate(() => race(impatient))
  expect concurrency_check.find_violation(Readings {}, calls, Readings.explains) is none
}

fn Watched.sum_of_counts(self, target: Target) -> Int {
  :digest(_, nodes) = @stations.query(target, :digest) else return 0
  nodes.sum(node => node.count)
}

fn Watched.counts_add_up(self) -> Bool {
  kept = @absorbed - @dropped
  @sum_of_counts(:station(pier)) + @sum_of_counts(:station(cape)) == kept
    and @sum_of_counts(:region("coast")) == kept
}

test "at every step, the counts add up to the readings absorbed and not dropped" {
  calls = always(() => Digests.counts_add_up(), () => simulate(() => race(impatient)))

  // Every reading that was acknowledged was absorbed.
  acknowledged = calls.sum(
    call => if call.request is :add(_, _, readings) and call.result is some(:added(_)) {
      readings.size
    } else {
      0
    }
  )
  expect acknowledged <= Digests.absorbed <= 18
}

// ## Running short of memory

const room_to_merge = 8 << 20

fn with_owner(work: concurrent fn()) { tasks.cancel_when(work, () => run(room_to_merge)) }

// While `work` runs, the digests fill the memory, and something else has all but `bytes` of the
// rest.
fn with_only_free(bytes: Size, work: fn()) {
  runtime.simulate_memory_shortage(true)
  left_free = runtime.reserve(bytes, is_lasting: false)
  var held = List<runtime.Reservation>()
  for bit in reverse 0..40 {
    if runtime.reserve(1 << bit, is_lasting: false) is some(room) { held.push(room) }
  }

  _ = take left_free
  work()
  _ = take held
  runtime.simulate_memory_shortage(false)
}

fn reply_to(request: Request) -> Reply {
  ask(request) catch _ { panic("the owner has ended") }
}

fn exactly(value: Int) -> Estimate { Estimate { value, error_bound: 0, total: 1 } }

test "a region's ranks and quantiles are refused until the room to merge is back" {
  with_owner(() => {
    expect reply_to(:add(pier, none, [5])) == :added(1)
    with_only_free(each(0, room_to_merge - 1), () => {
      expect reply_to(:query(:region("coast"), :rank(5))) == :refused(:full)
      expect reply_to(:query(:region("coast"), :quantile(1))) == :refused(:full)
    })

    with_only_free(room_to_merge, () => {
      expect reply_to(:query(:region("coast"), :rank(5))) == :rank(exactly(1))
      expect reply_to(:query(:region("coast"), :quantile(1))) == :quantile(exactly(5))
    })
  })
}

test "a station's ranks, quantiles and drop are answered with no memory to spare" {
  with_owner(() => {
    expect reply_to(:add(pier, none, [5])) == :added(1)
    with_only_free(0, () => {
      expect reply_to(:query(:station(pier), :digest)) == :refused(:full)
      expect reply_to(:query(:station(pier), :rank(5))) == :rank(exactly(1))
      expect reply_to(:query(:station(pier), :quantile(1))) == :quantile(exactly(5))
      expect reply_to(:drop(pier)) == :dropped(1)
    })
  })
}

// ## Memory that has been freed, and still counts

const freeing_requests: List<Request> = [
  :query(:region("coast"), :rank(5)),
  :query(:station(pier), :digest),
  :stations,
  :move(Move { from: cape, to: pier }),
]

fn add_both() {
  for station in [pier, cape] { expect reply_to(:add(station, none, [5])) == :added(1) }
}

// Returns the reply and how long it took, if memory is short for the next `span`.
fn ask_while_short(request: Request, span: Duration) -> (Reply, Duration) {
  asked_at = Clock.monotonic()
  (_, answered) = tasks.all(
    () => with_only_free(0, () => { _ = tasks.sleep(span) }),
    () => {
      _ = tasks.sleep(1ms)
      (reply_to(request), Clock.monotonic() - asked_at)
    },
  )
  answered
}

test "after a query or a move, a request waits for its memory and no longer" {
  with_owner(() => {
    add_both()
    expect reply_to(each(freeing_requests)) is not :refused(_)
    request: Request = each(
      :add(cape, none, [5]),
      :move(Move { from: pier, to: cape }),
      :query(:region("coast"), :digest),
    )
    span = each(100ms, 3s)
    (reply, took) = ask_while_short(request, span)
    expect reply is not :refused(_) and took < span + 50ms
  })
}

test "a query waits for the memory of a reply that was read late, but not of one that's unread" {
  with_owner(() => {
    add_both()
    query = Request.query(:station(pier), :digest)
    hold = Replies.begin()
    expect reply_to(query) is :digest(_, _)
    (refusal, took) = ask_while_short(query, 3s)
    expect refusal == :refused(:full) and took < 1s

    _ = tasks.sleep(1m)
    _ = take hold
    expect ask_while_short(query, 2s).0 is :digest(_, _)
  })
}

test "a full server makes one add wait, and refuses the rest at once" {
  with_owner(() => {
    add_both()
    runtime.simulate_memory_shortage(true)
    began_at = Clock.monotonic()
    for _ in 0..10 {
      expect reply_to(:query(:region("coast"), :rank(5))) is :rank(_)
      expect reply_to(:add(pier, none, [5])) == :refused(:full)
    }

    expect Clock.monotonic() - began_at < 4s
  })
}

test "adds wait again once a full server may have room" {
  with_owner(() => {
    add_both()
    runtime.simulate_memory_shortage(true)
    expect reply_to(:add(pier, none, [5])) == :refused(:full)
    if each(true, false) {
      expect reply_to(:drop(cape)) == :dropped(1)
      expect reply_to(:add(pier, none, [5])) == :refused(:full)
    } else {
      runtime.simulate_memory_shortage(false)
    }

    expect reply_to(:query(:region("coast"), :rank(5))) is :rank(_)
    expect ask_while_short(:add(pier, none, [5]), 1s).0 == :added(2)
  })
}

// Memory is short until no query has been answered for two seconds.
test "a caller that keeps on querying doesn't get another's add refused" {
  with_owner(() => {
    add_both()
    expect reply_to(:stations) is :stations(_)
    runtime.simulate_memory_shortage(true)
    reply = tasks.cancel_when(
      () => reply_to(:add(pier, none, [5])),
      () => {
        while tasks.sleep(100ms) is :woke {
          if tasks.within(2s, () => ask(:stations) catch _ { none }) is :cut_short(_) {
            runtime.simulate_memory_shortage(false)
          }
        }
      },
    )

    expect reply == :added(2)
  })
}
