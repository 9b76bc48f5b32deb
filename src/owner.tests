// Callers race through the mailbox, and some give up partway. The digests are coarse, so that they
// are compressed while that happens.
import concurrency_check { Call, Timing }
import tasks
import ./digest { Shape }
import ./protocol { Move, Station, Tally, Target }
import ./query_model

const coarse = Shape { bits: 3, k: 4 }
const patient = Timing { gaps: [0s, 1ms] }
const impatient = Timing { gaps: [0s, 1ms], cancel_one_in: 4, cancel_within: 1ms }

const pier = Station { region: "coast", name: "pier" }
const cape = Station { region: "coast", name: "cape" }

// ## The callers

const caller_count = 3

// What one caller's adds have between them, leaving out the one that's out of range.
const readings_per_script = 6

// Each caller makes these calls. The 8 is out of range, so that add is refused. Two callers send
// the same numbers to one station.
fn script(caller: Int) -> List<Request> {
  station = if caller == 0 { cape } else { pier }
  requests: List<Request> = [
    :add(station, 1, [caller, 7 - caller]),
    :query(:region("coast"), :rank(3)),
    :query(:station(pier), :digest),
    :add(pier, none, [caller, 8]),
    :stations,
    :query(:region("coast"), :quantile(0.5)),
    :add(station, none, [4, 4, caller]),
    :query(:station(pier), :rank(caller)),
    :query(:region("coast"), :digest),
    :query(:station(cape), :quantile(1)),
    :add(station, 2, [caller]),
    :move(Move { from: station, to: if station == pier { cape } else { pier } }),
    :drop(station),
    :stations,
  ]

  // The callers start at different points, so that each kind of query overlaps an add.
  requests[2 * caller..] + requests[..2 * caller]
}

fn run_callers(timing: Timing) -> List<Call<Request, Reply>> {
  histories = tasks.map_index(caller_count, caller => script(caller).map(request => {
    concurrency_check.call_or_unknown(request, timing, step => ask(step) catch _ { none })
  }))

  concurrency_check.merge(histories)
}

// ## The model

// It keeps every reading, and the number of each numbered add that it has counted.
data Model { pier: List<Int> = [], cape: List<Int> = [], counted: List<(Station, Int)> = [] }

fn Model.of(self, target: Target) -> List<Int> {
  match target {
    :region(_) => @pier + @cape
    :station(station) => if station == pier { @pier } else { @cape }
  }
}

fn Model.explains(edit self, call: Call<Request, Reply>) -> Bool {
  match call.request {
    :add(station, number, readings) => {
      next = @counted.count(((to, _)) => to == station) + 1
      if number is some(given) and given != next {
        is_counted = @counted.has((station, given))
        return call.result
          == if is_counted { :seen(next, @of(:station(station)).size) } else { :gap(next) }
      }

      if readings.has(8) { return call.result == :refused(:out_of_range) }
      if number is some(given) { @counted.push((station, given)) }
      edit kept = if station == pier { @pier } else { @cape }
      kept.extend(readings)
      kept.sort()
      call.result == :added(kept.size)
    }
    :stations => {
      tallies = [cape, pier].map(station => Tally { station, total: @of(:station(station)).size })
      call.result == :stations(tallies.filter(tally => tally.total > 0))
    }
    :drop(station) => {
      edit kept = if station == pier { @pier } else { @cape }
      had = kept.size
      if had == 0 and not @counted.any(((to, _)) => to == station) {
        return call.result == :refused(:unknown)
      }

      kept.clear()
      @counted.retain(((to, _)) => to != station)
      call.result == :dropped(had)
    }
    :move(Move { from, to }) => {
      count = @of(:station(from)).size
      if count == 0 { return call.result == :refused(:unknown) }
      all = @of(:region("coast")).sorted()
      (@pier, @cape) = if to == pier { (all, []) } else { ([], all) }
      call.result == :moved(count, all.size)
    }
    :query(target, question) => call.result is some(reply)
      and query_model.is_true_answer(coarse, @of(target), question, reply)
  }
}

// ## The races

// `always` reads the digests from outside the owner's task, so here they're shared.
shared type Watched { stations: Stations, absorbed: Int = 0, dropped: Int = 0 }

Watched is Digests {
  fn answer(edit self, request: Request, has_memory: Bool) -> Reply {
    reply = @stations.answer(request, has_memory)
    if request is :add(_, _, readings) and reply is :added(_) { @absorbed += readings.size }
    if reply is :dropped(total) { @dropped += total }
    reply
  }

  fn would_change(self, request: Request, has_memory: Bool) -> Bool {
    @stations.would_change(request, has_memory)
  }

  fn census(self) -> stations.Census { @stations.census() }
  fn weight(self) -> Int { @stations.weight() }
  fn removed_weight(self) -> Int { @stations.removed_weight() }
  fn entry_count(self) -> Size { @stations.entry_count() }
  fn entry_at(self, at: Size) -> stations.Entry { @stations.entry_at(at) }
}

with Requests = mailbox.new(), Digests = Watched { stations: Stations.new(coarse) }
with Journal = journal.InMemory {}

fn race(timing: Timing) -> List<Call<Request, Reply>> {
  tasks.cancel_when(() => run_callers(timing), () => run(room_to_merge: 0))
}

test "racing requests are all answered, and fit one order" {
  // A caller that panics gets no answer. The next test has that fault.
  calls = simulate(except: [:task_panic], () => race(patient))
  expect calls.all(call => call.result is not none)
  expect concurrency_check.find_violation(Model {}, calls, Model.explains) is none
}

test "racing requests fit one order, even if callers give up" {
  calls = simulate(() => race(impatient))
  expect concurrency_check.find_violation(Model {}, calls, Model.explains) is none
}

fn Watched.sum_of_counts(self, target: Target) -> Int {
  :digest(_, nodes) = @stations.query(target, :digest) else return 0
  nodes.sum(node => node.count)
}

fn Watched.counts_add_up(self) -> Bool {
  kept = @absorbed - @dropped
  @sum_of_counts(:station(pier)) + @sum_of_counts(:station(cape)) == kept
    and @sum_of_counts(:region("coast")) == kept
}

test "at every step, the counts add up to the readings absorbed and not dropped" {
  calls = always(() => Digests.counts_add_up(), () => simulate(() => race(impatient)))

  // Every reading that was acknowledged was absorbed.
  acknowledged = calls.sum(
    call => if call.request is :add(_, _, readings) and call.result is some(:added(_)) {
      readings.size
    } else {
      0
    }
  )
  expect acknowledged <= Digests.absorbed <= caller_count * readings_per_script
}
