// A model of queries. It judges a reply from the readings themselves, as README.md words the
// bounds, and shares no logic with the digests.
import ./digest { Shape }
import ./protocol { Estimate, Question, Reply }
import ./tree { Node }

pub fn is_true_answer(shape: Shape, readings: [Int], question: Question, reply: Reply) -> Bool {
  total = readings.size
  if total == 0 { return reply == :refused(:unknown) }
  error_bound = (shape.bits * (total / shape.k)).ceil_div(2)
  match question {
    :rank(value) => {
      :rank(rank) = reply else return false
      truth = readings.count(reading => reading <= value)
      rank == Estimate { value: rank.value, error_bound, total }
        and (rank.value - truth).abs() <= error_bound
    }
    :quantile(fraction) => {
      :quantile(quantile) = reply else return false
      sorted = readings.sorted()
      place = (fraction.units * total).ceil_div(1_000_000_000)
      slack = if fraction == 0 or fraction == 1 { 0 } else { error_bound }
      first = (place - slack).clamp(1, total)
      last = (place + slack).clamp(1, total)
      quantile == Estimate { value: quantile.value, error_bound, total }
        and sorted[first - 1] <= quantile.value <= sorted[last - 1]
    }
    :digest => reply is :digest(stated, nodes) and stated == total and can_pair(nodes, readings)
  }
}

// Whether each count can be given a reading in its range, with none left over. The ranges nest, so
// it's enough to let the narrowest choose first.
fn can_pair(nodes: [Node], readings: [Int]) -> Bool {
  var left = copy readings
  for node in nodes.sorted_by(each => each.high - each.low) {
    for _ in 0..node.count {
      at = left.find_where(reading => node.low <= reading <= node.high) else return false
      left.remove(at)
    }
  }

  left.is_empty()
}

expect can_pair([Node { low: 0, high: 7, count: 1 }, Node { low: 0, high: 0, count: 1 }], [0, 7])

expect not can_pair(
  [Node { low: 0, high: 7, count: 1 }, Node { low: 3, high: 3, count: 1 }],
  [0, 7],
)

expect not can_pair([Node { low: 0, high: 7, count: 1 }], [0, 7])
