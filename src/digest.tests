import random

// A small range and a small k, so that a few readings are enough to compress.
type SmallReading = Int where 0 <= it < 16
type SmallFactor = Int where 1 <= it <= 8

fn digest_of(shape: Shape, readings: [Int]) -> Digest {
  var digest = Digest.new(shape)
  for reading in readings { digest.add(reading) }
  digest
}

// Long streams in orders that fill a tree differently.
type Stream = uniform | rising | falling | constant | gusty | both_ends

fn Stream.readings(self, size: Size, bits: Height) -> List<Int> {
  width = 2.pow(bits)
  var rng = random.new(7)
  List.filled_by(size, i => match self {
    :uniform => rng.below(width)
    :rising => i * width / size
    :falling => width - 1 - i * width / size
    :constant => width / 2
    :gusty => rng.below(rng.below(width) / 8 + 1)
    :both_ends => i % 2 * (width - 1)
  })
}

// Checks the spec's rules about counts from the list of nodes alone.
fn expect_compressed(digest: Digest, absorbed: Int) {
  nodes = digest.nodes()
  expect digest.total == absorbed
  expect nodes.sum(node => node.count) == absorbed
  expect nodes.size <= 4 * digest.shape.k

  counts = Map.of(nodes, node => ((node.low, node.high - node.low + 1), node.count))
  for (low, size), count in counts {
    if size == 2.pow(digest.shape.bits) { continue }
    parent_low = low - low % (2 * size)
    sibling_low = if low == parent_low { low + size } else { parent_low }
    parent = counts.get((parent_low, 2 * size)) else 0
    sibling = counts.get((sibling_low, size)) else 0
    expect count + parent + sibling > absorbed / digest.shape.k
  }
}

test "a digest with fewer than k readings keeps each value" {
  expect digest_of(Shape { bits: 3, k: 5 }, [7, 2, 0, 2]).nodes() == [
    Node { low: 0, high: 0, count: 1 },
    Node { low: 2, high: 2, count: 2 },
    Node { low: 7, high: 7, count: 1 },
  ]
}

test "rare values lose their detail, and common ones keep it" {
  expect digest_of(Shape { bits: 3, k: 4 }, [2, 2, 2, 2, 2, 2, 2, 7]).nodes()
    == [Node { low: 0, high: 7, count: 1 }, Node { low: 2, high: 2, count: 7 }]
}

test "a digest is compressed after every reading" (k: SmallFactor, readings: List<SmallReading>) {
  var digest = Digest.new(Shape { bits: 4, k })
  for at, reading in readings {
    digest.add(reading)
    expect_compressed(digest, at + 1)
  }
}

test "a long stream leaves a small digest" {
  shape = Shape { bits: each(0, 1, 10, 32), k: each(1, 50) }
  expect_compressed(digest_of(shape, each(Stream.all).readings(3000, shape.bits)), 3000)
}

fn expect_accurate_rank(digest: Digest, readings: [Int], value: Int) {
  true_rank = readings.count(reading => reading <= value)
  expect (digest.rank(value) - true_rank).abs() <= digest.error_bound()
}

test "every rank is within the error bound" (k: SmallFactor, readings: List<SmallReading>) {
  plain = readings.map(reading => Int(reading))
  digest = digest_of(Shape { bits: 4, k }, plain)
  for value in -1..=16 { expect_accurate_rank(digest, plain, value) }
}

test "ranks in a long stream are within a bound of bits * n / 2k" {
  readings = each(Stream.all).readings(3000, 10)
  digest = digest_of(Shape { bits: 10, k: 100 }, readings)
  expect digest.error_bound() == 150
  for value in 0..1024 by 3 { expect_accurate_rank(digest, readings, value) }
}

test "a rank outside the readings is exact" {
  digest = digest_of(Shape { bits: 16, k: 1 }, [300, 100, 200])
  expect [Int.min_value(), 99, 300, Int.max_value()].map(value => digest.rank(value))
    == [0, 0, 3, 3]
}

// The quantile has to be a reading whose place in sorted order is within the bound of the one asked
// for, or lie between two such readings.
fn expect_accurate_quantiles(digest: Digest, readings: [Int]) {
  sorted = readings.sorted()
  for percent in 0..=100 by 5 {
    place = (percent * sorted.size).ceil_div(100)
    first = (place - digest.error_bound()).clamp(1, sorted.size)
    last = (place + digest.error_bound()).clamp(1, sorted.size)
    quantile = digest.quantile(Fraction.units(percent * 10_000_000))
    expect sorted[first - 1] <= quantile <= sorted[last - 1]
  }

  expect digest.quantile(0) == sorted[0]
  expect digest.quantile(1) == sorted[sorted.size - 1]
}

test "every quantile is within the error bound" (
  k: SmallFactor,
  first: SmallReading,
  rest: List<SmallReading>,
) {
  readings = rest.map(reading => Int(reading)) + [first]
  expect_accurate_quantiles(digest_of(Shape { bits: 4, k }, readings), readings)
}

test "quantiles of a long stream are within the error bound" {
  shape = Shape { bits: each(10, 32), k: 200 }
  readings = each(Stream.all).readings(2000, shape.bits)
  expect_accurate_quantiles(digest_of(shape, readings), readings)
}

test "a fraction is exact, and its place is rounded up" {
  digest = digest_of(Shape { bits: 8, k: 1000 }, List.filled_by(100, i => i + 1))
  expect digest.quantile(0.07) == 7  // In floating point, 0.07 * 100 is above 7.
  expect digest.quantile(0.070000001) == 8
}

test "a merged digest is compressed, and as accurate as one that saw every reading" (
  k: SmallFactor,
  parts: List<List<SmallReading>>,
) {
  shape = Shape { bits: 4, k }
  var merged = Digest.new(shape), all = List<Int>()
  for part in parts {
    readings = part.map(reading => Int(reading))
    merged.merge(digest_of(shape, readings))
    all.extend(readings)
    expect_compressed(merged, all.size)
  }

  for value in -1..=16 { expect_accurate_rank(merged, all, value) }
  if not all.is_empty() { expect_accurate_quantiles(merged, all) }
}

test "long streams of very different kinds and sizes merge" {
  shape = Shape { bits: 10, k: 100 }
  var merged = Digest.new(shape), all = List<Int>()
  for at, stream in Stream.all {
    readings = stream.readings(5.pow(at), shape.bits)
    merged.merge(digest_of(shape, readings))
    all.extend(readings)
    expect_compressed(merged, all.size)
  }

  for value in 0..1024 by 7 { expect_accurate_rank(merged, all, value) }
  expect_accurate_quantiles(merged, all)
}

fn expect_loads_back(digest: Digest) {
  expect Digest.load(digest.shape, digest.save()) is some(loaded)
    and loaded.counts == digest.counts
    and (loaded.total, loaded.lowest, loaded.highest)
      == (digest.total, digest.lowest, digest.highest)
}

test "a digest loads as it was saved" (
  k: SmallFactor,
  first: SmallReading,
  rest: List<SmallReading>,
) {
  expect_loads_back(digest_of(Shape { bits: 4, k }, rest.map(reading => Int(reading)) + [first]))
}

test "a long stream's digest loads as it was saved" {
  shape = Shape { bits: each(0, 1, 10, 32), k: each(1, 50) }
  expect_loads_back(digest_of(shape, each(Stream.all).readings(1000, shape.bits)))
}

fn leaf(count: Int) -> Tree { :branch(count, :empty, :empty) }

test "parts that no readings could have led to aren't restored" {
  shape = Shape { bits: 1, k: 2 }
  expect Digest.restore(shape, 0, 1, :branch(1, leaf(2), :empty)) is not none

  (lowest, highest, counts): (Int, Int, Tree) = each(
    (0, 0, :empty),
    (0, 0, :branch(-1, leaf(2), :empty)),
    (0, 0, :branch(0, :branch(1, leaf(1), :empty), :empty)),  // too deep
    (0, 0, :branch(0, leaf(2), leaf(0))),                     // not trimmed
    (0, 0, leaf(2)),                                          // over n/k
    (0, 1, :branch(1, leaf(Int.max_value()), :empty)),
    (0, 2, :branch(1, leaf(2), :empty)),
    (1, 0, :branch(1, leaf(2), :empty)),
    (1, 1, :branch(1, leaf(2), :empty)),
    (0, 1, :branch(0, leaf(2), :empty)),
  )
  expect Digest.restore(shape, lowest, highest, counts) is none

  coarsest = Shape { bits: 1, k: 1 }
  expect Digest.restore(coarsest, 0, 0, :branch(0, leaf(2), :empty)) is none  // not compressed
  expect Digest.restore(coarsest, 0, 1, leaf(1)) is none  // One reading can't be both extremes.
}

test "no bytes make loading panic" (saved: List<u8>) {
  _ = Digest.load(Shape { bits: 4, k: 2 }, saved)
}
