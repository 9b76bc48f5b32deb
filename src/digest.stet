// A q-digest: a small summary of any number of readings. It's compressed after every change.
import ./tree { Height, Node, Tree }

// The compression factor. A larger one makes a digest larger and more accurate. Its limit bounds
// the memory that a merge and a reply can take.
pub type Factor = Int where 1 <= it <= 100_000

pub type NinePlaces = Decimal(9)
pub type Fraction = NinePlaces where 0 <= it <= 1

// Readings are from 0 to 2^bits - 1.
pub data Shape { bits: Height, k: Factor }

pub fn Shape.fits(self, reading: Int) -> Bool { 0 <= reading < tree.width(@bits) }

pub type Digest {
  pub readonly shape: Shape,
  pub readonly total: Int = 0,
  counts: Tree = :empty,

  // The extreme readings. The root's count could be anywhere in the range, so without these a
  // percentile could be a value far beyond any that was measured.
  lowest: Int = Int.max_value(),
  highest: Int = -1,
}
  claim @total >= 0, tree.sum_of_counts(@counts) == @total
  claim tree.is_capped(@counts, @shape.bits, @total / @shape.k)
  claim tree.is_compressed(@counts, @total / @shape.k)

pub fn Digest.new(shape: Shape) -> Digest { Digest { shape } }

pub fn Digest.add(edit self, reading: Int) {
  require @shape.fits(reading)
  claim @total == old @total + 1

  threshold = (@total + 1) / @shape.k

  // The threshold rises once in k readings, and only then can nodes off this reading's path fold.
  if threshold > @total / @shape.k { @counts.compress(@shape.bits, threshold) }
  @counts.insert(@shape.bits, reading, threshold)
  @total += 1
  @lowest = min(@lowest, reading)
  @highest = max(@highest, reading)
}

// Makes this the digest of its own readings and the other's together.
pub fn Digest.merge(edit self, other: Digest) {
  require other.shape == @shape
  claim @total == old @total + other.total

  @total += other.total
  @counts.absorb(@shape.bits, other.counts)
  @counts.compress(@shape.bits, @total / @shape.k)
  @lowest = min(@lowest, other.lowest)
  @highest = max(@highest, other.highest)
}

// The most that a rank can be off by. A value splits at most one node on each level above the
// leaves, each of those holds at most n/k readings, and a rank counts half of them.
pub fn Digest.error_bound(self) -> Int { (@shape.bits * (@total / @shape.k) + 1) / 2 }

// Estimates how many readings are at or below `value`.
pub fn Digest.rank(self, value: Int) -> Int {
  if value < @lowest { return 0 }
  if value >= @highest { return @total }
  split = @counts.split_at(@shape.bits, value)
  split.surely + split.maybe / 2
}

// Estimates the lowest reading that has `fraction` of the readings at or below it.
pub fn Digest.quantile(self, fraction: Fraction) -> Int {
  require @total > 0

  wanted = @total.mul_div(fraction.units, 1_000_000_000, :ceiling) else never
  var low = @lowest, high = @highest
  while low < high {
    middle = (low + high) / 2
    if @rank(middle) >= wanted { high = middle } else { low = middle + 1 }
  }

  low
}

// The nodes that have survived compression, each before its children.
pub fn Digest.nodes(self) -> List<Node> {
  claim result.sum(node => node.count) == @total

  var nodes = List<Node>()
  @counts.list_nodes(@shape.bits, 0, edit nodes)
  nodes
}
