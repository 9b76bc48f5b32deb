// A q-digest: a small summary of any number of readings. It's compressed after every change.
import bytes { Bytes }
import ./listing
import ./tree { Height, Node, Tree }
import ./witness

// The compression factor. A larger one makes a digest larger and more accurate. Its limit bounds
// the memory that a merge and a reply can take.
pub type Factor = Int where 1 <= it <= 100_000

pub type NinePlaces = Decimal(9)
pub type Fraction = NinePlaces where 0 <= it <= 1

// Readings are from 0 to 2^bits - 1.
pub data Shape { bits: Height, k: Factor }

pub fn Shape.fits(self, reading: Int) -> Bool { 0 <= reading < tree.width(@bits) }

pub type Digest {
  pub readonly shape: Shape,
  pub readonly total: Int = 0,
  counts: Tree = :empty,

  // The extreme readings. The root's count could be anywhere in the range, so without these a
  // percentile could be a value far beyond any that was measured.
  lowest: Int = Int.max_value(),
  highest: Int = -1,

  // Every reading that was absorbed. Only the claims have this, and it takes no memory.
  pub readonly readings: ProofOnly<List<Int>> = proof_only([]),
}
  // The counts add up to the number of readings absorbed.
  claim tree.sum_of_counts(@counts) == @total, @total == @readings.size

  // A node below the root remains only if it, its parent and its sibling exceed n/k.
  claim tree.is_compressed(@counts, @total / @shape.k)

  // Memory is only held for the nodes and the paths to them.
  claim tree.is_trimmed(@counts)

  // These two give the error bound: no node above the leaves exceeds n/k, and every reading is
  // counted in a node whose range it's in.
  claim tree.is_capped(@counts, @shape.bits, @total / @shape.k)
  claim every low: Int, high: Int {
    tree.counted_within(@counts, @shape.bits, low, high) <= readings_within(@readings, low, high)
  }

  // The extremes are exact.
  claim every reading in @readings {
    0 <= @lowest <= reading <= @highest < tree.width(@shape.bits)
  }
  claim if @total > 0 {
    @readings.has(@lowest) and @readings.has(@highest)
  } else {
    @lowest == Int.max_value() and @highest == -1
  }

pub spec fn true_rank(readings: [Int], value: Int) -> Int {
  readings.count(reading => reading <= value)
}

pub spec fn readings_within(readings: [Int], low: Int, high: Int) -> Int {
  readings.count(reading => low <= reading <= high)
}

// However many readings it has absorbed, a digest stores at most 4k paths from the root.
pub proof fn stays_small(digest: Digest) {
  claim tree.branch_count(digest.counts) <= 4 * digest.shape.k * (digest.shape.bits + 1)

  tree.nodes_are_few(digest.counts, digest.shape.bits, digest.shape.k)
  tree.branches_are_few(digest.counts, digest.shape.bits)
}

pub fn Digest.new(shape: Shape) -> Digest { Digest { shape } }

pub fn Digest.add(edit self, reading: Int) {
  require @shape.fits(reading)
  claim @total == old @total + 1
  claim @readings == old @readings + [reading]

  threshold = (@total + 1) / @shape.k

  // The threshold rises once in k readings, and only then can nodes off this reading's path fold.
  if threshold > @total / @shape.k { @counts.compress(@shape.bits, threshold) }
  @counts.insert(@shape.bits, reading, threshold)
  @total += 1
  @lowest = min(@lowest, reading)
  @highest = max(@highest, reading)
  @readings = proof_only(@readings + [reading])
}

// Makes this the digest of its own readings and the other's together.
pub fn Digest.merge(edit self, other: Digest) {
  require other.shape == @shape
  claim @total == old @total + other.total
  claim @readings == old @readings + other.readings

  threshold = (@total + other.total) / @shape.k

  // As in `add`, the whole tree is only visited when the threshold rises. If it doesn't, the other
  // has under k readings, so they're all still in its leaves.
  if threshold > @total / @shape.k {
    @counts.absorb(@shape.bits, other.counts)
    @counts.compress(@shape.bits, threshold)
  } else {
    @counts.insert_leaves(@shape.bits, other.counts, threshold)
  }

  @total += other.total
  @lowest = min(@lowest, other.lowest)
  @highest = max(@highest, other.highest)
  @readings = proof_only(@readings + other.readings)
}

// The most that a rank can be off by. A value splits at most one node on each level above the
// leaves, each of those holds at most n/k readings, and a rank counts half of them.
pub fn Digest.error_bound(self) -> Int {
  claim result == (@shape.bits * (@total / @shape.k)).ceil_div(2)
  claim 0 <= 2 * result * @shape.k <= @shape.bits * @total + @shape.k
  claim if @total < @shape.k { result == 0 }

  (@shape.bits * (@total / @shape.k) + 1) / 2
}

// Estimates how many readings are at or below `value`.
pub fn Digest.rank(self, value: Int) -> Int {
  claim (result - true_rank(@readings, value)).abs() <= @error_bound()
  claim 0 <= result <= @total
  claim if true_rank(@readings, value) == 0 { result == 0 }
  claim (result == @total) == (true_rank(@readings, value) == @total)

  if value < @lowest { return 0 }
  if value >= @highest { return @total }
  split = @counts.split_at(@shape.bits, value)

  // The counts on each side of `value` are at most the readings there, which bounds the true rank.
  prove readings_within(@readings, 0, value) <= true_rank(@readings, value)
  prove readings_within(@readings, value + 1, tree.width(@shape.bits) - 1)
      + true_rank(@readings, value)
    <= @total
  split.surely + split.maybe / 2
}

// The place in sorted order, counting from 1, that a fraction of the readings reaches.
pub spec fn place(total: Int, fraction: Fraction) -> Int {
  (total * fraction.units).ceil_div(1_000_000_000)
}

// Estimates the lowest reading that has `fraction` of the readings at or below it.
pub fn Digest.quantile(self, fraction: Fraction) -> Int {
  require @total > 0

  // It isn't too low, it isn't too high, and it's within what was measured.
  claim true_rank(@readings, result) >= place(@total, fraction) - @error_bound()
  claim true_rank(@readings, result - 1) < max(place(@total, fraction), 1) + @error_bound()
  claim true_rank(@readings, result) > 0, true_rank(@readings, result - 1) < @total
  claim if fraction == 0 { true_rank(@readings, result - 1) == 0 }
  claim if fraction == 1 { true_rank(@readings, result) == @total }

  wanted = @total.mul_div(fraction.units, 1_000_000_000, :ceiling) else never
  var low = @lowest, high = @highest
  while low < high {
    invariant @lowest <= low <= high <= @highest

    // `high` is high enough, as far as the error bound can tell.
    invariant true_rank(@readings, high) >= wanted - @error_bound()
    invariant if wanted == @total { true_rank(@readings, high) == @total }

    // Nothing below `low` is.
    invariant true_rank(@readings, low - 1) < max(wanted, 1) + @error_bound()

    middle = (low + high) / 2
    if @rank(middle) >= wanted { high = middle } else { low = middle + 1 }
  }

  low
}

// The nodes that have survived compression, each before its children.
pub fn Digest.nodes(self) -> List<Node> {
  claim result.sum(node => node.count) == @total
  claim result.size <= 4 * @shape.k
  claim listing.is_well_formed(result, @shape.bits)
  claim listing.has_only_survivors(result, @shape.bits, @total / @shape.k)
  claim listing.is_detailed(result, @total / @shape.k)
  claim every low: Int, high: Int {
    if 0 <= low <= high {
      listing.listed_within(result, low, high)
        <= true_rank(@readings, high) - true_rank(@readings, low - 1)
    }
  }

  var nodes = List<Node>()
  @counts.list_nodes(@shape.bits, 0, edit nodes)
  proof tree.nodes_are_few(@counts, @shape.bits, @shape.k)
  proof tree.listed_is_well_formed(@counts, @shape.bits, 0, @shape.bits)
  proof tree.listed_nodes_survive(@counts, @shape.bits, @total / @shape.k)
  proof tree.listed_is_detailed(@counts, @shape.bits, 0, @total / @shape.k)
  prove every low: Int, high: Int {
    listing.listed_within(nodes, low, high) <= readings_within(@readings, low, high)
  } by {
    tree.listed_counts_agree(@counts, @shape.bits, 0, low, high, low, high)
  }

  nodes
}

// ## Saving a digest

data Extremes { lowest: Int, highest: Int }

Extremes is Bytes { is_saved = true }

// The counts are written after the extremes and not in one record, which would take a copy of them.
pub fn Digest.save(self) -> List<u8> {
  // A station's digest is never taken for a damaged one, and comes back with the same parts.
  claim if @total > 0 {
    Digest.load(@shape, result) is some(digest)
      and digest.has_parts(@shape, @lowest, @highest, @counts)
  }

  proof if @total > 0 { is_restored(self) }
  var saved = bytes.encode(Extremes { lowest: @lowest, highest: @highest })
  bytes.encode_deep_to(@counts, edit saved) catch _ { panic("a tree has at most 33 levels") }
  saved
}

// Returns none unless this is a saved digest of at least one reading.
pub fn Digest.load(shape: Shape, saved: [u8]) -> Digest? {
  var at = 0
  Extremes { lowest, highest } = try bytes.try_decode_at<Extremes>(saved, edit at)
  Digest.restore(shape, lowest, highest, try bytes.try_decode<Tree>(saved[at..]))
}

// These are all that a digest's answers depend on.
spec fn Digest.has_parts(self, shape: Shape, lowest: Int, highest: Int, counts: Tree) -> Bool {
  @shape == shape
    and @lowest == lowest
    and @highest == highest
    and @counts == counts
    and @total == tree.sum_of_counts(counts)
}

spec fn are_true_parts(shape: Shape, lowest: Int, highest: Int, counts: Tree) -> Bool {
  total = tree.sum_of_counts(counts)
  tree.is_capped(counts, shape.bits, total / shape.k)
    and tree.is_compressed(counts, total / shape.k)
    and tree.is_trimmed(counts)
    and total <= Int.max_value()
    and witness.fits_extremes(counts, shape.bits, lowest, highest)
}

proof fn is_restored(saved: Digest) {
  require saved.total > 0
  claim Digest.restore(saved.shape, saved.lowest, saved.highest, saved.counts) is some(digest)
    and digest.has_parts(saved.shape, saved.lowest, saved.highest, saved.counts)
    and digest.total == saved.total

  (readings, lowest, highest) = (saved.readings, saved.lowest, saved.highest)
  last = tree.width(saved.shape.bits) - 1

  // The readings meet each condition of `fits_extremes`, and the counts never exceed them.
  prove readings_within(readings, 0, lowest - 1) == 0
  prove readings_within(readings, highest + 1, last) == 0
  prove readings_within(readings, lowest + 1, last) < readings.size
  prove readings_within(readings, 0, highest - 1) < readings.size
  prove lowest == highest or readings_within(readings, lowest + 1, highest - 1) <= readings.size - 2
}

// Returns the digest that has these parts, or none if no readings could have led to them.
fn Digest.restore(shape: Shape, lowest: Int, highest: Int, take counts: Tree) -> Digest? {
  claim (result is not none) == are_true_parts(shape, lowest, highest, old counts)
  claim if result is some(digest) { digest.has_parts(shape, lowest, highest, old counts) }

  bits = shape.bits
  total = try counts.checked_total(bits)
  if not counts.is_settled(bits, total / shape.k) { return none }
  if not (0 <= lowest <= highest < tree.width(bits)) { return none }

  // No count is beyond the extremes, and each extreme can have a count of its own.
  last = tree.width(bits) - 1
  fits_extremes = counts.count_within(bits, 0, lowest - 1) == 0
    and counts.count_within(bits, highest + 1, last) == 0
    and counts.count_within(bits, lowest + 1, last) < total
    and counts.count_within(bits, 0, highest - 1) < total
    and (lowest == highest or counts.count_within(bits, lowest + 1, highest - 1) <= total - 2)
  if not fits_extremes { return none }

  proof witness.counts_explained(counts, bits, lowest, highest)
  spec readings = witness.readings_of(counts, bits, lowest, highest)
  Digest { shape, total, counts, lowest, highest, readings: proof_only(readings) }
}
