// Equal bins, and the counts in them. Other modules choose the step, the width and the first edge
// by statistics, and whatever they choose, the claims here hold.
import big { Integer }
import ./number

// Bins of one width, side by side. Each includes its lower edge and leaves out its upper one.
pub type Layout {
  pub readonly step: Integer,
  pub readonly steps_per_bin: Integer,
  pub readonly width: Integer,
  pub readonly edges: List<Integer>,
}
  // The width is a whole multiple of the rounding step.
  claim @step.value() >= 1 and @steps_per_bin.value() >= 1
  claim @width.value() == @steps_per_bin.value() * @step.value()
  // There's at least one bin, and every bin has that width.
  claim @edges.size >= 2
  claim every at in 0..@edges.size {
    @edges[at].value() == @edges[0].value() + at * @width.value()
  }

pub fn Layout.new(
  step: Integer,
  steps_per_bin: Integer,
  start: Integer,
  bin_count: Size,
) -> Layout {
  require step.sign() > 0, steps_per_bin.sign() > 0, bin_count >= 1
  claim result.step == step and result.steps_per_bin == steps_per_bin
  claim result.edges.size == bin_count + 1 and result.edges[0].value() == start.value()

  width = steps_per_bin.mul(step)
  var edges = List<Integer>()
  for at in 0..bin_count + 1 {
    invariant edges.size == at
    invariant every done in 0..at { edges[done].value() == start.value() + done * width.value() }

    edges.push(start.add(width.mul_int(at)))
  }

  Layout { step, steps_per_bin, width, edges }
}

pub fn Layout.bin_count(self) -> Int { @edges.size - 1 }
pub fn Layout.start(self) -> Integer { @edges[0] }
pub fn Layout.end(self) -> Integer { @edges[@edges.size - 1] }

// The first bin holds the lowest of these values and the last bin the highest, so none overflows.
pub spec fn Layout.just_covers(self, sorted: [Integer]) -> Bool {
  sorted.size >= 1
    and @is_in_slot(1, sorted[0].value())
    and @is_in_slot(@edges.size - 1, sorted[sorted.size - 1].value())
}

pub spec fn Layout.covers(self, value: Int) -> Bool {
  @edges[0].value() <= value < @edges[@edges.size - 1].value()
}

pub spec fn is_multiple(length: Integer, step: Integer) -> Bool {
  step.value() >= 1 and length.value().floor_mod(step.value()) == 0
}

// A slot is a bin or an overflow bin. Slot 0 is all that's below the first edge, and the last slot
// is all from the last edge up.
pub spec fn Layout.is_in_slot(self, slot: Int, value: Int) -> Bool {
  0 <= slot <= @edges.size
    and (slot == 0 or @edges[slot - 1].value() <= value)
    and (slot == @edges.size or value < @edges[slot].value())
}

pub spec fn Layout.in_slot(self, slot: Int, values: [Integer]) -> [Integer] {
  values.filter(value => @is_in_slot(slot, value.value()))
}

fn Layout.slot_of(self, value: Integer) -> Int {
  // Every value is in exactly one slot.
  claim @is_in_slot(result, value.value())
  claim every slot: Int {
    if @is_in_slot(slot, value.value()) { slot == result }
  }

  @edges.partition_point(edge => edge.compare(value) <= 0)
}

// No false teeth: wherever the rounding grid starts, each bin holds exactly `steps_per_bin` of its
// points. The grid's points are numbered, and `first` is the lowest one that reaches the bin.
pub proof fn bins_hold_equal_shares_of_the_grid(
  layout: Layout,
  origin: Int,
  slot: Int,
  first: Int,
  point: Int,
) {
  require 1 <= slot < layout.edges.size
  require origin + (first - 1) * layout.step.value() < layout.edges[slot - 1].value()
  require layout.edges[slot - 1].value() <= origin + first * layout.step.value()
  claim layout.is_in_slot(slot, origin + point * layout.step.value())
    == (first <= point < first + layout.steps_per_bin.value())
}

pub type Histogram { pub readonly layout: Layout, pub readonly slots: List<Int> }
  claim @slots.size == @layout.edges.size + 1

pub fn count(layout: Layout, values: [Integer]) -> Histogram {
  claim result.layout == layout

  // Each count is the number of values between that slot's edges.
  claim every slot in 0..result.slots.size {
    result.slots[slot] == values.count(value => layout.is_in_slot(slot, value.value()))
  }

  // No value is lost or counted twice.
  claim result.slots.sum() == values.size

  var slots = List.filled(layout.edges.size + 1, 0)
  for value in values { slots[layout.slot_of(value)] += 1 }

  Histogram { layout, slots }
}

// Each count is the number of these values between that slot's edges.
pub spec fn Histogram.is_of(self, values: [Integer]) -> Bool {
  every slot in 0..@slots.size {
    @slots[slot] == values.count(value => @layout.is_in_slot(slot, value.value()))
  }
}

// Adds the counts of other values, in the same bins.
pub fn Histogram.add(edit self, other: Histogram) {
  require other.layout == @layout
  claim @layout == old @layout
  claim every slot in 0..@slots.size { @slots[slot] == (old @slots)[slot] + other.slots[slot] }

  for slot, rows in other.slots { @slots[slot] += rows }
}

pub fn Histogram.below(self) -> Int { @slots[0] }
pub fn Histogram.above(self) -> Int { @slots[@slots.size - 1] }

pub proof fn overflow_is_at_the_ends(histogram: Histogram, sorted: [Integer]) {
  require number.is_ranked(sorted), histogram.is_of(sorted)

  spec layout = histogram.layout
  spec last = layout.edges.size
  claim 0 <= histogram.slots[0] <= sorted.size and 0 <= histogram.slots[last] <= sorted.size
  claim layout.in_slot(0, sorted) == sorted[..histogram.slots[0]]
  claim layout.in_slot(last, sorted) == sorted[sorted.size - histogram.slots[last]..]

  spec first = first_from(sorted, layout.edges[0].value())
  prove layout.in_slot(0, sorted[..first]) == sorted[..first]
  prove layout.in_slot(0, sorted[first..]) == []
  prove histogram.slots[0] == first

  spec end = first_from(sorted, layout.edges[last - 1].value())
  prove layout.in_slot(last, sorted[..end]) == []
  prove layout.in_slot(last, sorted[end..]) == sorted[end..]
  prove layout.in_slot(last, sorted) == sorted[end..]
  prove histogram.slots[last] == sorted.size - end
}

spec fn first_from(values: [Integer], edge: Int) -> Int {
  values.find_where(value => value.value() >= edge) else values.size
}

// Returns the counts of the ordinary bins.
pub fn Histogram.counts(self) -> [Int] {
  claim @below() + result.sum() + @above() == @slots.sum()

  @slots[1..@slots.size - 1]
}
