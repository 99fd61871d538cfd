// Finds a step that suits several groups, each of which was rounded in its own way.
import big { Integer }
import ./grid { Grid }
import ./rounding { Rounding }

// The shared step is at most this many of the coarsest, or the bins would hide too much.
const longest_stride = 4

// A converted step is an estimate, so one within 1/50 of another is taken to be the same.
const steps_per_estimate_error = 50

// A group that has a step. `rows` counts its valid rows, and `median` is the middle one's value.
pub data Member { rows: Int, median: Integer, rounding: Rounding }

fn Member.step(self) -> Integer { @rounding.grid.step }
fn Member.is_converted(self) -> Bool { @rounding.evidence is :converted(_, _) }

// The shared step is `stride` of the coarsest. `steps` has the one that each member counts as
// having, and an edge belongs halfway between two `centers`.
pub data Sharing { steps: List<Integer>, coarsest: Rounding, centers: Grid, stride: Int }

pub fn Sharing.step(self) -> Integer { @coarsest.grid.step.mul_int(@stride) }

fn is_close(estimate: Integer, step: Integer) -> Bool {
  estimate.sub(step).abs().mul_int(steps_per_estimate_error).compare(step) <= 0
}

// `by_size` has the members' positions, the largest first.
fn counted_steps(members: [Member], by_size: [Int]) -> List<Integer> {
  var steps = members.map(member => member.step()), converted = List<Integer>()
  for at in by_size {
    if not members[at].is_converted() { continue }
    if converted.first_where(larger => is_close(steps[at], larger)) is some(larger) {
      steps[at] = larger
    } else {
      converted.push(steps[at])
    }
  }

  steps
}

// Returns the least common multiple of the steps that aren't left out, in units of the first.
fn stride_for(coarsest_first: [Integer]) -> Int {
  var stride = 1
  for step in coarsest_first {
    for multiple in 1..=longest_stride / stride {
      if Grid(step).has(coarsest_first[0].mul_int(stride * multiple)) {
        stride *= multiple
        break
      }
    }
  }

  stride
}

// Returns the member's converted unit, if one of them would lie on each edge between `centers`. The
// second rounding would then choose its side, and make teeth.
fn Member.unit_on_edges(self, counted_step: Integer, centers: Grid) -> Integer? {
  :converted(_, units) = @rounding.evidence else return none
  unit = if units.step == @step() { counted_step } else { units.step }
  if not Grid(unit.mul_int(2)).has(centers.step) { return none }

  edge = centers.round(@median).sub(centers.step.shr(1))
  if units.round(edge).sub(edge).abs().mul_int(4).compare(unit) < 0 { unit } else { none }
}

pub fn share(members: [Member]) -> Sharing {
  require not members.is_empty()

  var order = List.filled_by(members.size, at => at).sorted_by(at => -members[at].rows)
  steps = counted_steps(members, order)

  // The sort is stable, so the largest of the coarsest comes first, and its step is its own.
  order.sort_with((a, b) => steps[a].compare(steps[b]) > 0)
  stride = stride_for(order.map(at => steps[at]))
  coarsest = members[order[0]].rounding

  // As for heaps in one column, a unit that would lie on an edge goes in the bin above.
  usual = coarsest.centers()
  centers = match order.filter_map(at => members[at].unit_on_edges(steps[at], usual)).first() {
    some(unit) => Grid(usual.step, through: usual.origin.sub(unit.shr(1)))
    none => usual
  }

  Sharing { steps, coarsest, centers, stride }
}
