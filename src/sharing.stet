// Finds a step that suits several groups, each of which was rounded in its own way.
import big { Integer }
import ./grid { Grid }
import ./number
import ./profile { Profile }
import ./rounding { Rounding }

// The shared step is at most this many of the coarsest, or the bins would hide too much.
const longest_stride = 4

// A converted step is an estimate, so one within 1/50 of another is taken to be the same.
const steps_per_estimate_error = 50

// A group that has a step, and that step's rounding.
pub data Member { group: read Profile, rounding: read Rounding }

fn Member.is_converted(self) -> Bool { @rounding.evidence is :converted(_) }

// The more steps a converted group spans, the better its estimate of one is.
fn Member.steps_spanned(self) -> F64 {
  units = @rounding.conversion()?.units else panic("only a converted step is an estimate")
  values = @group.inliers()
  number.ratio(
    units.round(values[values.size - 1]).sub(units.round(values[0])),
    @rounding.grid.step,
  )
}

// The converted steps that others may count as, the best estimate first.
pub data Estimates { steps: List<Integer> = [] }

fn Estimates.new(best_first: [Member]) -> Estimates {
  var estimates = Estimates {}
  for member in best_first {
    estimates.steps.push_unique(estimates.step_for(member.rounding))
  }

  estimates
}

// Returns the step that a group with this rounding counts as having.
pub fn Estimates.step_for(self, own: Rounding) -> Integer {
  claim can_count_as(own, result)

  step = own.grid.step
  if own.evidence is not :converted(_) { return step }
  @steps.first_where(better => is_close(step, better)) else step
}

pub spec fn can_count_as(own: Rounding, step: Integer) -> Bool {
  step == own.grid.step
    or (own.evidence is :converted(_)
      and 98 * step.value() <= 100 * own.grid.step.value() <= 102 * step.value())
}

fn is_close(estimate: Integer, step: Integer) -> Bool {
  estimate.sub(step).abs().mul_int(steps_per_estimate_error).compare(step) <= 0
}

// The shared step is `stride` of the coarsest. `members` runs from the coarsest step to the finest.
pub data Sharing { members: List<Member>, estimates: Estimates, coarsest: Rounding, stride: Int }

pub fn Sharing.step(self) -> Integer { @coarsest.grid.step.mul_int(@stride) }

// Returns the least common multiple of the steps that aren't left out, in units of the first.
fn stride_for(coarsest_first: [Integer]) -> Int {
  var stride = 1
  for step in coarsest_first {
    for multiple in 1..=longest_stride / stride {
      if Grid(step).has(coarsest_first[0].mul_int(stride * multiple)) {
        stride *= multiple
        break
      }
    }
  }

  stride
}

// Returns the rounding that stands for the member's: its own, or else that of the best estimate.
fn Member.stand_in(self, estimates: Estimates, best_first: [Member]) -> Rounding {
  if not @is_converted() { return @rounding }
  step = estimates.step_for(@rounding)
  best = best_first.first_where(member => member.rounding.grid.step == step)
    else panic("each estimate is some group's own step")
  best.rounding
}

// Shares the step of a column, or of all the rows together.
pub fn Sharing.of_one(take only: Rounding) -> Sharing {
  Sharing { members: [], estimates: Estimates {}, coarsest: only, stride: 1 }
}

// Returns none if no group has a step. The sorts are stable, so the larger group wins each tie.
pub fn share(groups: [Profile]) -> Sharing? {
  claim if result is some(shared) {
    any group in groups { group.step is :own(own) and own == shared.coarsest }
  }

  var members = List<Member>()
  for group in groups {
    if group.step is :own(own) { members.push(Member { group, rounding: own }) }
  }

  members.sort_by(member => -member.group.values.size)
  best_first =
    members.filter(member => member.is_converted()).sorted_by(member => -member.steps_spanned())
  estimates = Estimates(best_first)

  members.sort_with(
    (a, b) => estimates.step_for(a.rounding).compare(estimates.step_for(b.rounding)) > 0
  )
  coarsest = (try members.first()).stand_in(estimates, best_first)
  stride = stride_for(members.map(member => estimates.step_for(member.rounding)))

  Sharing { members, estimates, coarsest, stride }
}
