// Decides where the edges may lie. A recorded 10 stands for all that rounds to 10, so they belong
// halfway between the points of the step, or of the coarsest step if there are groups.
//
// But a value that isn't written exactly mustn't lie on an edge, or its last digits would choose
// its bin and make teeth. So three things lower the edges, each from where the one before left
// them:
// 1. A converted unit of that same rounding, between two of its heaps.
// 2. A converted unit of a finer group.
// 3. A value with floating-point noise.
// The first two move the `centers`, and so hold for every width. The third only moves the edges of
// bins that would meet such a value. teeth.stet warns of a converted group that's still uneven.
import big { Integer }
import ./grid { Grid }
import ./profile { Profile }
import ./rounding { Rounding }
import ./sharing { Estimates, Member, Sharing }

// From this many steps in a bin, half a step is too small to see, and round edges read better.
const fine_steps_per_bin = 100

// An edge belongs halfway between two `centers`, unless it would meet one of the `hazards` there.
pub type Plan { pub readonly centers: Grid, hazards: Hazards }

// Values with noise lie on these `points`. Edges that have any of them go lower by `drop`.
data Hazards { points: List<Integer> = [], drop: Integer = Integer.from_int(0) }

pub fn Plan.new(shared: Sharing, profiles: [Profile]) -> Plan {
  claim result.centers.step == shared.coarsest.grid.step

  points = shared.coarsest.grid
  clear_of_own = lowered(points, unit_between_heaps(shared.coarsest))
  finer_units =
    shared.members.filter_map(member => unit_on_edges(member, shared.estimates, clear_of_own))
  centers = lowered(clear_of_own, finer_units.first())
  Plan { centers, hazards: Hazards(centers, profiles) }
}

pub fn are_halfway(steps_per_bin: Integer) -> Bool {
  steps_per_bin.to_int() is some(steps) and steps < fine_steps_per_bin
}

// Returns the edges of bins, one of which has `first` as the lowest of its centers.
pub fn Plan.edges(self, steps_per_bin: Integer, first: Integer) -> Grid {
  claim result.step.value() == steps_per_bin.value() * @centers.step.value()

  width = @centers.step.mul(steps_per_bin)
  if not are_halfway(steps_per_bin) { return Grid(width, through: first) }
  halfway = Grid(width, through: first.sub(@centers.step.shr(1)))
  if not @hazards.points.any(point => halfway.has(point)) { return halfway }
  Grid(width, through: halfway.origin.sub(@hazards.drop))
}

// Lowers the points by half of any `unit`, which then lies in the bin above an edge.
fn lowered(points: Grid, unit: Integer?) -> Grid {
  claim result.step == points.step

  length = unit else return points
  Grid(points.step, through: points.origin.sub(length.shr(1)))
}

fn is_even_multiple(step: Integer, unit: Integer) -> Bool { Grid(unit.mul_int(2)).has(step) }

// Returns the converted unit, if one of them lies halfway between each two heaps.
fn unit_between_heaps(detected: Rounding) -> Integer? {
  unit = try detected.conversion()?.units.step
  if is_even_multiple(detected.grid.step, unit) { unit } else { none }
}

// Returns the member's converted unit, if one of them would lie on each edge between `centers`.
fn unit_on_edges(member: Member, estimates: Estimates, centers: Grid) -> Integer? {
  (own, values) = (member.rounding, member.group.values)
  units = try own.conversion()?.units
  unit = if units.step == own.grid.step { estimates.step_for(own) } else { units.step }
  if not is_even_multiple(centers.step, unit) { return none }

  edge = centers.round(values[values.size / 2]).sub(centers.step.shr(1))
  if units.round(edge).sub(edge).abs().mul_int(4).compare(unit) < 0 { unit } else { none }
}

fn Hazards.new(centers: Grid, profiles: [Profile]) -> Hazards {
  halfway = centers.halfway()
  var points = List<Integer>(), finest = centers.step
  for each in profiles {
    struck = each.meant.filter(value => halfway.has(value))
    if struck.is_empty() { continue }
    points.append(struck)

    finer = finer_step(each, centers)
    if finer.compare(finest) < 0 { finest = finer }
  }

  if points.is_empty() { return Hazards {} }

  // A finer group may have values that are finer still.
  meant = profiles.flat_map(each => copy each.meant[..])
  moved = lowered(halfway, finest)
  if meant.any(value => moved.has(value)) { finest = common_step(centers, meant) }
  Hazards { points, drop: finest.shr(1) }
}

// Unless its own step is finer than that of `centers`, only some of its values are. Those with more
// decimal places than any with noise are left out, since they may not be rounded at all.
fn finer_step(noisy: Profile, centers: Grid) -> Integer {
  step = noisy.step_or(centers.step)
  if step.compare(centers.step) < 0 { return step }

  noisy_step = common_step(centers, noisy.meant)
  var place = Integer.from_int(1)
  while Grid(place.mul_int(10)).has(noisy_step) { place = place.mul_int(10) }
  places = Grid(place, through: centers.origin)
  common_step(centers, noisy.meant[..] + noisy.inliers().filter(value => places.has(value)))
}

// Returns the coarsest step that the centers and the values are all on.
fn common_step(centers: Grid, values: [Integer]) -> Integer {
  rounding.grid_through(centers.origin, values + [centers.origin.add(centers.step)]).step
}
