// Keeps edges off values that have floating-point noise. Values are counted by their exact digits,
// so on an edge the noise would choose each one's bin, and make teeth.
import big { Integer }
import ./grid { Grid }
import ./rounding

// A column or a group, far outliers aside. `meant` has what its values with noise stand for.
pub data Noisy { values: [Integer], meant: [Integer], step: Integer }

// `points` are those halfway between steps that values with noise lie on. Edges that have any of
// them go lower by `drop`.
pub data Hazards { points: List<Integer> = [], drop: Integer = Integer.from_int(0) }

// Returns the coarsest step that the centers and the values are all on.
fn common_step(centers: Grid, values: [Integer]) -> Integer {
  rounding.grid_through(centers.origin, values + [centers.origin.add(centers.step)]).step
}

// Unless its own step is finer than that of `centers`, only some of its values are. Those with more
// decimal places than any with noise are left out, since they may not be rounded at all.
fn Noisy.finer_step(self, centers: Grid) -> Integer {
  if @step.compare(centers.step) < 0 { return @step }

  noisy_step = common_step(centers, @meant)
  var place = Integer.from_int(1)
  while Grid(place.mul_int(10)).has(noisy_step) { place = place.mul_int(10) }
  places = Grid(place, through: centers.origin)
  common_step(centers, @meant + @values.filter(value => places.has(value)))
}

// Edges belong halfway between `centers`.
pub fn find(centers: Grid, all: [Noisy]) -> Hazards {
  halfway = centers.halfway()
  var points = List<Integer>(), finest = centers.step
  for noisy in all {
    struck = noisy.meant.filter(value => halfway.has(value))
    if struck.is_empty() { continue }
    points.append(struck)

    finer = noisy.finer_step(centers)
    if finer.compare(finest) < 0 { finest = finer }
  }

  if points.is_empty() { return Hazards {} }

  // A finer group may have values that are finer still.
  meant = all.flat_map(noisy => copy noisy.meant)
  lowered = Grid(centers.step, through: halfway.origin.sub(finest.shr(1)))
  if meant.any(value => lowered.has(value)) { finest = common_step(centers, meant) }
  Hazards { points, drop: finest.shr(1) }
}

pub fn Hazards.avoided_by(self, edges: Grid) -> Grid {
  claim result.step == edges.step

  if not @points.any(point => edges.has(point)) { return edges }
  Grid(edges.step, through: edges.origin.sub(@drop))
}
