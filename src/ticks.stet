// Chooses the values that the axes are labeled at.
import big { Integer }
import ./grid { Grid }
import ./number { Scale }

const round_spacings = [1, 2, 5]
const most_count_ticks = 6

// The least room between two labels, in characters.
const label_gap = 4

// Returns the spacing of the ticks on an axis of counts, which runs from 0 to `top`.
pub fn count_spacing(top: F64) -> Int {
  var decade = 1
  loop {
    for multiple in round_spacings {
      if F64(multiple * decade * most_count_ticks) >= top { return multiple * decade }
    }

    decade *= 10
  }
}

// An axis from `low` to `high` that's `characters` long.
pub data Axis { low: Integer, high: Integer, scale: Scale, characters: Int }

// Returns the points of `spacing` that are on the axis, or none if their labels would be crowded.
fn Axis.points(self, spacing: Grid) -> List<Integer>? {
  before = spacing.index_of(@low.sub_int(1))
  count = try spacing.index_of(@high).sub(before).to_int()
  if count > @characters { return none }

  points = List.filled_by(count, at => spacing.point(before.add_int(at + 1)))
  room = @characters / (count + 1) - label_gap
  if count <= 2 or points.all(point => @scale.show(point).size <= room) { points } else { none }
}

// Labels each value that the rounding allows if there's room, and otherwise round numbers.
pub fn Axis.ticks(self, rounding: Grid) -> List<Integer> {
  if @points(rounding) is some(points) { return points }

  var decade = Integer.from_int(1)
  loop {
    for multiple in round_spacings {
      if @points(Grid(decade.mul_int(multiple))) is some(points) { return points }
    }

    decade = decade.mul_int(10)
  }
}
