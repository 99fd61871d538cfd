// Decides whether a group may show false teeth in the bins that all groups share, and why.
import big { Integer }
import ./bins { Layout }
import ./grid { Grid }
import ./number
import ./rounding { Conversion, Rounding }

pub table Cause  | description: Str {
  not_a_multiple | "the width isn't a whole multiple of the step"
  uneven         | "the steps fall unevenly among the bins"
}

// The group has its `own` rounding, and counts as having the `counted` step.
pub fn find(own: Rounding, counted: Integer, layout: Layout) -> Cause? {
  claim (result is none)
    == (bins.is_multiple(layout.width, counted) and falls_evenly(own, counted, layout))

  if not Grid(counted).has(layout.width) { return :not_a_multiple }
  if falls_evenly(own, counted, layout) { return none }

  // The note gives the group's own step, so that's the cause if it drifts across the edges.
  if Grid(own.grid.step).has(layout.width) { :uneven } else { :not_a_multiple }
}

// A converted unit can be in the wrong bin though the width is a multiple of the `counted` step:
// the true one may differ from that, or the second rounding or noise may take a value across an
// edge.
pub fn falls_evenly(own: Rounding, counted: Integer, layout: Layout) -> Bool {
  Conversion { units, unit_values, .. } = own.conversion() else return true
  units_per_step = Grid(units.step).index_of(own.grid.step)
  units_per_bin = Grid(counted).index_of(layout.width).mul(units_per_step)
  edges = Grid(layout.width, through: layout.start())
  if own.meant.any(value => edges.has(value)) { return false }

  // If each bin has that many units, this is a unit's place in its bin, plus a constant.
  var places = unit_values.map(value => {
    units.index_of(units.round(value)).sub(edges.index_of(value).mul(units_per_bin))
  })

  number.sort(edit places)
  places[places.size - 1].sub(places[0]).compare(units_per_bin) < 0
}
