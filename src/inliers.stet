// The values that aren't far outliers, and their step. Both are those that the same values would
// have alone and without floating-point noise.
import big { Integer }
import ./column { Column }
import ./floats { Noise }
import ./grid { Grid }
import ./number
import ./outliers
import ./rounding { Rounding }

// `values` are as they were written. `own_unit` is that of the scale that they would have alone and
// without noise, on which the digits of a converted step depend.
pub type Inliers {
  pub readonly values: [Integer],
  pub readonly noise: Noise,
  valid_rows: Int,
  one: Integer,
  own_unit: Integer,
}
  claim number.is_ranked(@values)

fn own_unit_of(values: [Integer], source: Column) -> Integer {
  spare = number.power_of_ten(number.spare_places)
  limits = [source.min, source.max].filter_map(limit => limit)
  var place = Grid(source.scale.one())
  for list in [limits[..], values] {
    for value in list {
      if place.step == spare { break }
      while not place.has(value) { place = Grid(number.divided(place.step, 10)) }
    }
  }

  Grid(spare).index_of(place.step)
}

// `sorted` has all the values of `source`, or those of one group.
pub fn Inliers.new(sorted: [Integer], source: Column) -> Inliers {
  proved require number.is_ranked(sorted)

  // Only values beyond both ends of those that stay are set aside, and at least half stay.
  claim result.values == outliers.within(
    sorted,
    result.values[0].value(),
    result.values[result.values.size - 1].value(),
  )
  claim 2 * result.values.size >= sorted.size

  one = source.scale.one()
  noise = Noise(sorted, one)
  (values, own_unit) = if noise.is_empty() {
    (outliers.inliers(sorted), own_unit_of(sorted, source))
  } else {
    cleaned = noise.removed_from(sorted)
    (outliers.inliers_by(cleaned, sorted), own_unit_of(cleaned, source))
  }

  Inliers { values, noise, valid_rows: sorted.size, one, own_unit }
}

// Returns those of the `sorted` values that aren't far outliers here.
pub fn Inliers.among(self, sorted: [Integer]) -> [Integer] {
  from sorted

  number.cut(sorted, @values[0], @values[@values.size - 1]).within
}

pub fn Inliers.rounding(self) -> Rounding {
  claim result.is_true_of(@values)

  is_own_scale = @own_unit == Integer.from_int(1)
  if is_own_scale and @noise.is_empty() { return rounding.detect(@values, @one, @valid_rows) }

  own = Grid(@own_unit)
  var cleaned = @noise.removed_from(@values)
  if not is_own_scale { cleaned = cleaned.map(value => own.index_of(value)) }
  var found = rounding.detect(cleaned, own.index_of(@one), @valid_rows).times(@own_unit)
  found.noisy.append(@noise.meant_among(@values))
  if not found.noisy.is_empty() { found.ignores_noise = true }
  if found.evidence is not :counted(_) or found.ignores_noise { return found }

  // This is the same count, but it's made from the values as they were written.
  Rounding { ..found, evidence: :counted(@values.count(value => found.grid.has(value))) }
}
