// The values that aren't far outliers, and their step. Both are those that the same values would
// have alone and without floating-point noise.
import big { Integer }
import ./column { Column }
import ./grid { Grid }
import ./noise { ByDigits }
import ./number
import ./outliers
import ./rounding { Rounding }

// `values` are as they were written. `own_unit` is that of the scale that they would have alone and
// without noise, on which the digits of a converted step depend.
pub type Inliers {
  pub readonly values: [Integer],
  pub readonly errors: ByDigits,
  valid_rows: Int,
  one: Integer,
  own_unit: Integer,
}
  claim number.is_ranked(@values)

fn own_unit_of(values: [Integer], source: Column) -> Integer {
  spare = number.power_of_ten(number.spare_places)
  limits = [source.min, source.max].filter_map(limit => limit)
  var place = Grid(source.scale.one())
  for list in [limits[..], values] {
    for value in list {
      if place.step == spare { break }
      while not place.has(value) { place = Grid(number.divided(place.step, 10)) }
    }
  }

  Grid(spare).index_of(place.step)
}

// `sorted` has all the values of `source`, or those of one group.
pub fn Inliers.new(sorted: [Integer], source: Column) -> Inliers {
  proved require number.is_ranked(sorted)

  // Only values beyond both ends of those that stay are set aside, and at least half stay.
  claim result.values == outliers.within(
    sorted,
    result.values[0].value(),
    result.values[result.values.size - 1].value(),
  )
  claim 2 * result.values.size >= sorted.size

  // Without noise, those that stay aren't all alike unless all the values are.
  claim if result.errors.is_empty()
      and result.values[0].value() == result.values[result.values.size - 1].value() {
    result.values == sorted
  }

  one = source.scale.one()
  errors = ByDigits(sorted, one)
  (values, own_unit) = if errors.is_empty() {
    (outliers.inliers(sorted), own_unit_of(sorted, source))
  } else {
    cleaned = errors.removed_from(sorted)
    (outliers.inliers_by(cleaned, sorted), own_unit_of(cleaned, source))
  }

  Inliers { values, errors, valid_rows: sorted.size, one, own_unit }
}

// Returns those of the `sorted` values that aren't far outliers here.
pub fn Inliers.among(self, sorted: [Integer]) -> [Integer] {
  from sorted

  number.cut(sorted, @values[0], @values[@values.size - 1]).within
}

fn Inliers.is_own_scale(self) -> Bool { @own_unit == Integer.from_int(1) }

// Detects the rounding of a copy that has no noise in its digits, in units of `own_unit`.
fn Inliers.detect_as_if_alone(self) -> Rounding {
  own = Grid(@own_unit)
  var cleaned = @errors.removed_from(@values)
  if not @is_own_scale() { cleaned = cleaned.map(value => own.index_of(value)) }
  rounding.detect(cleaned, own.index_of(@one), @valid_rows).times(@own_unit)
}

pub fn Inliers.rounding(self) -> Rounding {
  claim result.is_true_of(@values)

  if @errors.is_among(@values) {
    return @detect_as_if_alone().ignoring_noise(@errors.meant_among(@values))
  }

  if @is_own_scale() { return rounding.detect(@values, @one, @valid_rows) }

  // The count is the same in any scale, but only because each value is a multiple of `own_unit`,
  // which isn't proved. So it's made again from the values as they were written, for the claim.
  @detect_as_if_alone().recounted(@values)
}
