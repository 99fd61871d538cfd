// What's found of a column, or of one of its groups, before there are any bins.
import big { Integer }
import ./column { Column, Group }
import ./inliers { Inliers }
import ./noise { ByDigits }
import ./number
import ./rounding { Rounding }

// A group with fewer valid rows has no step, and no far outliers of its own.
const fewest_rows_alone = 20

// Nor has one in which up to this many rows differ from a value that has nine rows in ten.
const most_odd_rows = 19

// The rounding that a group would have alone, or why it has none.
pub type Step = own(Rounding) | too_few_rows | too_few_differ | all_the_same

pub fn Step.rounding(self) -> read Rounding? {
  if self is :own(detected) { detected } else { none }
}

// The values that aren't far outliers. They're nearly always one run, which needn't be copied.
pub type Kept = run([Integer]) | picked(List<Integer>)

// `values` has all the valid rows, in order. `meant` has the inliers that have noise, without it.
pub data Profile { values: [Integer], kept: Kept, meant: List<Integer>, step: Step }

// A small group may have none.
pub fn Profile.inliers(self) -> [Integer] {
  match @kept {
    :run(values) => values
    :picked(values) => values
  }
}

// Returns the length of its own step, if it has one.
pub fn Profile.step_or(self, otherwise: Integer) -> Integer {
  @step.rounding()?.grid.step else otherwise
}

// A whole column always has a step, even if it's only assumed.
pub fn Profile.of_column(source: Column, together: Inliers) -> Profile {
  detected = together.rounding()
  meant = detected.meant
  Profile { values: source.values, kept: :run(together.values), meant, step: :own(detected) }
}

// `together` has the inliers of all the valid rows.
pub fn Profile.of_group(group: Group, source: Column, together: Inliers) -> Profile {
  from group, source

  values = group.values
  if values.size < fewest_rows_alone { return small(values, source, together) }
  own = Inliers(values, source)
  nearly_one_value(values, own.errors, together) else varied(values, own)
}

fn small(values: [Integer], source: Column, together: Inliers) -> Profile {
  from values

  kept = together.among(values)
  meant = ByDigits(values, source.scale.one()).meant_among(kept)
  Profile { values, kept: :run(kept), meant, step: :too_few_rows }
}

// The common value is never a far outlier, and the others are if they're so among all the rows.
fn nearly_one_value(values: [Integer], errors: ByDigits, together: Inliers) -> Profile? {
  from values

  // A value that has most of the rows is the median.
  median = errors.meant_by(values[values.size / 2])
  runs = number.cut_by(values, median, median, value => errors.meant_by(value))
  odd_rows = values.size - runs.within.size
  if not (1 <= odd_rows <= most_odd_rows and 10 * odd_rows <= values.size) { return none }

  kept = together.among(runs.below) + runs.within + together.among(runs.above)
  Profile { values, meant: errors.meant_among(kept), kept: :picked(kept), step: :too_few_differ }
}

fn varied(values: [Integer], take own: Inliers) -> Profile {
  detected = own.rounding()
  meant = detected.meant
  step: Step = if detected.evidence is :single_value { :all_the_same } else { :own(detected) }
  Profile { values, kept: :run(own.values), meant, step }
}
