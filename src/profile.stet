// What's found of a column, or of one of its groups, before there are any bins.
import big { Integer }
import ./column { Column, Group }
import ./inliers { Inliers }
import ./noise { ByDigits }
import ./number
import ./rounding { Rounding }

// A group with fewer valid rows has no step, and no far outliers of its own.
const fewest_rows_alone = 20

// Nor has one in which up to this many rows differ from a value that has nine rows in ten.
const most_odd_rows = 19

// The rounding that a group would have alone, or why it has none.
pub type Step = own(Rounding) | too_few_rows | too_few_differ | all_the_same

pub fn Step.rounding(self) -> read Rounding? {
  if self is :own(detected) { detected } else { none }
}

// The values that aren't far outliers. They're nearly always one run, which needn't be copied.
type Kept = run([Integer]) | picked(List<Integer>)

fn Kept.values(self) -> [Integer] {
  match self {
    :run(values) => values
    :picked(values) => values
  }
}

// `values` has all the valid rows, in order. Only a group has a `name`. `meant` has the inliers
// that have noise, without it.
pub type Profile {
  pub readonly name: Str,
  pub readonly values: [Integer],
  kept: Kept,
  pub readonly meant: Frozen<List<Integer>>,
  pub readonly step: Step,
}
  claim @kept.values().is_empty() or number.is_ranked(@kept.values())

// Returns the values that aren't far outliers, in order. A small group may have none.
pub fn Profile.inliers(self) -> [Integer] { @kept.values() }

// The lowest of all their inliers is `low`, and the highest is `high`.
pub spec fn have_ends(profiles: [Profile], low: Int, high: Int) -> Bool {
  (every each in profiles {
    every value in each.inliers() { low <= value.value() <= high }
  })
    and (any each in profiles { each.inliers().size > 0 and each.inliers()[0].value() == low })
    and (any each in profiles {
      each.inliers().size > 0 and each.inliers()[each.inliers().size - 1].value() == high
    })
}

// Returns the length of its own step, if it has one.
pub fn Profile.step_or(self, otherwise: Integer) -> Integer {
  @step.rounding()?.grid.step else otherwise
}

// Returns a profile of each group, or of the whole column if it has none. `together` has the
// inliers of all the valid rows.
pub fn of_each(source: Column, together: Inliers) -> List<Profile> {
  claim if source.groups.is_empty() {
    result.size == 1
      and result[0].inliers() == together.values
      and result[0].step is :own(detected)
      and detected.is_true_of(together.values)
  } else {
    result.size == source.groups.size and every at, group in source.groups {
      result[at].name == group.name
        and result[at].values == group.values
        and result[at].inliers() == Profile.of_group(group, source, together).inliers()
    }
  }

  if source.groups.is_empty() { return [Profile.of_column(source, together)] }
  List.filled_by(source.groups.size, at => Profile.of_group(source.groups[at], source, together))
}

// A whole column always has a step, even if it's only assumed.
fn Profile.of_column(source: Column, together: Inliers) -> Profile {
  detected = together.rounding()
  meant = detected.meant
  Profile {
    name: "",
    values: source.values,
    kept: :run(together.values),
    meant,
    step: :own(detected),
  }
}

pub fn Profile.of_group(group: Group, source: Column, together: Inliers) -> Profile {
  from group, source
  claim result.name == group.name and result.values == group.values

  if group.values.size < fewest_rows_alone { return small(group, source, together) }
  own = Inliers(group.values, source)
  nearly_one_value(group, own.errors, together) else varied(group, own)
}

fn small(group: Group, source: Column, together: Inliers) -> Profile {
  from group

  kept = together.among(group.values)
  meant = Frozen.of(ByDigits(group.values, source.scale.one()).meant_among(kept))
  Profile { name: group.name, values: group.values, kept: :run(kept), meant, step: :too_few_rows }
}

// The common value is never a far outlier, and the others are if they're so among all the rows.
fn nearly_one_value(group: Group, errors: ByDigits, together: Inliers) -> Profile? {
  from group

  // A value that has most of the rows is the median.
  values = group.values
  median = errors.meant_by(values[values.size / 2])
  runs = number.cut_by(values, median, median, value => errors.meant_by(value))
  odd_rows = values.size - runs.within.size
  if not (1 <= odd_rows <= most_odd_rows and 10 * odd_rows <= values.size) { return none }

  kept = together.among(runs.below) + runs.within + together.among(runs.above)
  Profile {
    name: group.name,
    values: group.values,
    meant: Frozen.of(errors.meant_among(kept)),
    kept: :picked(kept),
    step: :too_few_differ,
  }
}

fn varied(group: Group, take own: Inliers) -> Profile {
  detected = own.rounding()
  meant = detected.meant
  step: Step = if detected.evidence is :single_value { :all_the_same } else { :own(detected) }
  Profile { name: group.name, values: group.values, kept: :run(own.values), meant, step }
}
