// The same steps for several groups, which end up on the same bins.
part of analysis

// A group with fewer valid rows has no step, and no far outliers of its own.
const fewest_rows_alone = 20

// `rounding` is what a group would have alone, by its `inlier_rows`. It counts as having the step
// `counted`, which may be a larger group's.
pub data Step { rounding: Rounding, inlier_rows: Int, counted: Integer }

pub data GroupCounts { name: Text, step: Step?, histogram: Histogram }

// A name mustn't break its line or act on the terminal.
pub fn GroupCounts.shown_name(self) -> Text { printf.replace_control_chars(@name) }

pub fn GroupCounts.rows(self) -> Int { @histogram.slots.sum() }

pub fn GroupCounts.may_show_teeth(self) -> Bool {
  @step is some(step) and not Grid(step.counted).has(@histogram.layout.width)
}

// Edges lie halfway between `centers`. `groups` is in the order of the column's.
pub data Grouping { shared_step: Integer, centers: Grid, groups: List<GroupCounts> }

// Returns the group's values that aren't far outliers. A small group may have none.
fn inliers_of(group: Group, source: Column) -> [Integer] {
  if group.values.size >= fewest_rows_alone { return outliers.inliers(group.values) }

  all = outliers.inliers(source.values)
  first = group.values.partition_point(value => value.compare(all[0]) < 0)
  end = group.values.partition_point(value => value.compare(all[all.size - 1]) <= 0)
  group.values[first..end]
}

// The digits of a converted step depend on the scale, so this works in the group's own.
fn rounding_of(group: Group, scale: Scale) -> Rounding? {
  if group.values.size < fewest_rows_alone { return none }

  inliers = outliers.inliers(group.values)
  one = number.power_of_ten(group.own_scale.places)
  if group.own_scale == scale { return rounding.detect(inliers, one, group.values.size) }

  own_units = Grid(number.power_of_ten(scale.places - group.own_scale.places))
  alone = inliers.map(value => own_units.index_of(value))
  rounding.detect(alone, one, group.values.size).times(own_units.step)
}

fn member_of(sorted: [Integer], detected: Rounding) -> Member {
  Member { rows: sorted.size, median: sorted[sorted.size / 2], rounding: detected }
}

// `roundings` has an item for each group.
fn share_steps(source: Column, roundings: [Rounding?]) -> Sharing {
  var members = List<Member>()
  for at, group in source.groups {
    if roundings[at] is some(own) { members.push(member_of(group.values, own)) }
  }

  if members.is_empty() {
    one = number.power_of_ten(source.scale.places)
    together = rounding.detect(outliers.inliers(source.values), one, source.values.size)
    members.push(member_of(source.values, together))
  }

  sharing.share(members)
}

pub fn analyze_groups(source: Column) -> Analysis {
  require not source.groups.is_empty()

  roundings = source.groups.map(group => rounding_of(group, source.scale))
  shared = share_steps(source, roundings)

  var parts = List<Part>(), inliers = List<Integer>()
  for at, group in source.groups {
    values = inliers_of(group, source)
    inliers.extend(values)
    parts.push(Part { values, step: (roundings[at] else shared.coarsest).grid.step })
  }

  inliers.sort_with((a, b) => a.compare(b) < 0)
  sample = Sample(inliers, shared.centers, source.min, source.max, parts, shared.stride)
  found = choose(sample, shared.coarsest, source.values)

  var groups = List<GroupCounts>()
  for at, group in source.groups {
    step = roundings[at].map(own => Step {
      rounding: own,
      inlier_rows: parts[at].values.size,
      counted: shared.steps[groups.count(earlier => earlier.step is not none)],
    })

    histogram = bins.count(found.histogram.layout, group.values)
    groups.push(GroupCounts { name: group.name, step, histogram })
  }

  Analysis {
    ..found,
    grouping: Grouping { shared_step: shared.step(), centers: shared.centers, groups },
  }
}
