// The same steps for several groups, which end up on the same bins.
part of analysis

// A group with fewer valid rows has no step, and no far outliers of its own.
const fewest_rows_alone = 20

// `rounding` is what a group would have alone, by its `inlier_rows`. It counts as having the step
// `counted`, which may be another group's.
pub data Step { rounding: Rounding, inlier_rows: Int, counted: Integer }

// A converted unit can be in the wrong bin though the width is a multiple of the `counted` step:
// the true one may differ from that, or the second rounding may take a value across an edge.
fn Step.falls_evenly(self, layout: bins.Layout) -> Bool {
  :converted(_, units) = @rounding.evidence else return true
  units_per_step = Grid(units.step).index_of(@rounding.grid.step)
  units_per_bin = Grid(@counted).index_of(layout.width).mul(units_per_step)
  edges = Grid(layout.width, through: layout.start())

  // If each bin has that many units, this is a unit's place in its bin, plus a constant.
  var places = @rounding.unit_values.map(value => {
    units.index_of(units.round(value)).sub(edges.index_of(value).mul(units_per_bin))
  })

  places.sort_with((a, b) => a.compare(b) < 0)
  places[places.size - 1].sub(places[0]).compare(units_per_bin) < 0
}

// A group has no step if it's small, or if its values are all the same.
pub data GroupCounts { name: Text, step: Step?, histogram: Histogram }

// A name mustn't break its line or act on the terminal.
pub fn GroupCounts.shown_name(self) -> Text { printf.replace_control_chars(@name) }

pub fn GroupCounts.rows(self) -> Int { @histogram.slots.sum() }
pub fn GroupCounts.is_small(self) -> Bool { @rows() < fewest_rows_alone }

// Each count is the number of the group's values between its edges, and they add up to its rows.
pub spec fn GroupCounts.is_of(self, group: Group, layout: bins.Layout) -> Bool {
  @name == group.name
    and @histogram.layout == layout
    and @histogram.is_of(group.values)
    and @histogram.slots.sum() == group.values.size
    and if @step is some(step) { sharing.can_count_as(step.rounding, step.counted) }
}

pub fn GroupCounts.may_show_teeth(self) -> Bool {
  claim result
    == (@step is some(step)
      and not (bins.is_multiple(@histogram.layout.width, step.counted)
        and step.falls_evenly(@histogram.layout)))

  step = @step else return false
  not (Grid(step.counted).has(@histogram.layout.width) and step.falls_evenly(@histogram.layout))
}

// Edges lie halfway between `centers`. `groups` is in the order of the column's.
pub data Grouping { shared_step: Integer, centers: Grid, groups: List<GroupCounts> }

// Returns the group's values that aren't far outliers. A small group may have none.
fn inliers_of(group: Group, source: Column) -> [Integer] {
  if group.values.size >= fewest_rows_alone { return outliers.inliers(group.values) }

  all = outliers.inliers(source.values)
  first = group.values.partition_point(value => value.compare(all[0]) < 0)
  end = group.values.partition_point(value => value.compare(all[all.size - 1]) <= 0)
  group.values[first..end]
}

// The digits of a converted step depend on the scale, so this works in the group's own.
fn rounding_of(group: Group, scale: Scale) -> Rounding? {
  if group.values.size < fewest_rows_alone { return none }

  inliers = outliers.inliers(group.values)
  if inliers[0] == inliers[inliers.size - 1] { return none }

  one = number.power_of_ten(group.own_scale.places)
  if group.own_scale == scale { return rounding.detect(inliers, one, group.values.size) }

  own_units = Grid(number.power_of_ten(scale.places - group.own_scale.places))
  alone = inliers.map(value => own_units.index_of(value))
  rounding.detect(alone, one, group.values.size).times(own_units.step)
}

fn member_of(sorted: [Integer], detected: Rounding) -> Member {
  inliers = outliers.inliers(sorted)
  ends = (inliers[0], inliers[inliers.size - 1])
  Member { rows: sorted.size, median: sorted[sorted.size / 2], ends, rounding: detected }
}

// `roundings` has an item for each group.
fn share_steps(source: Column, roundings: [Rounding?]) -> Sharing {
  var members = List<Member>()
  for at, group in source.groups {
    if roundings[at] is some(own) { members.push(member_of(group.values, own)) }
  }

  if members.is_empty() {
    one = number.power_of_ten(source.scale.places)
    together = rounding.detect(outliers.inliers(source.values), one, source.values.size)
    members.push(member_of(source.values, together))
  }

  sharing.share(members)
}

fn GroupCounts.new(
  group: Group,
  own: Rounding?,
  shared: Sharing,
  layout: bins.Layout,
) -> GroupCounts {
  claim result.is_of(group, layout)

  step = own.map(detected => Step {
    rounding: detected,
    inlier_rows: outliers.inliers(group.values).size,
    counted: shared.estimates.step_for(detected),
  })

  GroupCounts { name: group.name, step, histogram: bins.count(layout, group.values) }
}

// Returns the parts' values together, in order.
fn merged(parts: [Part]) -> List<Integer> {
  claim number.is_ranked(result)
  claim every each in parts {
    every value in each.values {
      result[0].value() <= value.value() <= result[result.size - 1].value()
    }
  }

  var values = List<Integer>()
  for at, each in parts {
    invariant every done in parts[..at] {
      every value in done.values { values.has(value) }
    }

    values.extend(each.values)
  }

  if values.is_empty() { panic("some group has a value that isn't a far outlier") }
  values.sort_with((a, b) => a.compare(b) < 0)
  values
}

pub fn analyze_groups(source: Column, asked: Number? = none) -> Analysis {
  require not source.groups.is_empty()

  claim if asked is none { succeeds }
  claim if succeeds { result.has_width(asked, source.scale) }
  claim if succeeds {
    result.histogram.is_of(source.values) and result.histogram.slots.sum() == source.values.size
  }

  // Every group is counted on the same edges, and the width is a whole multiple of the shared step.
  claim if succeeds {
    result.grouping is some(grouping)
      and grouping.groups.size == source.groups.size
      and (every at, counts in grouping.groups {
        counts.is_of(source.groups[at], result.histogram.layout)
      })
      and bins.is_multiple(result.histogram.layout.width, grouping.shared_step)
  }

  // Only far outliers overflow, and there are at most 100 bins.
  claim if succeeds { result.histogram.layout.edges.size - 1 <= 100 }
  claim if succeeds {
    every group in source.groups {
      every value in inliers_of(group, source) { result.histogram.layout.covers(value.value()) }
    }
  }

  roundings = source.groups.map(group => rounding_of(group, source.scale))
  shared = share_steps(source, roundings)
  parts = List.filled_by(source.groups.size, at => Part {
    values: inliers_of(source.groups[at], source),
    step: (roundings[at] else shared.coarsest).grid.step,
  })

  inliers = merged(parts)
  sample = Sample(inliers, shared.centers, source.min, source.max, parts, shared.stride)
  found = choose(sample, shared.coarsest, source, asked)
  groups = List.filled_by(
    source.groups.size,
    at => GroupCounts(source.groups[at], roundings[at], shared, found.histogram.layout),
  )
  Analysis {
    ..found,
    grouping: Grouping { shared_step: shared.step(), centers: shared.centers, groups },
  }
}
