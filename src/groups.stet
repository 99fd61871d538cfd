// Each group's counts, on the bins that they all share.
part of analysis

// `step` goes by the `inlier_rows` that aren't far outliers. The group counts as having the
// `counted_step`, which is another group's if its own is a worse estimate of that, or it has none.
pub data GroupCounts {
  name: Text,
  inlier_rows: Int,
  step: Step,
  counted_step: Integer,
  histogram: Histogram,
}

// A name mustn't break its line or act on the terminal.
pub fn GroupCounts.shown_name(self) -> Text { printf.replace_control_chars(@name) }

pub fn GroupCounts.rows(self) -> Int { @histogram.slots.sum() }

// Each count is the number of the group's values between its edges, and they add up to its rows.
pub spec fn GroupCounts.is_of(self, name: Str, values: [Integer], layout: bins.Layout) -> Bool {
  @name == name
    and @histogram.layout == layout
    and @histogram.is_of(values)
    and @histogram.slots.sum() == values.size
    and if @step is :own(detected) { sharing.can_count_as(detected, @counted_step) }
}

// Returns why the group may show false teeth, if it may.
pub fn GroupCounts.teeth(self) -> teeth.Cause? {
  claim (result is not none)
    == (@step is :own(own)
      and not (bins.is_multiple(@histogram.layout.width, @counted_step)
        and teeth.falls_evenly(own, @counted_step, @histogram.layout)))

  teeth.find(try @step.rounding(), @counted_step, @histogram.layout)
}

// `groups` is in the order of the column's.
pub data Grouping { shared_step: Integer, groups: List<GroupCounts> }

fn GroupCounts.new(group: Profile, shared: Sharing, layout: bins.Layout) -> GroupCounts {
  claim result.is_of(group.name, group.values, layout)

  GroupCounts {
    name: group.name,
    inlier_rows: group.inliers().size,
    step: group.step,
    counted_step: shared.estimates.step_for(group.step.rounding() else shared.coarsest),
    histogram: bins.count(layout, group.values),
  }
}

fn Grouping.new(profiles: [Profile], shared: Sharing, layout: bins.Layout) -> Grouping {
  proved require layout.step == shared.coarsest.grid.step and shared.stride >= 1
  proved require layout.steps_per_bin.value().floor_mod(shared.stride) == 0
  claim bins.is_multiple(layout.width, result.shared_step)
  claim result.groups.size == profiles.size
  claim every at, counts in result.groups {
    counts.is_of(profiles[at].name, profiles[at].values, layout)
  }

  groups = profiles.map(group => GroupCounts(group, shared, layout))
  Grouping { shared_step: shared.step(), groups }
}
