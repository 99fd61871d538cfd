// The same steps for several groups, which end up on the same bins.
part of analysis

// `step` goes by the `inlier_rows` that aren't far outliers. The group counts as having the
// `counted_step`, which is another group's if its own is a worse estimate of that, or it has none.
pub data GroupCounts {
  name: Text,
  inlier_rows: Int,
  step: Step,
  counted_step: Integer,
  histogram: Histogram,
}

// A name mustn't break its line or act on the terminal.
pub fn GroupCounts.shown_name(self) -> Text { printf.replace_control_chars(@name) }

pub fn GroupCounts.rows(self) -> Int { @histogram.slots.sum() }

// Each count is the number of the group's values between its edges, and they add up to its rows.
pub spec fn GroupCounts.is_of(self, group: Group, layout: bins.Layout) -> Bool {
  @name == group.name
    and @histogram.layout == layout
    and @histogram.is_of(group.values)
    and @histogram.slots.sum() == group.values.size
    and if @step is :own(detected) { sharing.can_count_as(detected, @counted_step) }
}

// Returns why the group may show false teeth, if it may.
pub fn GroupCounts.teeth(self) -> teeth.Cause? {
  claim (result is not none)
    == (@step is :own(own)
      and not (bins.is_multiple(@histogram.layout.width, @counted_step)
        and teeth.falls_evenly(own, @counted_step, @histogram.layout)))

  teeth.find(try @step.rounding(), @counted_step, @histogram.layout)
}

// `groups` is in the order of the column's.
pub data Grouping { shared_step: Integer, groups: List<GroupCounts> }

fn GroupCounts.new(
  group: Group,
  profile: Profile,
  shared: Sharing,
  layout: bins.Layout,
) -> GroupCounts {
  claim result.is_of(group, layout)

  GroupCounts {
    name: group.name,
    inlier_rows: profile.inliers().size,
    step: profile.step,
    counted_step: shared.estimates.step_for(profile.step.rounding() else shared.coarsest),
    histogram: bins.count(layout, group.values),
  }
}

// Returns the parts' values together, in order.
fn merged(parts: [Part]) -> List<Integer> {
  claim number.is_ranked(result)
  claim every each in parts {
    every value in each.values {
      result[0].value() <= value.value() <= result[result.size - 1].value()
    }
  }

  var values = List<Integer>()
  for at, each in parts {
    invariant every done in parts[..at] {
      every value in done.values { values.has(value) }
    }

    values.extend(each.values)
  }

  if values.is_empty() { panic("some group has a value that isn't a far outlier") }
  number.sort(edit values)
  values
}

pub fn analyze_groups(source: Column, asked: Number? = none) -> Analysis {
  require not source.groups.is_empty()

  claim if asked is none { succeeds }
  claim if succeeds { result.has_width(asked, source.scale) }
  claim if succeeds {
    result.histogram.is_of(source.values) and result.histogram.slots.sum() == source.values.size
  }

  // Every group is counted on the same edges, and the width is a whole multiple of the shared step.
  claim if succeeds {
    result.grouping is some(grouping)
      and grouping.groups.size == source.groups.size
      and (every at, counts in grouping.groups {
        counts.is_of(source.groups[at], result.histogram.layout)
      })
      and bins.is_multiple(result.histogram.layout.width, grouping.shared_step)
  }

  // Only far outliers overflow, and there are at most 100 bins.
  claim if succeeds { result.histogram.layout.edges.size - 1 <= 100 }
  claim if succeeds {
    every group in source.groups {
      every value in Profile.of_group(group, source, Inliers(source.values, source)).inliers() {
        result.histogram.layout.covers(value.value())
      }
    }
  }

  together = Inliers(source.values, source)
  profiles = source.groups.map(group => Profile.of_group(group, source, together))
  shared = sharing.share(profiles) else Sharing.of_one(together.rounding())
  parts = profiles.map(each => Part {
    values: each.inliers(),
    step: each.step_or(shared.coarsest.grid.step),
  })

  usual = merged(parts)
  plan = Plan(shared, profiles)
  sample = Sample(usual, plan, source.min, source.max, parts, shared.stride)
  found = choose(sample, shared.coarsest, source, asked)
  prove every each in parts {
    every value in each.values { found.histogram.layout.covers(value.value()) }
  }

  prove every at, group in source.groups {
    parts[at].values == Profile.of_group(group, source, together).inliers()
  }

  groups = List.filled_by(
    source.groups.size,
    at => GroupCounts(source.groups[at], profiles[at], shared, found.histogram.layout),
  )
  Analysis { ..found, grouping: Grouping { shared_step: shared.step(), groups } }
}
