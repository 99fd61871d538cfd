// Puts the steps together: outliers, rounding, width and counts. A column with no groups goes the
// same way as one group that has all of its rows.
part asked, groups

import big { Integer }
import printf
import ./bins { Histogram }
import ./column { Column }
import ./grid { Grid }
import ./inliers { Inliers }
import ./number { Number, Scale }
import ./profile { Profile, Step }
import ./rounding { Rounding }
import ./sharing { Sharing }
import ./teeth
import ./widths { Candidate, Sample }
import ./written

// The widths that were tried. `toothed` has bins that aren't a multiple of the step.
pub data Comparison { candidates: List<Candidate>, chosen: Int, toothed: Histogram? }

// `rounding` and `comparison` go by the `inlier_rows` that aren't far outliers, and `histogram`
// counts every valid row. With a `grouping`, the edges go by `rounding`, the coarsest group's.
// Nothing is compared if a width was asked for.
pub data Analysis {
  inlier_rows: Int,
  rounding: Rounding,
  comparison: Comparison?,
  histogram: Histogram,
  grouping: Grouping?,
}

// The bins are exactly as wide as the decimal that was `asked` for, if any was.
pub spec fn Analysis.has_width(self, asked: Number?, scale: Scale) -> Bool {
  if asked is some(width) { width.exact().equals(scale.exact(@histogram.layout.width)) }
}

// Returns the bins that suit the sample best.
fn compare_widths(sample: Sample) -> (bins.Layout, Comparison?) {
  claim sample.suits(result.0) and sample.keeps_stride(result.0)

  candidates = sample.candidates()
  chosen = candidates.find_max_by(each => each.score) else panic("there's always a candidate")
  layout = candidates[chosen].histogram.layout
  (layout, Comparison { candidates, chosen, toothed: sample.toothed(layout) })
}

// Returns bins of the `asked` width, or else those that suit the sample best.
fn choose(sample: Sample, scale: Scale, asked: Number?) -> (bins.Layout, Comparison?) {
  claim if asked is none { succeeds }
  claim if succeeds { sample.suits(result.0) and sample.keeps_stride(result.0) }
  claim if succeeds and asked is some(width) { width.exact().equals(scale.exact(result.0.width)) }

  match asked {
    some(width) => (lay_out_asked(sample, scale, width), none)
    none => compare_widths(sample)
  }
}

// Any `asked` width has to be above zero.
pub fn analyze(source: Column, asked: Number? = none) -> Analysis {
  // Only a width that was asked for can be refused. If it isn't, the bins are exactly that wide.
  claim if asked is none { succeeds }
  claim if succeeds { result.has_width(asked, source.scale) }

  // The width is a whole multiple of the detected step.
  claim if succeeds {
    result.histogram.layout.width.value()
      == result.histogram.layout.steps_per_bin.value() * result.rounding.grid.step.value()
  }

  // Each count is the number of valid rows between its edges.
  claim if succeeds {
    every slot in 0..result.histogram.slots.size {
      result.histogram.slots[slot]
        == source.values.count(value => result.histogram.layout.is_in_slot(slot, value.value()))
    }
  }

  // The counts, including overflow, add up to the valid rows.
  claim if succeeds { result.histogram.slots.sum() == source.values.size }

  // Every group is counted on the same edges, and the width is a whole multiple of the shared step.
  claim if succeeds and not source.groups.is_empty() {
    result.grouping is some(grouping)
      and grouping.groups.size == source.groups.size
      and (every at, counts in grouping.groups {
        counts.is_of(source.groups[at].name, source.groups[at].values, result.histogram.layout)
      })
      and bins.is_multiple(result.histogram.layout.width, grouping.shared_step)
  }

  // Only far outliers overflow, and there are at most 100 bins. Without groups, they run from the
  // one that holds the lowest of the other values to the one that holds the highest. That far
  // outliers are found is only tested.
  claim if succeeds { result.histogram.layout.edges.size - 1 <= 100 }
  claim if succeeds and source.groups.is_empty() {
    result.histogram.layout.just_covers(Inliers(source.values, source).values)
  }

  claim if succeeds {
    every group in source.groups {
      every value in Profile.of_group(group, source, Inliers(source.values, source)).inliers() {
        result.histogram.layout.covers(value.value())
      }
    }
  }

  // The note's count of a column's values that are multiples of the step is exact, noise aside.
  claim if succeeds and source.groups.is_empty() {
    result.grouping is none
      and result.inlier_rows == Inliers(source.values, source).values.size
      and result.rounding.is_true_of(Inliers(source.values, source).values)
  }

  together = Inliers(source.values, source)
  profiles = profile.of_each(source, together)
  shared = sharing.share(profiles) else Sharing.of_one(together.rounding())
  sample = Sample(profiles, shared, source.min, source.max)
  (layout, comparison) = choose(sample, source.scale, asked)
  prove every each in profiles {
    every value in each.inliers() { layout.covers(value.value()) }
  }

  prove every at, group in source.groups {
    profiles[at].inliers() == Profile.of_group(group, source, together).inliers()
  }

  Analysis {
    inlier_rows: sample.rows,
    rounding: shared.coarsest,
    comparison,
    histogram: bins.count(layout, source.values),
    grouping: if source.groups.is_empty() { none } else { Grouping(profiles, shared, layout) },
  }
}

// The cell's decimal is at or above the slot's lower edge, and below its upper one.
pub spec fn is_written_in_slot(cell: [u8], layout: bins.Layout, slot: Int, scale: Scale) -> Bool {
  value = written.meaning(cell)
  0 <= slot <= layout.edges.size
    and (slot == 0 or not value.is_below(scale.exact(layout.edges[slot - 1])))
    and (slot == layout.edges.size or value.is_below(scale.exact(layout.edges[slot])))
}

// This joins the claims of `column.read` and the analysis, for a column or a group: each count is
// the number of valid cells whose digits, as they were written, lie between that slot's edges.
pub proof fn counts_go_by_the_written_digits(
  values: [Integer],
  scale: Scale,
  cells: [List<u8>],
  histogram: Histogram,
  slot: Int,
) {
  require column.are_values_of(values, scale, cells),
    histogram.is_of(values),
    0 <= slot < histogram.slots.size

  spec layout = histogram.layout
  claim histogram.slots[slot] == cells.count(cell => is_written_in_slot(cell, layout, slot, scale))

  prove every unsorted: List<Integer> {
    if is_permutation(values, unsorted) and column.are_units_of(unsorted, scale, cells) {
      histogram.slots[slot] == cells.count(cell => is_written_in_slot(cell, layout, slot, scale))
    }
  } by {
    units_fall_as_their_cells_do(unsorted, cells, layout, slot, scale)
  }
}

proof fn units_fall_as_their_cells_do(
  values: [Integer],
  cells: [List<u8>],
  layout: bins.Layout,
  slot: Int,
  scale: Scale,
) {
  require column.are_units_of(values, scale, cells), 0 <= slot <= layout.edges.size
  claim values.count(value => layout.is_in_slot(slot, value.value()))
    == cells.count(cell => is_written_in_slot(cell, layout, slot, scale))
  decreases values.size

  if values.size > 0 {
    spec last = values.size - 1
    spec (as_written, in_units) = (written.meaning(cells[last]), scale.exact(values[last]))
    if slot > 0 {
      written.equals_can_stand_in(as_written, in_units, scale.exact(layout.edges[slot - 1]))
    }

    if slot < layout.edges.size {
      written.equals_can_stand_in(as_written, in_units, scale.exact(layout.edges[slot]))
    }

    prove layout.is_in_slot(slot, values[last].value())
      == is_written_in_slot(cells[last], layout, slot, scale)
    units_fall_as_their_cells_do(values[..last], cells[..last], layout, slot, scale)
  }
}
