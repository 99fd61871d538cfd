// Puts the steps together: outliers, rounding, width and counts.
import ./bins { Histogram }
import ./column { Column }
import ./number
import ./outliers
import ./rounding { Rounding }
import ./widths { Candidate, Sample }

// `rounding` and `candidates` go by the `inlier_rows` that aren't far outliers, and `histogram`
// counts every valid row.
pub data Analysis {
  inlier_rows: Int,
  rounding: Rounding,
  candidates: List<Candidate>,
  chosen: Int,
  histogram: Histogram,
  toothed: Histogram?,
}

pub fn analyze(column: Column) -> Analysis {
  // The chosen width is a whole multiple of the detected step.
  claim result.histogram.layout.width.value()
    == result.histogram.layout.steps_per_bin.value() * result.rounding.grid.step.value()

  // Each count is the number of valid rows between its edges.
  claim every slot in 0..result.histogram.slots.size {
    result.histogram.slots[slot]
      == column.values.count(value => result.histogram.layout.is_in_slot(slot, value.value()))
  }

  // The counts, including overflow, add up to the valid rows.
  claim result.histogram.slots.sum() == column.values.size

  // Far outliers don't squash the picture: there are at most 100 bins, from the one that holds the
  // lowest of the other values to the one that holds the highest. So only far outliers overflow.
  claim result.histogram.layout.edges.size - 1 <= 100
  claim result.histogram.layout.just_covers(outliers.inliers(column.values))

  inliers = outliers.inliers(column.values)
  detected = rounding.detect(inliers, number.power_of_ten(column.scale.places), column.values)
  sample = Sample(inliers, detected.grid, column.min, column.max)
  candidates = sample.candidates()
  chosen = candidates.find_max_by(each => each.score) else panic("there's always a candidate")
  histogram = bins.count(candidates[chosen].histogram.layout, column.values)
  toothed = sample.toothed(histogram.layout)
  Analysis { inlier_rows: inliers.size, rounding: detected, candidates, chosen, histogram, toothed }
}
