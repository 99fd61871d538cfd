// Finds a converted step that a few rows lie off, such as one height that was measured in
// centimeters among those taken in inches.
part of rounding

// One valid row in this many may lie off the step.
const rows_per_stray = 20

// How far a share of the `thinned` rows may be from the same share of them all.
const thinning_error = 0.01

// Leaving rows out gives many chances of a fit, so this asks more of the levels that are `kept`
// than `converted_grid` does.
fn is_convincing(
  fit: spacing.Fit,
  kept: [Level],
  strays: Int,
  gap: Integer,
  written: Grid,
) -> Bool {
  if not can_show_conversion(kept) { return false }
  commonest = kept.max_by(level => level.rows) else panic("there are several levels")

  // Heaps at the fives lie on steps of 2.5 too, but leave every other one almost empty.
  paired = fit.paired_rows()
  fills_its_steps =
    typical_gap(kept).mul_int(2).compare(gap.mul_int(3)) <= 0 and are_well_paired(kept, paired)

  // Values that are exactly a step apart weren't rounded again, even if a stray or two lie beside
  // steps that have no rows of their own.
  even = Grid(Grid(written.step).round(gap), through: commonest.value)
  uneven = fit.rows() - rows_on(even, kept)
  fills_its_steps and surprise(min(paired, uneven), strays, fit.chance) >= least_surprise
}

// This may find that there are no strays, since it's better than `converted_grid` at counting the
// steps in a long gap.
fn converted_but_for_strays(
  sorted: [Integer],
  levels: [Level],
  exact: Grid,
  valid_rows: Int,
) -> Rounding? {
  claim if result is some(found) { found.evidence is :converted(_) and not found.ignores_noise }

  most_strays = valid_rows / rows_per_stray
  rows = rows_in(levels)

  // Spare the search if the values would seldom repeat even without the strays.
  if rows < fewest_rows_per_level * (levels.size - most_strays) { return none }

  // The second rounding's grid is coarser than `exact` if a stray has more digits.
  least_share = 1.0 - F64(most_strays) / F64(rows) - thinning_error
  written = heaped_grid(levels_of(thinned(sorted)), exact, least_share)
  range = levels[levels.size - 1].value.sub(levels[0].value)
  marks = List.filled_by(levels.size, index => spacing.Mark {
    index,
    position: number.ratio(levels[index].value.sub(levels[0].value), range),
    rows: levels[index].rows,
    has_extra_digits: not written.has(levels[index].value),
  })

  fit = try spacing.find(marks, number.ratio(written.step, range), most_strays)
  kept = fit.marks.map(mark => levels[mark.index])
  strays = rows - fit.rows()
  gap = number.scaled(range, fit.spacing.step)
  if not is_convincing(fit, kept, strays, gap, written) { return none }

  // Least squares comes first, since it gives the step that these rows would get by themselves.
  ranks = fit.marks.map(mark => fit.spacing.rank_of(mark))
  tolerance = tolerance_for(gap, written)
  all_digits = Grid(Integer.from_int(1))
  fitted = grid_near(kept, ranks, fitted_gap(kept, ranks, gap), tolerance, all_digits)
    else try grid_near(kept, ranks, gap, tolerance, all_digits)
  converted_rounding(kept, try roundest_grid(kept, ranks, fitted.step, written))
}
