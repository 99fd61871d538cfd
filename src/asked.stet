// Bins of the width that the analyst asked for, or why there can't be any.
part of analysis

// The points of `steps` are the widths that make no teeth. Lengths are in units of `scale`.
pub data Misfit { steps: Grid, length: Integer, scale: Scale, is_too_narrow: Bool }

pub type WidthError = too_many_bins | not_a_multiple(Misfit)

fn Misfit.nearest(self) -> Text {
  below = @steps.round_down(@length)
  above = @scale.show(below.add(@steps.step))
  if below.is_zero() {
    "multiple is {above}"
  } else {
    "multiples are {@scale.show(below)} and {above}"
  }
}

// Returns the words that follow the option's name.
pub fn WidthError.message(self, has_groups: Bool) -> Text {
  too_many = "take more than {widths.bin_limit} bins, which is the limit"
  :not_a_multiple(misfit) = self else return "would {too_many}."
  kind = if has_groups { "shared" } else { "rounding" }
  also = if misfit.is_too_narrow { " It would also {too_many}." } else { "" }
  "isn't a whole multiple of the {kind} step, {misfit.scale.show(misfit.steps.step)}, "
    + "so false teeth could show.{also} The nearest {misfit.nearest()}."
}

// `scale` is the sample's.
fn lay_out_asked(sample: Sample, scale: Scale, width: Number) -> bins.Layout {
  claim if succeeds { sample.suits(result) and sample.keeps_stride(result) }
  claim if succeeds { width.exact().equals(scale.exact(result.width)) }

  // The width may have more places than the values. Those mustn't go into the column's own scale,
  // which the digits of a converted step depend on.
  fine = scale.holding(width)
  unit = number.power_of_ten(fine.places - scale.places)
  length = fine.units(width)
  steps = Grid(sample.grid.step.mul_int(sample.stride).mul(unit))
  if not steps.has(length) {
    is_too_narrow = sample.span().mul(unit).compare(length.mul_int(widths.bin_limit)) >= 0
    fail WidthError.not_a_multiple(Misfit { steps, length, scale: fine, is_too_narrow })
  }

  sample.lay_out(steps.index_of(length).mul_int(sample.stride)) else fail WidthError.too_many_bins
}
