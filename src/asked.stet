// Bins of the width that the analyst asked for, or why there can't be any.
part of analysis

// The points of `steps` are the widths that make no teeth. Lengths are in units of `scale`.
pub data Misfit { steps: Grid, length: Integer, scale: Scale, is_too_narrow: Bool }

pub type WidthError = too_many_bins | not_a_multiple(Misfit)

fn Misfit.nearest(self) -> Text {
  below = @steps.round_down(@length)
  above = @scale.show(below.add(@steps.step))
  if below.is_zero() {
    "multiple is {above}"
  } else {
    "multiples are {@scale.show(below)} and {above}"
  }
}

// Returns the words that follow the option's name.
pub fn WidthError.message(self, has_groups: Bool) -> Text {
  too_many = "take more than {widths.bin_limit} bins, which is the limit"
  :not_a_multiple(misfit) = self else return "would {too_many}."
  kind = if has_groups { "shared" } else { "rounding" }
  also = if misfit.is_too_narrow { " It would also {too_many}." } else { "" }
  "isn't a whole multiple of the {kind} step, {misfit.scale.show(misfit.steps.step)}, "
    + "so false teeth could show.{also} The nearest {misfit.nearest()}."
}

// `scale` is the sample's.
fn lay_out_asked(sample: Sample, scale: Scale, width: Number) -> bins.Layout {
  claim if succeeds { sample.suits(result) and sample.keeps_stride(result) }
  claim if succeeds { width.exact().equals(scale.exact(result.width)) }

  // A multiple of the step is never refused if the values span at most 99 of it.
  spec step = sample.plan.centers.step.value() * sample.stride
  claim every usable: Integer, count: Int {
    if width.exact().equals(scale.exact(usable))
        and usable.value() == count * step
        and sample.fits_in(99, usable.value()) {
      succeeds
    }
  }

  // The width may have more places than the values. Those mustn't go into the column's own scale,
  // which the digits of a converted step depend on.
  fine = scale.holding(width)
  unit = number.power_of_ten(fine.places - scale.places)
  length = fine.units(width)
  prove every usable: Integer {
    width.exact().equals(scale.exact(usable)) == (length.value() == usable.value() * unit.value())
  } by {
    scale.agrees_with_finer(fine, usable, width)
  }

  steps = Grid(sample.plan.centers.step.mul_int(sample.stride).mul(unit))
  prove steps.step.value() == step * unit.value() and steps.origin.value() == 0
  prove every usable: Integer, count: Int {
    if width.exact().equals(scale.exact(usable)) and usable.value() == count * step {
      length.value() == count * steps.step.value() and steps.holds(length.value())
    }
  }

  if not steps.has(length) {
    is_too_narrow = sample.span().mul(unit).compare(length.mul_int(widths.bin_limit)) >= 0
    fail WidthError.not_a_multiple(Misfit { steps, length, scale: fine, is_too_narrow })
  }

  strides = steps.index_of(length)
  prove length.value() == strides.value() * steps.step.value()
  prove length.value() == strides.value() * step * unit.value() and unit.value() >= 1
  prove every usable: Integer {
    if width.exact().equals(scale.exact(usable)) { usable.value() == strides.value() * step }
  }

  layout = sample.lay_out(strides.mul_int(sample.stride)) else fail WidthError.too_many_bins
  prove layout.width.value() * unit.value() == length.value()
  layout
}
