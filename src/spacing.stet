// Searches for the even spacing that most rows keep to, when some don't. A stray can be commoner
// than a value in the tail, so counts alone can't pick it out. This guesses the spacing from short
// runs of common values, and follows each guess outward. It only proposes, so floats are enough.

// A grain is the step of the second rounding. With just one and a half of them in a step, heaps at
// every third would pass for a spacing.
const least_grains_per_step = 1.55

// Values may miss their step by this share of it, however finely they're written.
const least_spread = 0.009

// A value is on a step if it's within this many spreads: a half, and some room for the estimate.
// Twice this has to stay within `tolerance_for` in converted.stet, which judges the proposal.
const reach = 0.55

const steps_per_run = 3
const runs_per_round = 4

// Most runs lead to the same spacing, but one may settle on a step that's slightly off.
const tries_per_spacing = 3

// A step is adjusted by up to `most_nudges` either way. Over all the steps in view, each adds up to
// this share of a spread.
const nudge_size = 1.0 / 8.0
const most_nudges = 24

// This many marks are enough to adjust a step by.
const enough_marks = 500

// Strays may crowd a few steps. A guess that misses a fifth of the rows this far out is just wrong.
const telling_radius = 24.0

// A value, at a position from 0 for the lowest to 1 for the highest. `index` counts from the
// lowest.
pub data Mark { index: Int, position: F64, rows: Int, has_extra_digits: Bool = false }

fn commonest(marks: [Mark]) -> Mark? { marks.max_by(mark => mark.rows) }

// The positions `origin` + rank × `step`, each of which was then rounded to a multiple of `grain`.
pub data Spacing { origin: F64, step: F64, grain: F64 }

fn Spacing.is_visible(self) -> Bool { @step >= max(least_grains_per_step * @grain, F64.epsilon()) }

// Returns the width of the band around a step that its value lies in.
fn Spacing.spread(self) -> F64 { max(@grain, least_spread * @step) }

pub fn Spacing.rank_of(self, mark: Mark) -> Int {
  ((mark.position - @origin) / @step).round().to_int() else panic("the spacing is visible")
}

// Extra digits give a stray away, unless the grain is only where the digits of a float run out.
fn Spacing.could_give(self, mark: Mark) -> Bool { not mark.has_extra_digits or @spread() > @grain }

fn Spacing.is_near(self, mark: Mark) -> Bool {
  distance = mark.position - @origin - F64(@rank_of(mark)) * @step
  @could_give(mark) and distance.abs() <= reach * @spread()
}

fn Spacing.explains(self, run: [Mark]) -> Bool {
  run.all(mark => @is_near(mark))
    and @rank_of(run[steps_per_run]) - @rank_of(run[0]) == steps_per_run
}

// Moves the origin to where the bands hold the most rows.
fn Spacing.centered(self, marks: [Mark]) -> Spacing {
  var phases = marks.filter(mark => @could_give(mark))
  for edit mark in phases { mark.position -= (mark.position / @step).floor() * @step }
  phases.sort_by(mark => mark.position)
  phases.append(phases.map(mark => Mark { ..mark, position: mark.position + @step }))

  // A band of a whole grain could hold two written values at each step.
  width = 0.99 * @spread()
  var origin = @origin, most_rows = 0, first = 0, rows = 0
  for last in phases {
    rows += last.rows
    while last.position - phases[first].position > width {
      rows -= phases[first].rows
      first += 1
    }

    if rows > most_rows {
      most_rows = rows
      origin = (phases[first].position + last.position) / 2.0
    }
  }

  Spacing { ..self, origin }
}

// `marks` are those on the spacing. A step converts to one value, so they have only the commonest
// at each step. `chance` is about how likely any written value is to be near a step.
pub data Fit { spacing: Spacing, marks: List<Mark>, chance: F64 }

fn Fit.new(spacing: Spacing, all: [Mark]) -> Fit {
  near = all.filter(mark => spacing.is_near(mark))
  rivals = near.chunks_by(mark => spacing.rank_of(mark))
  marks = rivals.filter_map(commonest)
  spreads = max(2.0 * reach, F64(near.size) / F64(max(marks.size, 1)))
  Fit { spacing, marks, chance: spreads * spacing.spread() / spacing.step }
}

pub fn Fit.rows(self) -> Int { @marks.sum(mark => mark.rows) }

// Counts the rows that can be paired with one on the next step. A spike adds few, and half of the
// true step has hardly any, though it holds as many rows.
pub fn Fit.paired_rows(self) -> Int {
  var rows = 0
  for at in 1..@marks.size {
    (low, high) = (@marks[at - 1], @marks[at])
    if @spacing.rank_of(high) - @spacing.rank_of(low) == 1 { rows += min(low.rows, high.rows) }
  }

  rows
}

fn Fit.score(self) -> Int { @rows() + @paired_rows() }

// Returns the spacing that fits the marks best, of those whose step is close to this one's.
fn Spacing.adjusted(self, marks: [Mark]) -> Spacing {
  steps = (marks[marks.size - 1].position - marks[0].position) / @step
  nudge = nudge_size * @spread() / steps
  sample = marks.chunks(marks.size.ceil_div(enough_marks)).filter_map(commonest)
  var fits = List<(Spacing, Int)>()
  for nudges in -most_nudges..=most_nudges {
    nudged = Spacing { ..self, step: @step + F64(nudges) * nudge }
    if not nudged.is_visible() { continue }
    fit = Fit(nudged.centered(sample), sample)
    fits.push((fit.spacing, fit.score()))
  }

  // The middle of the steps that do equally well is the likeliest to hold further out.
  top = fits.map(((_, score)) => score).max()
  best = fits.filter(((_, score)) => score == top)
  best[best.size / 2].0
}

// Adjusts the guess to ever more of the marks around its origin, until it has seen them all or has
// missed far too many rows.
fn followed(guess: Spacing, marks: [Mark], most_strays: Int) -> Spacing {
  var spacing = guess, radius = F64(steps_per_run)
  loop {
    first = marks.partition_point(mark => mark.position < guess.origin - radius * guess.step)
    end = marks.partition_point(mark => mark.position <= guess.origin + radius * guess.step)
    in_view = marks[first..end]
    spacing = spacing.adjusted(in_view)
    fit = Fit(spacing, in_view)
    missed = in_view.sum(mark => mark.rows) - fit.rows()
    is_wrong = missed > 2 * most_strays or (radius >= telling_radius and 4 * missed > fit.rows())
    if is_wrong or in_view.size == marks.size { return spacing }
    radius *= 2.0
  }
}

// Returns the spacing that has these marks on successive steps, if they're even enough.
fn guess_from(run: [Mark], grain: F64) -> Spacing? {
  step = (run[steps_per_run].position - run[0].position) / F64(steps_per_run)
  guess = Spacing { origin: run[1].position, step, grain }
  for at in 1..run.size {
    if (run[at].position - run[at - 1].position - step).abs() > 0.9 * guess.spread() { return none }
  }

  if guess.is_visible() { guess } else { none }
}

data Run { marks: List<Mark>, guess: Spacing }

fn Run.fewest_rows(self) -> Int {
  @marks.map(mark => mark.rows).min() else panic("a run has marks")
}

// Returns some even runs, the commonest first. Each round leaves out more of the rare marks, and so
// joins up runs that a stray had broken.
fn likely_runs(marks: [Mark], grain: F64) -> List<Run> {
  var common = marks.sorted_by(mark => -mark.rows), found = List<Run>()
  while common.size > steps_per_run {
    in_order = common.sorted_by(mark => mark.index)
    var runs = List<Run>()
    for first in 0..in_order.size - steps_per_run {
      run = in_order[first..=first + steps_per_run]
      if guess_from(run, grain) is some(guess) { runs.push(Run { marks: run, guess }) }
    }

    runs.sort_by_int(run => -run.fewest_rows())
    for run in runs.first_items(runs_per_round) { found.push_unique(run) }
    common.truncate(common.size * 2 / 3)
  }

  found.sorted_by(run => -run.fewest_rows())
}

// Returns the best fit that was found to leave out at most `most_strays` rows.
pub fn find(marks: [Mark], grain: F64, most_strays: Int) -> Fit? {
  fewest_rows = marks.sum(mark => mark.rows) - most_strays
  var tried = List<Spacing>(), fits = List<Fit>()
  for run in likely_runs(marks, grain) {
    if tried.count(spacing => spacing.explains(run.marks)) >= tries_per_spacing { continue }
    fit = Fit(followed(run.guess, marks, most_strays), marks)
    tried.push(fit.spacing)
    if fit.rows() >= fewest_rows { fits.push(fit) }
  }

  fits.max_by(fit => fit.score())
}
