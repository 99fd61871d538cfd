// Finds a step that only some of the values were rounded to. One reading of 12.3 among multiples of
// 5 makes the exact step 0.1, but the others would still make a comb.
part of rounding

// A step grows by one prime at a time, because multiples of 5 would pass for heaps at the tens if
// they were compared with whole numbers. 3 is for quarter hours, 7 for weeks and 127 for 2.54 cm.
const step_factors = [5, 2, 3, 7, 127]

// Heaps matter if at least this share of the rows were rounded to them.
const faintest_share = 0.05

// Heaps have to be less likely than e^-7, about 1 in 1,000, to come by chance.
const least_surprise = 7.0

// Fewer heaps than this may be real peaks, unless they hold nearly all of the rows.
const fewest_heaps = 6

// A step with any other prime, as 1.852 has 463, has to show in the gaps between that many common
// values. They're sought among this many of the commonest, since some of those may be strays.
const common_levels = 48

fn rows_in(levels: [Level]) -> Int { levels.sum(level => level.rows) }

fn rows_on(points: Grid, levels: [Level]) -> Int {
  levels.sum(level => if points.has(level.value) { level.rows } else { 0 })
}

// Chernoff's bound: so many hits come by chance with a probability under e^-surprise.
fn surprise(hits: Int, misses: Int, chance: F64) -> F64 {
  tries = F64(hits + misses)
  if F64(hits) <= chance * tries { return 0.0 }
  [(hits, chance), (misses, 1.0 - chance)].sum(((seen, share)) => {
    if seen == 0 { 0.0 } else { F64(seen) * (F64(seen) / (tries * share)).ln() }
  })
}

// `coarser` has one in every `factor` points of the grid that `levels` lie on. `all_rows` also
// counts the rows that aren't on that grid.
fn are_heaped(levels: [Level], coarser: Grid, factor: Int, all_rows: Int) -> Bool {
  heaps =
    levels.filter_map(level => if coarser.has(level.value) { level.rows } else { none }).sorted()
  [.., third, second, tallest] = heaps else return false

  // A spike or two, as at 0 and 100%, isn't rounding. Leaving out the tallest heap altogether also
  // allows for a range such as 0 to 10, which has more even values than odd ones.
  spikes = tallest + second - third
  hits = heaps.sum() - spikes
  misses = rows_in(levels) - heaps.sum()
  excess = F64(hits) - F64(misses) / F64(factor - 1)
  excess >= faintest_share * F64(all_rows - spikes)
    and surprise(hits, misses, 1.0 / F64(factor)) >= least_surprise
    and (heaps.size >= fewest_heaps or is_nearly_all(hits, all_rows - spikes))
}

fn next_coarser(levels: [Level], current: Grid, all_rows: Int, least_share: F64) -> Grid? {
  commonest = try levels.max_by(level => level.rows)
  anchors = [current.origin, commonest.value]
  for factor in step_factors {
    for anchor in anchors {
      coarser = Grid(current.step.mul_int(factor), through: anchor)
      if are_heaped(levels, coarser, factor, all_rows)
          and F64(rows_on(coarser, levels)) >= least_share * F64(all_rows) {
        return coarser
      }
    }
  }

  none
}

fn has_unusual_prime(factor: Integer) -> Bool {
  require factor.sign() > 0

  var rest = factor
  for prime in step_factors {
    while Grid(Integer.from_int(prime)).has(rest) { rest = divided(rest, prime) }
  }

  rest != Integer.from_int(1)
}

// Returns the grid that holds the most rows, since one group may skip steps that the others fill.
fn next_unusual(levels: [Level], current: Grid, all_rows: Int) -> Grid? {
  common = levels.sorted_by(level => -level.rows)
  var tried = List<Grid>(), heaped = List<Grid>()
  for end in fewest_heaps..=min(common.size, common_levels) {
    group = common[end - fewest_heaps..end].map(level => level.value)
    coarser = grid_through(group[0], group)
    factor = Grid(current.step).index_of(coarser.step)
    if tried.has(coarser) or not has_unusual_prime(factor) { continue }
    tried.push(coarser)

    // A factor that's too large for an Int leaves even less to chance.
    if are_heaped(levels, coarser, factor.to_int() else Int.max_value(), all_rows) {
      heaped.push(coarser)
    }
  }

  heaped.max_by(coarser => rows_on(coarser, levels))
}

// Returns the coarsest part of `exact` that the levels heap up on, by `step_factors` alone, which
// may be all of it. It holds `least_share` of their rows, or more.
fn heaped_grid(take levels: List<Level>, exact: Grid, least_share: F64 = 0.0) -> Grid {
  all_rows = rows_in(levels)
  var current = exact
  while next_coarser(levels, current, all_rows, least_share) is some(coarser) {
    levels.retain(level => coarser.has(level.value))
    current = coarser
  }

  current
}

// Returns the coarsest part of `exact` that the values heap up on, if it takes an unusual factor.
// Look for a conversion first, or a run of its values that are equally far apart passes for heaps.
fn unusually_heaped_grid(sorted: [Integer], exact: Grid) -> Grid? {
  sample = thinned(sorted)
  var levels = levels_of(sample)
  var current = try next_unusual(levels, exact, sample.size)
  loop {
    levels.retain(level => current.has(level.value))
    current = next_coarser(levels, current, sample.size, 0.0)
      else next_unusual(levels, current, sample.size)
      else return current
  }
}
