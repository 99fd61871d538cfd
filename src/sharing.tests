fn grid_of(step: Int, origin: Int = 0) -> Grid {
  Grid(Integer.from_int(step), Integer.from_int(origin))
}

// A group's rows, which are all at the first point of its rounding but for one `steps` higher.
data Made { values: List<Integer>, rounding: Rounding }

fn Made.new(grid: Grid, take evidence: rounding.Evidence, rows: Size, steps: Int) -> Made {
  values = List.filled(rows - 1, grid.origin) + [grid.point(Integer.from_int(steps))]
  Made { values, rounding: Rounding { grid, evidence } }
}

fn exact(step: Int, rows: Size = 20, origin: Int = 0) -> Made {
  Made(grid_of(step, origin), :counted(rows), rows, 10)
}

fn converted(step: Int, rows: Size, steps: Int = 10, origin: Int = 0) -> Made {
  grid = grid_of(step, origin)
  conversion = rounding.Conversion { rows_near_grid: rows, units: grid, unit_values: [] }
  Made(grid, :converted(conversion), rows, steps)
}

data Shared { step: Integer, coarsest: Grid, estimates: Estimates }

fn shared(groups: [Made]) -> Shared {
  profiles = groups.map(group => profile.rounded_as(group.values, group.rounding))
  found = share(profiles) else panic("each group has a step")
  Shared { step: found.step(), coarsest: found.coarsest.grid, estimates: found.estimates }
}

fn shared_step(steps: List<Int>) -> Int? { shared(steps.map(step => exact(step))).step.to_int() }

test shared_step {
  [2, 5]       => 10
  [25, 10]     => 50
  [4, 5]       => 20
  [100, 254]   => 254
  [5, 7]       => 7
  [2, 3, 5]    => 15
  [2, 3, 4, 5] => 20
  [2, 5, 7]    => 14
}

type Step = Int where 1 <= it <= 30

test "the shared step is the steps' least common multiple, up to four of the coarsest" (
  first: Step,
  rest: List<Step>,
) {
  var steps: List<Int> = [first]
  for step in rest { steps.push(step) }

  coarsest_first = steps.sorted().reversed()
  var expected = 1
  for step in coarsest_first {
    multiple = expected * step / expected.gcd(step)
    if multiple <= 4 * coarsest_first[0] { expected = multiple }
  }

  expect shared_step(steps) == expected
}

fn counted(groups: [Made]) -> Text {
  estimates = shared(groups).estimates
  groups.map(group => "{estimates.step_for(group.rounding)}").join(" ")
}

test "of converted steps within 2%, the one from the most steps stands for the rest" {
  expect counted([converted(2500, 99, 10), converted(2540, 20, 11)]) == "2540 2540"
  expect counted([converted(2500, 20, 101), converted(2540, 99, 100)]) == "2500 2500"
  expect shared([converted(2540, 99, 10, 1), converted(2540, 20, 11, 2)]).coarsest
    == grid_of(2540, 2)
}

test "or the larger group's, if they span equally many" {
  expect counted([converted(2550, 30), converted(2500, 31)]) == "2500 2500"
  expect counted([converted(2450, 30), converted(2500, 31)]) == "2500 2500"
  expect counted([converted(2551, 30), converted(2500, 31)]) == "2551 2500"
  expect counted([converted(2449, 30), converted(2500, 31)]) == "2449 2500"
  expect counted([converted(2550, 30), converted(2500, 30)]) == "2550 2550"
  expect counted([converted(2580, 20), converted(2540, 30), converted(2500, 40)])
    == "2580 2500 2500"
}

test "but not if either step is exact" {
  expect counted([exact(2500, 30), converted(2540, 99)]) == "2500 2540"
  expect counted([converted(2540, 30), exact(2500, 99)]) == "2540 2500"
}

test "the largest group with the coarsest step places the edges" {
  expect shared([exact(2, 99), exact(4, 30, 1), exact(4, 31, 2), exact(4, 31, 3)]).coarsest
    == grid_of(4, 2)
  expect shared([converted(2550, 30), converted(2540, 31)]).coarsest == grid_of(2540)
}
