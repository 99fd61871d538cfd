test "a grid runs on through the negative numbers" {
  grid = Grid(Integer.from_int(10), through: Integer.from_int(-7))
  expect grid.origin.to_int() == 3
  expect grid.has(Integer.from_int(-17)) and not grid.has(Integer.from_int(-13))
  expect grid.round_down(Integer.from_int(-8)).to_int() == -17
  expect grid.round(Integer.from_int(-8)).to_int() == -7
}
