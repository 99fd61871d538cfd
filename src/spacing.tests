// Whole inches from 0 to 16 as millimeters, with 10 rows each.
const inches = [0, 25, 51, 76, 102, 127, 152, 178, 203, 229, 254, 279, 305, 330, 356, 381, 406]

// Adds each stray's millimeters and rows, and returns the millimeters that the search leaves out.
fn left_out(strays: [(Int, Int)], most_strays: Int) -> List<Int>? {
  all = (inches.map(value => (value, 10)) + strays).sorted()
  (low, high) = (all[0].0, all[all.size - 1].0)
  marks = List.filled_by(all.size, index => {
    Mark { index, position: F64(all[index].0 - low) / F64(high - low), rows: all[index].1 }
  })

  fit = try find(marks, 1.0 / F64(high - low), most_strays)
  marks.filter(mark => not fit.marks.has(mark)).map(mark => all[mark.index].0)
}

test "just the marks that are off the spacing are left out" {
  expect left_out([], 8) == []
  expect left_out([(-90, 1), (128, 1), (190, 1), (420, 1)], 8) == [-90, 128, 190, 420]
}

test "a stray may be the commonest value, and doesn't halve the step from halfway between two" {
  expect left_out([(216, 15)], 15) == [216]
}

test "there may be a stray in every gap" {
  strays = inches.map(value => value + 9)
  expect left_out(strays.map(value => (value, 1)), strays.size) == strays
}

test "there's no fit with too many strays" {
  expect left_out([(190, 8)], 8) == [190]
  expect left_out([(190, 9)], 8) is none
}
