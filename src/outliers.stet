// Decides which values the ordinary bins have to cover.
import big { Integer }
import ./number

// Tukey's distance for "far out", in spreads between the quartiles.
const fence_spreads = 3

// Returns the values that aren't far outliers.
//
// The quartiles can mislead, as when most values are 0 or a fifth of them are a second group. Then
// this measures the spread further out, between the eighths, the sixteenths and so on.
pub fn inliers(sorted: [Integer]) -> [Integer] {
  proved require number.is_ranked(sorted)
  claim number.is_ranked(result)

  // Only values beyond both ends of those that stay are set aside.
  claim result == within(sorted, result[0].value(), result[result.size - 1].value())

  // At least half the values stay, and they aren't all alike unless the whole column is.
  claim 2 * result.size >= sorted.size
  claim if result[0].value() == result[result.size - 1].value() { result == sorted }

  var tail = (sorted.size - 1) / 4
  while tail > 0 {
    (low, high) = (sorted[tail], sorted[sorted.size - 1 - tail])
    reach = high.sub(low).mul_int(fence_spreads)
    runs = number.cut(sorted, low.sub(reach), high.add(reach))
    if low != high and are_strays(runs.below, sorted.size) and are_strays(runs.above, sorted.size) {
      proof low.equals_by_value(high)
      prove runs.below.size <= tail and runs.above.size <= tail
      proof a_run_is_all_in_its_range(sorted, runs.below.size, sorted.size - runs.above.size)
      return runs.within
    }

    tail /= 2
  }

  sorted
}

// Returns the values whose places in `sorted` are those of the inliers among `cleaned`, which has
// the same rows without their noise.
pub fn inliers_by(cleaned: [Integer], sorted: [Integer]) -> [Integer] {
  from sorted
  proved require number.is_ranked(cleaned) and number.is_ranked(sorted)
  proved require cleaned.size == sorted.size
  claim number.is_ranked(result) and 2 * result.size >= sorted.size
  claim result == within(sorted, result[0].value(), result[result.size - 1].value())

  kept = inliers(cleaned)
  place = number.cut(cleaned, kept[0], kept[kept.size - 1]).below.size
  runs = number.cut(sorted, sorted[place], sorted[place + kept.size - 1])

  // Going by value can only add rows, so at least half still stay.
  prove runs.below.size <= place and place + kept.size <= sorted.size - runs.above.size
  proof a_run_is_all_in_its_range(sorted, runs.below.size, sorted.size - runs.above.size)
  runs.within
}

pub spec fn within(values: [Integer], low: Int, high: Int) -> [Integer] {
  values.filter(value => low <= value.value() <= high)
}

proof fn a_run_is_all_in_its_range(sorted: [Integer], first: Int, end: Int) {
  require number.is_ranked(sorted), 0 <= first < end <= sorted.size
  require first == 0 or sorted[first - 1].value() < sorted[first].value()
  require end == sorted.size or sorted[end - 1].value() < sorted[end].value()
  claim sorted[first..end] == within(sorted, sorted[first].value(), sorted[end - 1].value())

  spec low = sorted[first].value()
  spec high = sorted[end - 1].value()
  prove within(sorted[..first], low, high) == []
  prove within(sorted[end..], low, high) == []
  prove within(sorted[first..end], low, high) == sorted[first..end]
}

// The values beyond a fence are strays if they're few, or if three in four are one code such as
// -999. Such a code would be their median.
fn are_strays(beyond: [Integer], row_count: Int) -> Bool {
  if beyond.size <= max(3, row_count / 10) { return true }
  median = beyond[beyond.size / 2]
  4 * beyond.count(value => value == median) >= 3 * beyond.size
}
