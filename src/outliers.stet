// Decides which values the ordinary bins have to cover.
import big { Integer }

// Tukey's distance for "far out", in spreads between the quartiles.
const fence_spreads = 3

// Returns the values that aren't far outliers. Unless all the values are the same, they include two
// different ones.
//
// The quartiles can mislead, as when most values are 0 or a fifth of them are a second group. Then
// this measures the spread further out, between the eighths, the sixteenths and so on.
pub fn inliers(sorted: [Integer]) -> [Integer] {
  var tail = (sorted.size - 1) / 4
  while tail > 0 {
    (low, high) = (sorted[tail], sorted[sorted.size - 1 - tail])
    reach = high.sub(low).mul_int(fence_spreads)
    (low_fence, high_fence) = (low.sub(reach), high.add(reach))
    first = sorted.partition_point(value => value.compare(low_fence) < 0)
    end = sorted.partition_point(value => value.compare(high_fence) <= 0)
    if low != high
        and are_strays(sorted[..first], sorted.size)
        and are_strays(sorted[end..], sorted.size) {
      return sorted[first..end]
    }

    tail /= 2
  }

  sorted
}

// The values beyond a fence are strays if they're few, or are all one code such as -999.
fn are_strays(beyond: [Integer], row_count: Int) -> Bool {
  beyond.size <= max(3, row_count / 10) or beyond[0] == beyond[beyond.size - 1]
}
