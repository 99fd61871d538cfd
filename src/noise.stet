// Finds floating-point noise: the error in 0.09999999999999964, which was meant to be 0.1. There
// are two ways, and neither can stand in for the other.
// - `ByDigits` finds noise as README.md defines it, by each value's own digits. It needs no spread
//   among the values, so it comes first, and the far outliers and the step both go by it.
// - `ByRange` finds errors that are too short for that, as in 0.10000038, by how small they are
//   beside the range of the values. A far outlier would stretch that range, so it comes once those
//   are set aside, and only the step goes by it.
//
// Neither changes what's counted. Whatever is called `meant` is a value with its noise removed.
part noise_by_digits, noise_by_range

import big { Integer }
import ./grid { Grid }
import ./number
