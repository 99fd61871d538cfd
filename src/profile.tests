// Returns the profile of sorted values with no far outliers, as if they had this rounding.
pub fn rounded_as(values: [Integer], take detected: Rounding) -> Profile {
  Profile { name: "", values, kept: :run(values), meant: detected.meant, step: :own(detected) }
}
