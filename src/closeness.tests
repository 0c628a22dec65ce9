// Whether a number differs from the expected one by at most this share of it.
pub fn is_within(found: F64, expected: F64, share: F64) -> Bool {
  (found - expected).abs() <= share * expected.abs()
}
