// Lemmas about rounding a float to a fraction.
part of charge

proof fn ends_are_exact(total: F64) {
  require 0.0 < total, total.is_finite()
  claim nearest_fraction(0.0 / total) == 0 and nearest_fraction(total / total) == whole

  prove total / total == 1.0
  prove nearest_fraction(1.0) == whole
}

proof fn rounding_keeps_order(earlier: F64, later: F64, total: F64) {
  require 0.0 <= earlier <= later <= total, 0.0 < total, total.is_finite()
  claim nearest_fraction(earlier / total) <= nearest_fraction(later / total)

  (low, high) = (earlier / total * F64(whole), later / total * F64(whole))
  prove 0.0 <= earlier / total <= later / total <= 1.0
  round_keeps_order(low, high)
  round_keeps_order(high, F64(whole))
}

proof fn round_keeps_order(low: F64, high: F64) {
  require 0.0 <= low <= high <= F64(whole)
  claim low.round() <= high.round()
}
