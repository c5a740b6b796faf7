// Facts about multiplying whole numbers by one factor, which the prover has to be pointed to.

pub proof fn keeps_order(a: Int, b: Int, factor: Int) {
  require factor >= 1
  claim (a * factor < b * factor) == (a < b) and (a * factor < 0) == (a < 0)
}

pub proof fn factor_cancels(a: Int, b: Int, factor: Int) {
  require a >= 0 and b >= 1 and factor >= 1
  claim (a * factor) / (b * factor) == a / b
}

// How much two ranges have in common grows by the factor.
pub proof fn multiplies_overlap(start_a: Int, end_a: Int, start_b: Int, end_b: Int, factor: Int) {
  require factor >= 1
  claim max(0, min(end_a * factor, end_b * factor) - max(start_a * factor, start_b * factor))
    == max(0, min(end_a, end_b) - max(start_a, start_b)) * factor
}
