// Why the series fit in their arrays, and their sums in their integers, on every globe.

part of ellipsoid

proof fn ratios_are_near_one(equatorial: Int, polar: Int, ratio: Int, inverse: Int) {
  require 0 < polar <= equatorial, 9 * equatorial <= 10 * polar
  require ratio * equatorial <= polar * one < (ratio + 1) * equatorial
  require inverse * polar <= equatorial * one < (inverse + 1) * polar
  claim one / 10 * 9 <= ratio <= one, one <= inverse <= one / 9 * 10 + 10
}

// Each of the length's terms is under a quarter of the one before, and the first three shrink
// faster.
spec fn is_next_binomial(j: Int, previous: Int, term: Int) -> Bool {
  within(200 * term, 47 * magnitude(previous) + 400)
    and within(term, one)
    and (if j <= 3 { within(400 * term, 47 * magnitude(previous) + 400) })
    and (if j == 2 { within(800 * term, 47 * magnitude(previous) + 400) })
}

spec fn are_binomial(terms: Terms, count: Int) -> Bool {
  require count <= max_terms

  every j in 1..count { is_next_binomial(j, terms[j - 1], terms[j]) }
}

// The terms after one of the length's add up to under a third of it.
spec fn is_tail(j: Int, term: Int, total: Int) -> Bool {
  within(1000 * total, 308 * magnitude(term) + 3000 * (max_terms - j))
}

// In either series, a term is under half of the one before, apart from rounding.
spec fn follows(previous: Int, term: Int) -> Bool {
  within(20 * term, 9 * magnitude(previous) + 4000)
}

spec fn shrinks(terms: Terms) -> Bool {
  0 <= terms[0] <= one
    and within(terms[1], one / 8)
    and within(terms[2], one / 128)
    and within(terms[max_terms - 1], negligible - 1)
    and every j in 1..max_terms - 1 { follows(terms[j], terms[j + 1]) }
}

proof fn binomial_terms_shrink(terms: Terms) {
  require 0 <= terms[0] <= one, are_binomial(terms, max_terms)
  claim shrinks(terms)

  last_is_negligible(terms, 3)
}

// From here on, each term loses at least two bits.
proof fn last_is_negligible(terms: Terms, j: Int) {
  require are_binomial(terms, max_terms), 0 <= j < max_terms
  require within(terms[j], (negligible - 8) * (1 << (2 * (max_terms - 1 - j))) + 4)
  decreases max_terms - j
  claim within(terms[max_terms - 1], negligible - 1)

  if j < max_terms - 1 { last_is_negligible(terms, j + 1) }
}

spec fn Sums.are_within(self, carry_limit: Int, end_limit: Int) -> Bool {
  within(@carry, carry_limit) and within(@at_start, end_limit) and within(@at_end, end_limit)
}

// The sums of the terms from j on are no larger than the term before, apart from rounding.
spec fn Sums.are_bounded(self, terms: Terms, j: Int) -> Bool {
  require 1 <= j <= max_terms

  size = magnitude(terms[j - 1])
  rounding = (max_terms - j) * 4 * negligible
  if j == 1 { return @are_within(one / 14, one / 11) }
  @are_within(size * 5 / 6 + rounding, size + 64 * rounding)
    and (if j == 2 { @are_within(one / 64, one / 64) })
}

// What one step can add to the sums.
spec fn Sums.grow_slowly(self, term: Int, next: Sums) -> Bool {
  weight = magnitude(term) + magnitude(@carry) + negligible
  within(next.carry, weight)
    and within(254 * next.at_start, 256 * magnitude(@at_start) + 127 * weight)
    and within(254 * next.at_end, 256 * magnitude(@at_end) + 127 * weight)
}

proof fn products_are_bounded(unit: Int, weight: Int, fraction: Int, share: Int, peak: Int) {
  require unit == one or unit == 1 << fixed.half_bits
  require within(weight, 4 * unit), 0 <= 2 * fraction <= unit, within(peak, unit + 1)
  require share * unit <= weight * fraction < (share + 2) * unit
  claim within(2 * share, magnitude(weight) + 4), within(weight - share, magnitude(weight) + 2)
  claim within((weight - share) * peak, (magnitude(weight) + 8) * unit)
}

proof fn step_keeps_bounds(terms: Terms, j: Int, term: Int, sums: Sums, next: Sums) {
  require shrinks(terms), 1 <= j < max_terms, within(term - terms[j], 1 << dropped_bits)
  require sums.are_bounded(terms, j + 1), sums.grow_slowly(term, next)
  require if j == 1 {
    within(2 * next.carry, magnitude(term + sums.carry) + 4 * small)
  }

  claim next.are_bounded(terms, j)
}

proof fn terms_are_small(terms: Terms, j: Int) {
  require shrinks(terms), 1 <= j < max_terms
  claim within(terms[j], one / 8)

  if j > 1 { terms_are_small(terms, j - 1) }
}
