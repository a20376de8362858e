// Shows that a pattern's steps find a match whenever there is one, and an error for each to take.

part of patterns

// Taking the first error that fits never misses a match that a later one would have given.
pub proof fn earliest_matches_suffice(pattern: [Step], chain: [Face], count: Int) {
  require 0 <= count <= pattern.size

  claim appears_in(pattern[..count], chain) == (count <= steps_found(pattern, chain))

  if chain.size > 0 and count > 0 {
    earliest_matches_suffice(pattern, chain[..chain.size - 1], count)
    earliest_matches_suffice(pattern, chain[..chain.size - 1], count - 1)
  }
}

proof fn a_full_match_is_final(pattern: [Step], chain: [Face], count: Int) {
  require 0 <= count <= chain.size
  decreases chain.size

  claim if steps_found(pattern, chain[..count]) == pattern.size {
    depths_found(pattern, chain) == depths_found(pattern, chain[..count])
  }

  if count < chain.size {
    a_full_match_is_final(pattern, chain[..chain.size - 1], count)
  }
}

// The steps before the last can all be given errors above the cause.
pub proof fn earlier_steps_fit_above_the_cause(pattern: [Step], chain: [Face]) {
  require chain.size > 0, appears_in(pattern, chain)
  decreases chain.size

  claim cause_depth_spec(pattern, chain) is some(depth)
    and appears_in(pattern[..max(pattern.size - 1, 0)], chain[..depth])

  above = chain[..chain.size - 1]
  earliest_matches_suffice(pattern, chain, pattern.size)
  if pattern.size > 0 and appears_in(pattern, above) {
    earlier_steps_fit_above_the_cause(pattern, above)
  }
}

// Steps that all fit in the inner end of a chain each take an error there.
pub proof fn nearest_fits_stay_inside(steps: [Step], outer: [Face], inner: [Face]) {
  require appears_in(steps, inner)
  decreases inner.size

  claim identical(nearest_fits(steps, outer + inner), nearest_fits(steps, inner))
  claim nearest_fits(steps, inner).size == steps.size

  if steps.last() is some(step) and inner.last() is some(face) {
    left = if matches_spec(step, face) { steps[..steps.size - 1] } else { steps }
    above = inner[..inner.size - 1]
    earliest_matches_suffice(steps, above, steps.size)
    nearest_fits_stay_inside(left, outer, above)
  }
}
