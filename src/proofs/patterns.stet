// Shows that taking the first error that fits finds a match whenever there is one, and that
// `hides_spec` says just when one pattern leaves another nothing to match.

part of patterns

// Taking the first error that fits never misses a match that a later one would have given.
pub proof fn earliest_matches_suffice(pattern: [Step], chain: [Face], count: Int) {
  require 0 <= count <= pattern.size

  claim appears_in(pattern[..count], chain) == (count <= steps_found(pattern, chain))

  if chain.size > 0 and count > 0 {
    earliest_matches_suffice(pattern, chain[..chain.size - 1], count)
    earliest_matches_suffice(pattern, chain[..chain.size - 1], count - 1)
  }
}

proof fn a_full_match_is_final(pattern: [Step], chain: [Face], count: Int) {
  require 0 <= count <= chain.size
  decreases chain.size

  claim if steps_found(pattern, chain[..count]) == pattern.size {
    depths_found(pattern, chain) == depths_found(pattern, chain[..count])
  }

  if count < chain.size {
    a_full_match_is_final(pattern, chain[..chain.size - 1], count)
  }
}

// The steps before the last can all be given errors above the cause.
pub proof fn earlier_steps_fit_above_the_cause(pattern: [Step], chain: [Face]) {
  require chain.size > 0, appears_in(pattern, chain)
  decreases chain.size

  claim cause_depth_spec(pattern, chain) is some(depth)
    and appears_in(pattern[..max(pattern.size - 1, 0)], chain[..depth])

  above = chain[..chain.size - 1]
  earliest_matches_suffice(pattern, chain, pattern.size)
  if pattern.size > 0 and appears_in(pattern, above) {
    earlier_steps_fit_above_the_cause(pattern, above)
  }
}

// Steps that all fit in the inner part of a chain each take an error there.
pub proof fn nearest_fits_stay_inside(steps: [Step], outer: [Face], inner: [Face]) {
  require appears_in(steps, inner)
  decreases inner.size

  claim identical(nearest_fits(steps, outer + inner), nearest_fits(steps, inner))
  claim nearest_fits(steps, inner).size == steps.size

  if steps.last() is some(step) and inner.last() is some(face) {
    left = if matches_spec(step, face) { steps[..steps.size - 1] } else { steps }
    above = inner[..inner.size - 1]
    earliest_matches_suffice(steps, above, steps.size)
    nearest_fits_stay_inside(left, outer, above)
  }
}

// A pattern that hides another matches every chain that the other does, so refusing the later rule
// takes nothing from a user.
pub proof fn hidden_patterns_add_nothing(general: [Step], specific: [Step], chain: [Face]) {
  require hides_spec(general, specific), appears_in(specific, chain)
  decreases chain.size

  claim appears_in(general, chain)

  if general.size > 0 {
    above = chain[..chain.size - 1]
    earlier = specific[..specific.size - 1]
    if appears_in(specific, above) {
      hidden_patterns_add_nothing(general, specific, above)
    } else if hides_spec(general, earlier) {
      hidden_patterns_add_nothing(general, earlier, above)
    } else {
      hidden_patterns_add_nothing(general[..general.size - 1], earlier, above)
    }
  }
}

// A chain with an error for each step, which has `filler` as its kind if the step doesn't give one.
spec fn example_of(pattern: [Step], filler: Text) -> [Face] {
  claim result.size == pattern.size

  step = pattern.last() else return []
  face = match step {
    :kind(kind) => Face { kind, code: none, public_fields: Map() }
    :code(code) => Face { kind: filler, code, public_fields: Map() }
    :kind_and_code(kind, code) => Face { kind, code, public_fields: Map() }
  }

  example_of(pattern[..pattern.size - 1], filler) + [face]
}

// If a pattern doesn't hide another, there's a chain that only the other matches. The filler can be
// any kind that the first doesn't name.
pub proof fn other_patterns_add_something(general: [Step], specific: [Step], filler: Text) {
  require every step in general {
    not (step is :kind(kind) | :kind_and_code(kind, _) and kind == filler)
  }

  decreases specific.size

  claim appears_in(specific, example_of(specific, filler))
  claim appears_in(general, example_of(specific, filler)) == hides_spec(general, specific)

  if specific.size > 0 {
    other_patterns_add_something(general, specific[..specific.size - 1], filler)
    if general.size > 0 {
      other_patterns_add_something(
        general[..general.size - 1],
        specific[..specific.size - 1],
        filler,
      )
    }
  }
}
