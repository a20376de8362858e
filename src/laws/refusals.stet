// When a rule is refused as unreachable. `Table.new` claims the rest of what's refused.

part of patterns

// A pattern that hides another matches every chain that the other does, so refusing the later rule
// takes nothing from a user.
pub proof fn hidden_patterns_add_nothing(general: [Step], specific: [Step], chain: [Face]) {
  require hides_spec(general, specific), appears_in(specific, chain)
  decreases chain.size

  claim appears_in(general, chain)

  if general.size > 0 {
    above = chain[..chain.size - 1]
    earlier = specific[..specific.size - 1]
    if appears_in(specific, above) {
      hidden_patterns_add_nothing(general, specific, above)
    } else if hides_spec(general, earlier) {
      hidden_patterns_add_nothing(general, earlier, above)
    } else {
      hidden_patterns_add_nothing(general[..general.size - 1], earlier, above)
    }
  }
}

// If a pattern doesn't hide another, there's a chain that only the other matches. The filler can be
// any kind that the first doesn't name.
pub proof fn other_patterns_add_something(general: [Step], specific: [Step], filler: Text) {
  require every step in general {
    not (step is :kind(kind) | :kind_and_code(kind, _) and kind == filler)
  }

  decreases specific.size

  claim appears_in(specific, example_of(specific, filler))
  claim appears_in(general, example_of(specific, filler)) == hides_spec(general, specific)

  if specific.size > 0 {
    other_patterns_add_something(general, specific[..specific.size - 1], filler)
    if general.size > 0 {
      other_patterns_add_something(
        general[..general.size - 1],
        specific[..specific.size - 1],
        filler,
      )
    }
  }
}

// The laws are written in terms of this definition.

// A chain with an error for each step, which has `filler` as its kind if the step doesn't give one.
spec fn example_of(pattern: [Step], filler: Text) -> [Face] {
  claim result.size == pattern.size

  step = pattern.last() else return []
  face = match step {
    :kind(kind) => Face { kind, code: none, public_fields: Map() }
    :code(code) => Face { kind: filler, code, public_fields: Map() }
    :kind_and_code(kind, code) => Face { kind, code, public_fields: Map() }
  }

  example_of(pattern[..pattern.size - 1], filler) + [face]
}
