// A pattern is a list of steps, outermost first. It matches a chain of errors that has an error for
// each step, in that order, with any number of others before, between and after them. There's no
// way to ask for a direct cause, since a new wrapper would then change what matches.

part laws/refusals
part proofs/patterns

import ./outline { Face, Line, as_entries, chain_down_to, is_outline, sizes_follow_depth }

// Describes one error. Kinds and codes are compared exactly.
pub type Step = kind(Text) | code(Text) | kind_and_code(Text, Text)

fn Step.matches(self, face: Face) -> Bool {
  match self {
    :kind(kind) => face.kind == kind
    :code(code) => face.code == code
    :kind_and_code(kind, code) => face.kind == kind and face.code == code
  }
}

// Says for each line whether the pattern matches the chain from the top error down to that line.
// Branches share the work on their common wrappers, so this takes one pass over the outline.
pub fn matches_by_line(pattern: [Step], lines: [Line]) -> List<Bool> {
  spec outline = as_entries(lines)

  proved require is_outline(outline)
  claim result.size == lines.size
  claim every at in 0..lines.size {
    result[at] == appears_in(pattern, chain_down_to(outline[..at + 1]))
  }

  // progress[n] is the number of steps that the first n errors of the current chain have matched.
  var progress: List<Size> = [0], matches = List<Bool>()
  for at, line in lines {
    invariant tracks(progress, pattern, chain_down_to(outline[..at]))
    invariant matches.size == at
    invariant every done in 0..at {
      matches[done] == appears_in(pattern, chain_down_to(outline[..done + 1]))
    }

    proof if at > 0 { sizes_follow_depth(outline[..at]) }
    progress.truncate(line.depth + 1)
    var matched = progress[line.depth]
    if matched < pattern.size and pattern[matched].matches(line.face) { matched += 1 }
    progress.push(matched)
    proof earliest_matches_suffice(pattern, chain_down_to(outline[..at + 1]), pattern.size)
    matches.push(matched == pattern.size)
  }

  matches
}

// Returns the depth of the outermost error in a chain that a pattern's last step can take. For an
// empty pattern, it's that of the chain's last error. The pattern has to match.
pub fn cause_depth(pattern: [Step], chain: [Face]) -> Size {
  proved require chain.size > 0 and appears_in(pattern, chain)
  claim result == cause_depth_spec(pattern, chain)

  if pattern.is_empty() { return chain.size - 1 }

  proof earliest_matches_suffice(pattern, chain, pattern.size)
  var matched = 0
  for depth, face in chain {
    invariant matched == steps_found(pattern, chain[..depth]) and matched < pattern.size

    if pattern[matched].matches(face) { matched += 1 }
    proof a_full_match_is_final(pattern, chain, depth + 1)
    if matched == pattern.size { return depth }
  }

  never  // A rule is only picked for a chain that it matches.
}

// Returns the errors that a pattern's steps take, outermost first. The last step takes the cause,
// and each earlier one takes the nearest error that fits, since one further out may be about
// something else.
pub fn taken_faces(pattern: [Step], chain: [Face]) -> List<Face> {
  proved require chain.size > 0 and appears_in(pattern, chain)
  claim identical(result, taken_faces_spec(pattern, chain))

  var depth = cause_depth(pattern, chain)
  var faces: List<Face> = [chain[depth]]
  if pattern.is_empty() { return faces }

  proof earlier_steps_fit_above_the_cause(pattern, chain)
  proof nearest_fits_stay_inside(pattern[..pattern.size - 1], [], chain[..depth])
  for at, step in reverse pattern[..pattern.size - 1] {
    invariant depth < chain.size and nearest_fits(pattern[..at], chain[..depth]).size == at
    invariant identical(
      nearest_fits(pattern[..at], chain[..depth]) + faces.reversed(),
      taken_faces_spec(pattern, chain),
    )

    depth = chain[..depth].find_last_where(face => step.matches(face)) else never
    faces.push(chain[depth])
  }

  faces.reverse()
  faces
}

// Returns true if `general` matches every chain that `specific` does.
pub fn hides(general: [Step], specific: [Step]) -> Bool {
  claim result == hides_spec(general, specific)

  var covered = 0
  for at, step in specific {
    invariant every count in 0..=general.size {
      hides_spec(general[..count], specific[..at]) == (count <= covered)
    }

    if covered < general.size and general[covered].covers(step) { covered += 1 }
  }

  covered == general.size
}

fn Step.covers(self, other: Step) -> Bool {
  :kind_and_code(kind, code) = other else return self == other
  self == other or self == :kind(kind) or self == :code(code)
}

// The claims are written in terms of these definitions, which are never compiled. One that
// defines a function above has that function's name, with `_spec` after it.

pub spec fn matches_spec(step: Step, face: Face) -> Bool {
  match step {
    :kind(kind) => kind == face.kind
    :code(code) => face.code is some(actual) and code == actual
    :kind_and_code(kind, code) => kind == face.kind and face.code is some(actual) and code == actual
  }
}

// Whether there's any way to give each step its own error of the chain, in order.
pub spec fn appears_in(pattern: [Step], chain: [Face]) -> Bool {
  step = pattern.last() else return true
  face = chain.last() else return false
  above = chain[..chain.size - 1]
  appears_in(pattern, above)
    or (matches_spec(step, face) and appears_in(pattern[..pattern.size - 1], above))
}

// Whether each of the general steps can be given its own specific one that it covers, in order.
pub spec fn hides_spec(general: [Step], specific: [Step]) -> Bool {
  wide = general.last() else return true
  narrow = specific.last() else return false
  earlier = specific[..specific.size - 1]
  hides_spec(general, earlier)
    or (covers_spec(wide, narrow) and hides_spec(general[..general.size - 1], earlier))
}

// Whether the wide step matches every error that the narrow one does.
spec fn covers_spec(wide: Step, narrow: Step) -> Bool {
  match wide {
    :kind(kind) => narrow is :kind(named) | :kind_and_code(named, _) and named == kind
    :code(code) => narrow is :code(named) | :kind_and_code(_, named) and named == code
    :kind_and_code(_, _) => narrow == wide
  }
}

// How many steps are matched if each takes the first error that fits.
pub spec fn steps_found(pattern: [Step], chain: [Face]) -> Int {
  claim 0 <= result <= pattern.size

  face = chain.last() else return 0
  found = steps_found(pattern, chain[..chain.size - 1])
  if found < pattern.size and matches_spec(pattern[found], face) { found + 1 } else { found }
}

// The depths of the errors that those steps take.
spec fn depths_found(pattern: [Step], chain: [Face]) -> [Int] {
  claim result.size == steps_found(pattern, chain)
  claim every i, depth in result {
    0 <= depth < chain.size and matches_spec(pattern[i], chain[depth])
  }

  claim every i in 1..result.size { result[i - 1] < result[i] }

  face = chain.last() else return []
  found = depths_found(pattern, chain[..chain.size - 1])
  if found.size < pattern.size and matches_spec(pattern[found.size], face) {
    found + [chain.size - 1]
  } else {
    found
  }
}

// The depth of a verdict's cause, which is the outermost error that the last step can take.
pub spec fn cause_depth_spec(pattern: [Step], chain: [Face]) -> Int? {
  claim if result is some(depth) { 0 <= depth < chain.size }

  if pattern.size == 0 and chain.size > 0 { return chain.size - 1 }
  depths_found(pattern, chain).last()
}

// The errors whose public fields a message may show, outermost first. The last is the cause.
pub spec fn taken_faces_spec(pattern: [Step], chain: [Face]) -> [Face] {
  depth = cause_depth_spec(pattern, chain) else return []
  nearest_fits(pattern[..max(pattern.size - 1, 0)], chain[..depth]) + [chain[depth]]
}

// Working outward, each step takes the nearest error that fits, above the one that the next took.
pub spec fn nearest_fits(steps: [Step], chain: [Face]) -> [Face] {
  decreases chain.size

  step = steps.last() else return []
  depth = chain.find_last_where(face => matches_spec(step, face)) else return []
  nearest_fits(steps[..steps.size - 1], chain[..depth]) + [chain[depth]]
}

spec fn tracks(progress: [Size], pattern: [Step], chain: [Face]) -> Bool {
  progress.size == chain.size + 1
    and every n in 0..=chain.size { progress[n] == steps_found(pattern, chain[..n]) }
}
