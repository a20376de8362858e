// A pattern is a list of steps, outermost first. It matches a chain of errors that has an error for
// each step, in that order, with any number of others before, between and after them. There's no
// way to ask for a direct cause, since a new wrapper would then change what matches.

import ./outline { Face, Line }

// Describes one error. Kinds and codes are compared exactly.
pub type Step = kind(Text) | code(Text) | kind_and_code(Text, Text)

fn Step.matches(self, face: Face) -> Bool {
  match self {
    :kind(kind) => face.kind == kind
    :code(code) => face.code == code
    :kind_and_code(kind, code) => face.kind == kind and face.code == code
  }
}

// Says for each line whether the pattern matches the chain from the top error down to that line.
// Branches share the work on their common wrappers, so this takes one pass over the outline.
pub fn matches_by_line(pattern: [Step], lines: [Line]) -> List<Bool> {
  // progress[n] is the number of steps that the first n errors of the current chain have matched.
  var progress: List<Size> = [0], matches = List<Bool>()
  for line in lines {
    progress.truncate(line.depth + 1)
    var matched = progress[line.depth]
    if matched < pattern.size and pattern[matched].matches(line.face) { matched += 1 }
    progress.push(matched)
    matches.push(matched == pattern.size)
  }

  matches
}

// Returns the depths of the errors that a pattern matches in a chain, which are the outermost ones
// that fit. An empty pattern matches the chain's last error. The pattern has to match.
pub fn matched_depths(pattern: [Step], chain: [Face]) -> List<Size> {
  if pattern.is_empty() { return [chain.size - 1] }

  var depths = List<Size>()
  for depth, face in chain {
    if pattern[depths.size].matches(face) { depths.push(depth) }
    if depths.size == pattern.size { return depths }
  }

  panic("a rule is only picked for a chain that it matches")
}

// Returns true if `general` matches every chain that `specific` does.
pub fn covers(general: [Step], specific: [Step]) -> Bool {
  var covered = 0
  for step in specific {
    if covered < general.size and general[covered].covers(step) { covered += 1 }
  }

  covered == general.size
}

fn Step.covers(self, other: Step) -> Bool {
  :kind_and_code(kind, code) = other else return self == other
  self == other or self == :kind(kind) or self == :code(code)
}
