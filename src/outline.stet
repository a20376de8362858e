// What rules may see of an error. Everything else in the package works from an outline,
// which has no private fields and nothing from beneath an opaque error.

part proofs/outline, proofs/part_outline

import ./errors { Error, error_at }

// What can be seen of one error, apart from its causes. It's all borrowed, since a batch's fields
// may list its items, and a copy for each item's answer would take quadratic time.
pub data Face { kind: Str, code: Str?, public_fields: read Map<Text, Text> }

fn Face.of(error: Error) -> Face {
  Face { kind: error.kind, code: error.code, public_fields: error.public_fields }
}

// An outline lists errors as an indented list would, with each one followed by its causes. The top
// error has depth 0.
pub data Line { face: Face, depth: Size, ends_branch: Bool }

pub data Outline {
  lines: List<Line>,
  // For each branch, in order, the longest wait that an error on it asks for, and at least 0. These
  // aren't in the lines, which every rule goes through, since longer lines made verdicts slower.
  requested_waits_ms: List<Int>,
}

type Visit { error: read Error, depth: Size, wait_above_ms: Int }

pub fn outline_of(top: Error) -> Outline {
  claim identical(as_entries(result.lines), entries(top, 0))
  claim result.requested_waits_ms == requests(top, 0)
  claim terminates

  outline_beneath([], 0, top)
}

// Outlines the error at this path, beneath its wrappers, as if they had no other causes. Returns
// none if the path leads nowhere, or beneath an opaque error, where even the number of causes is
// hidden.
pub fn outline_of_part(top: Error, path: [Int]) -> Outline? {
  claim (result is not none) == is_visible(top, path)
  claim if result is some(outline) {
    identical(as_entries(outline.lines), part_entries(top, path))
      and outline.requested_waits_ms == part_requests(top, path)
  }

  var wrappers = List<Line>(), wait_ms = 0
  var error: read Error = top
  for depth, position in path {
    spec passed = wrappers.map(line => line.face)

    invariant wrappers.size == depth and identical(as_entries(wrappers), wrapper_entries(passed))
    invariant identical(passed + wrappers_of(error, path[depth..]), wrappers_of(top, path))
    invariant identical(error_at(error, path[depth..]), error_at(top, path))
    invariant is_visible(error, path[depth..]) == is_visible(top, path)
    invariant wait_ms >= 0
    invariant max(wait_ms, longest_request(error, path[depth..])) == longest_request(top, path)

    if error.is_opaque { return none }
    wrappers.push(Line { face: Face.of(error), depth, ends_branch: false })
    wait_ms = max(wait_ms, error.requested_wait_ms else 0)
    error = try error.causes.get(position)
  }

  outline_beneath(wrappers, wait_ms, error)
}

// This keeps its own stack, since an error that's wrapped on each pass of a loop can be deeper than
// a recursion could follow.
fn outline_beneath(take wrappers: List<Line>, wrappers_wait_ms: Int, part: Error) -> Outline {
  spec whole = as_entries(old wrappers) + entries(part, (old wrappers).size)

  claim identical(as_entries(result.lines), whole)
  claim result.requested_waits_ms == requests(part, wrappers_wait_ms)
  claim terminates

  var lines = wrappers, requested_waits_ms = List<Int>()
  var pending: List<Visit> = [
    Visit { error: part, depth: lines.size, wait_above_ms: wrappers_wait_ms },
  ]
  while pending.pop() is some(visit) {
    invariant identical(as_entries(lines) + entries_left(pending), whole)
    invariant requested_waits_ms + requests_left(pending) == requests(part, wrappers_wait_ms)
    invariant every waiting in pending { waiting.depth <= lines.size }
    decreases whole.size - lines.size

    Visit { error, depth, wait_above_ms } = visit
    ends_branch = error.is_opaque or error.causes.is_empty()
    lines.push(Line { face: Face.of(error), depth, ends_branch })
    wait_ms = max(wait_above_ms, error.requested_wait_ms else 0)
    if ends_branch {
      requested_waits_ms.push(wait_ms)
      continue
    }

    spec later = entries_left(pending)
    spec later_requests = requests_left(pending)
    for at, cause in reverse error.causes {
      invariant identical(
        entries_left(pending),
        error.causes[at..].flat_map(each => entries(each, depth + 1)) + later,
      )
      invariant requests_left(pending)
        == error.causes[at..].flat_map(each => requests(each, wait_ms)) + later_requests
      invariant every waiting in pending { waiting.depth <= lines.size }

      pending.push(Visit { error: cause, depth: depth + 1, wait_above_ms: wait_ms })
    }
  }

  Outline { lines, requested_waits_ms }
}

// A chain of errors from the top one down. The path has each later error's position among the
// causes of the one before it.
pub data Chain { faces: List<Face>, path: List<Int> }

// Returns the chain that ends at the last of these lines.
pub fn last_chain(lines: [Line]) -> Chain {
  spec outline = as_entries(lines)

  proved require is_outline(outline)
  claim identical(result.faces, chain_down_to(outline))
  claim result.path == path_down_to(outline)

  // Going backward, the lines between an error and its wrapper include each of its earlier
  // siblings.
  last = lines[lines.size - 1]
  var faces: List<Face> = [last.face], path = List<Int>(), depth = last.depth, position = 0
  for at, line in reverse lines[..lines.size - 1] {
    invariant depth <= if at == 0 { 0 } else { lines[at - 1].depth + 1 }
    invariant identical(
      chain_down_to(outline[..at])[..depth] + faces.reversed(),
      chain_down_to(outline),
    )
    invariant path_after(path_down_to(outline[..at]), depth, position) + path.reversed()
      == path_down_to(outline)

    proof sizes_follow_depth(outline[..at + 1])
    if line.depth == depth {
      position += 1
    } else if line.depth < depth {
      faces.push(line.face)
      path.push(position)
      depth = line.depth
      position = 0
    }
  }

  faces.reverse()
  path.reverse()
  Chain { faces, path }
}

// The claims are written in terms of these definitions, which are never compiled.

// A Line whose depth has no limit.
pub spec data Entry { face: Face, depth: Int, ends_branch: Bool }

pub spec fn as_entries(lines: [Line]) -> [Entry] {
  lines.map(line => Entry { face: line.face, depth: line.depth, ends_branch: line.ends_branch })
}

pub spec fn face_of(error: Error) -> Face {
  Face { kind: error.kind, code: error.code, public_fields: error.public_fields }
}

pub spec fn is_branch_end(error: Error) -> Bool { error.is_opaque or error.causes.size == 0 }

// The outline of an error that's at this depth.
pub spec fn entries(error: Error, depth: Int) -> [Entry] {
  entry = Entry { face: face_of(error), depth, ends_branch: is_branch_end(error) }
  if is_branch_end(error) { return [entry] }
  [entry] + error.causes.flat_map(cause => entries(cause, depth + 1))
}

// The chain from the top error down to the last entry of an outline.
pub spec fn chain_down_to(outline: [Entry]) -> [Face] {
  last = outline.last() else return []
  previous = chain_down_to(outline[..outline.size - 1])
  previous[..max(0, min(last.depth, previous.size))] + [last.face]
}

// The path from the top error down to the last entry of an outline.
pub spec fn path_down_to(outline: [Entry]) -> [Int] {
  last = outline.last() else return []
  path_after(path_down_to(outline[..outline.size - 1]), last.depth, 0)
}

// The path of the next error at this depth, after skipping some of its siblings.
spec fn path_after(previous: [Int], depth: Int, skipped: Int) -> [Int] {
  if depth <= 0 { return [] }
  if depth > previous.size { return previous + [skipped] }
  previous[..depth - 1] + [previous[depth - 1] + 1 + skipped]
}

// An outline starts at the top, and goes down by at most one level at a time.
pub spec fn is_outline(outline: [Entry]) -> Bool {
  outline.size > 0
    and outline[0].depth == 0
    and every at in 1..outline.size { 0 <= outline[at].depth <= outline[at - 1].depth + 1 }
}

// A chain that goes down as far as rules can see.
pub spec data Branch { faces: [Face], path: [Int] }

// The branches through an error, in order. It's at this path, beneath the chain `above`.
pub spec fn branches(above: [Face], path: [Int], error: Error) -> [Branch] {
  faces = above + [face_of(error)]
  if is_branch_end(error) { return [Branch { faces, path }] }
  branches_of_causes(faces, path, error.causes, error.causes.size)
}

// The branches through the first few causes of the error that's at this path.
pub spec fn branches_of_causes(
  above: [Face],
  path: [Int],
  causes: [Error],
  count: Int,
) -> [Branch] {
  if not 0 < count <= causes.size { return [] }
  branches_of_causes(above, path, causes, count - 1)
    + branches(above, path + [count - 1], causes[count - 1])
}

// Whether a path leads to an error that isn't beneath an opaque one.
pub spec fn is_visible(top: Error, path: [Int]) -> Bool {
  position = path.first() else return true
  not top.is_opaque
    and 0 <= position < top.causes.size
    and is_visible(top.causes[position], path[1..])
}

// The longest wait that an error along this path asks for, and at least 0.
pub spec fn longest_request(top: Error, path: [Int]) -> Int {
  claim result >= 0

  own = max(top.requested_wait_ms else 0, 0)
  position = path.first() else return own
  if not 0 <= position < top.causes.size { return own }
  max(own, longest_request(top.causes[position], path[1..]))
}

// The longest request on each branch through an error, given the longest one above it.
pub spec fn requests(error: Error, above: Int) -> [Int] {
  longest = max(above, error.requested_wait_ms else 0)
  if is_branch_end(error) { return [longest] }
  error.causes.flat_map(cause => requests(cause, longest))
}

// The whole error's branches that go through the part at this path.
pub spec fn part_branches(top: Error, path: [Int]) -> [Branch] {
  branches([], [], top).filter(branch => path.is_prefix_of(branch.path))
}

// The errors that a path passes before it reaches its end.
pub spec fn wrappers_of(top: Error, path: [Int]) -> [Face] {
  position = path.first() else return []
  if not 0 <= position < top.causes.size { return [] }
  [face_of(top)] + wrappers_of(top.causes[position], path[1..])
}

spec fn wrapper_entries(wrappers: [Face]) -> [Entry] {
  face = wrappers.last() else return []
  depth = wrappers.size - 1
  wrapper_entries(wrappers[..depth]) + [Entry { face, depth, ends_branch: false }]
}

pub spec fn part_entries(top: Error, path: [Int]) -> [Entry] {
  part = error_at(top, path) else return []
  wrapper_entries(wrappers_of(top, path)) + entries(part, path.size)
}

pub spec fn part_requests(top: Error, path: [Int]) -> [Int] {
  part = error_at(top, path) else return []
  requests(part, longest_request(top, path))
}

// A path from a part's outline, with the part's real positions put back.
pub spec fn placed(path: [Int], part_path: [Int]) -> [Int] {
  shared = min(path.size, part_path.size)
  part_path[..shared] + path[shared..]
}

spec fn entries_left(pending: [Visit]) -> [Entry] {
  next = pending.last() else return []
  entries(next.error, next.depth) + entries_left(pending[..pending.size - 1])
}

spec fn requests_left(pending: [Visit]) -> [Int] {
  next = pending.last() else return []
  requests(next.error, next.wait_above_ms) + requests_left(pending[..pending.size - 1])
}
