// Shows that a pass over an outline finds the same branches as a walk down the error's tree.

part of outline

// The branches that end in these entries of an outline.
pub spec fn outline_branches(outline: [Entry]) -> [Branch] {
  last = outline.last() else return []
  earlier = outline_branches(outline[..outline.size - 1])
  if last.ends_branch { earlier + [last_branch(outline)] } else { earlier }
}

pub spec fn last_branch(outline: [Entry]) -> Branch {
  Branch { faces: chain_down_to(outline), path: path_down_to(outline) }
}

pub proof fn sizes_follow_depth(outline: [Entry]) {
  require is_outline(outline)
  decreases outline.size

  spec depth = outline[outline.size - 1].depth

  claim chain_down_to(outline).size == depth + 1 and path_down_to(outline).size == depth

  if outline.size > 1 { sizes_follow_depth(outline[..outline.size - 1]) }
}

pub proof fn branches_are_only_added(outline: [Entry], count: Int) {
  require 0 <= count <= outline.size
  decreases outline.size

  spec earlier = outline_branches(outline[..count])

  claim earlier.size <= outline_branches(outline).size
    and identical(outline_branches(outline)[..earlier.size], earlier)

  if count < outline.size { branches_are_only_added(outline[..outline.size - 1], count) }
}

pub proof fn outline_has_the_branches(top: Error) {
  claim is_outline(entries(top, 0))
  claim identical(outline_branches(entries(top, 0)), branches([], [], top))
  claim branches([], [], top).size > 0

  error_adds_its_branches([], [], [], top)
  every_error_has_a_branch([], [], top)
}

proof fn every_error_has_a_branch(above: [Face], path: [Int], error: Error) {
  claim branches(above, path, error).size > 0

  if not is_branch_end(error) {
    last = error.causes.size - 1
    every_error_has_a_branch(above + [face_of(error)], path + [last], error.causes[last])
  }
}

// Whether an outline ends at or beneath the error that has this chain and this path.
spec fn is_within(outline: [Entry], chain: [Face], path: [Int]) -> Bool {
  is_outline(outline)
    and chain.size == path.size + 1
    and chain.size <= chain_down_to(outline).size
    and identical(chain_down_to(outline)[..chain.size], chain)
    and path.is_prefix_of(path_down_to(outline))
}

proof fn error_adds_its_branches(before: [Entry], above: [Face], path: [Int], error: Error) {
  require above.size == path.size
  require if above.size == 0 {
    before.size == 0
  } else {
    is_within(before, above, path[..path.size - 1])
  }

  require path_after(path_down_to(before), above.size, 0) == path

  spec after = before + entries(error, above.size)

  claim identical(outline_branches(after), outline_branches(before) + branches(above, path, error))
  claim is_within(after, above + [face_of(error)], path)

  chain = above + [face_of(error)]
  opened =
    before + [Entry { face: face_of(error), depth: above.size, ends_branch: is_branch_end(error) }]

  // Once the error's own entry is added, the outline ends at that error.
  prove identical(chain_down_to(opened), chain) and path_down_to(opened) == path
  if not is_branch_end(error) {
    causes_add_their_branches(opened, chain, path, error.causes, error.causes.size)
  }
}

proof fn causes_add_their_branches(
  before: [Entry],
  above: [Face],
  path: [Int],
  causes: [Error],
  count: Int,
) {
  require is_within(before, above, path), path_down_to(before) == path, 0 <= count <= causes.size

  spec after = before + causes[..count].flat_map(cause => entries(cause, above.size))

  claim identical(
    outline_branches(after),
    outline_branches(before) + branches_of_causes(above, path, causes, count),
  )
  claim is_within(after, above, path)
  claim path_after(path_down_to(after), above.size, 0) == path + [count]

  if count > 0 {
    earlier = before + causes[..count - 1].flat_map(cause => entries(cause, above.size))
    causes_add_their_branches(before, above, path, causes, count - 1)
    error_adds_its_branches(earlier, above, path + [count - 1], causes[count - 1])
    prove identical(after, earlier + entries(causes[count - 1], above.size))
  }
}

// Whether following the path passes just these errors, and stops at the end of a branch.
pub spec fn is_branch_of(top: Error, faces: [Face], path: [Int]) -> Bool {
  claim if result { faces.size == path.size + 1 }

  if not identical(faces.first(), face_of(top)) { return false }
  position = path.first() else return faces.size == 1 and is_branch_end(top)
  not top.is_opaque
    and 0 <= position < top.causes.size
    and is_branch_of(top.causes[position], faces[1..], path[1..])
}

spec fn goes_through(branch: Branch, above: [Face], path: [Int], error: Error) -> Bool {
  above.size <= branch.faces.size
    and identical(branch.faces[..above.size], above)
    and path.is_prefix_of(branch.path)
    and is_branch_of(error, branch.faces[above.size..], branch.path[path.size..])
}

pub proof fn branches_are_real(above: [Face], path: [Int], error: Error) {
  claim every branch in branches(above, path, error) { goes_through(branch, above, path, error) }

  if not is_branch_end(error) {
    faces = above + [face_of(error)]
    causes_have_real_branches(faces, path, error.causes, error.causes.size)
  }
}

spec fn goes_through_a_cause(branch: Branch, above: [Face], path: [Int], causes: [Error]) -> Bool {
  position = branch.path.get(path.size) else return false
  0 <= position < causes.size and goes_through(branch, above, path + [position], causes[position])
}

proof fn causes_have_real_branches(above: [Face], path: [Int], causes: [Error], count: Int) {
  require 0 <= count <= causes.size

  claim every branch in branches_of_causes(above, path, causes, count) {
    goes_through_a_cause(branch, above, path, causes)
  }

  if count > 0 {
    causes_have_real_branches(above, path, causes, count - 1)
    branches_are_real(above, path + [count - 1], causes[count - 1])
  }
}

pub proof fn a_path_leads_along_its_branch(top: Error, faces: [Face], path: [Int], depth: Int) {
  require is_branch_of(top, faces, path), 0 <= depth <= path.size
  decreases depth

  claim is_visible(top, path[..depth])
  claim identical(wrappers_of(top, path[..depth]), faces[..depth])
  claim error_at(top, path[..depth]) is some(found)
    and identical(face_of(found), faces[depth])
    and is_branch_end(found) == (depth == path.size)

  if depth > 0 {
    a_path_leads_along_its_branch(top.causes[path[0]], faces[1..], path[1..], depth - 1)
  }
}

// The waits that are passed down the tree are those that are found along each branch's path.
pub proof fn requests_follow_branches(top: Error) {
  claim requests(top, 0) == branches([], [], top).map(branch => longest_request(top, branch.path))

  error_has_its_requests(top, [], [], top, 0)
}

proof fn error_has_its_requests(top: Error, above: [Face], path: [Int], error: Error, wait: Int) {
  require identical(error_at(top, path), error)
  require longest_request(top, path) == max(wait, error.requested_wait_ms else 0)

  claim requests(error, wait)
    == branches(above, path, error).map(branch => longest_request(top, branch.path))

  if not is_branch_end(error) {
    causes_have_their_requests(top, above + [face_of(error)], path, error.causes, error.causes.size)
  }
}

proof fn causes_have_their_requests(
  top: Error,
  above: [Face],
  path: [Int],
  causes: [Error],
  count: Int,
) {
  require error_at(top, path) is some(error) and identical(error.causes, causes)
  require 0 <= count <= causes.size

  spec wait = longest_request(top, path)

  claim causes[..count].flat_map(cause => requests(cause, wait))
    == branches_of_causes(above, path, causes, count)
      .map(branch => longest_request(top, branch.path))

  if count > 0 {
    causes_have_their_requests(top, above, path, causes, count - 1)
    a_path_goes_on_to_a_cause(top, path, causes, count - 1)
    error_has_its_requests(top, above, path + [count - 1], causes[count - 1], wait)
  }
}

proof fn a_path_goes_on_to_a_cause(top: Error, path: [Int], causes: [Error], position: Int) {
  require error_at(top, path) is some(error) and identical(error.causes, causes)
  require 0 <= position < causes.size
  decreases path.size

  claim identical(error_at(top, path + [position]), causes[position])
  claim longest_request(top, path + [position])
    == max(longest_request(top, path), causes[position].requested_wait_ms else 0)

  if path.size > 0 {
    a_path_goes_on_to_a_cause(top.causes[path[0]], path[1..], causes, position)
  }
}
