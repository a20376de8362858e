// Shows that a part's outline has the whole error's branches through that part, once the part's
// positions are put back in their paths.

part of outline

pub spec fn placed_branches(found: [Branch], part_path: [Int]) -> [Branch] {
  found.map(branch => Branch { faces: branch.faces, path: placed(branch.path, part_path) })
}

pub proof fn part_outline_has_the_branches(top: Error, path: [Int]) {
  require is_visible(top, path)

  spec outline = part_entries(top, path)
  spec found = part_branches(top, path)

  claim is_outline(outline) and found.size > 0
  claim identical(placed_branches(outline_branches(outline), path), found)
  claim part_requests(top, path) == found.map(branch => longest_request(top, branch.path))

  part_has_its_own_branches(top, path)
  if error_at(top, path) is some(part) {
    wrappers = wrappers_of(top, path)
    before = wrapper_entries(wrappers)
    start = path_after(path_down_to(before), path.size, 0)
    if path.size > 0 { wrappers_make_one_chain(wrappers) }
    error_adds_its_branches(before, wrappers, start, part)

    // In the outline the part is at `start`, and placing its branches moves it to its real path.
    prove placed(start, path) == path
    branches_move_together(wrappers, start, part, path)
    every_error_has_a_branch(wrappers, path, part)
    error_has_its_requests(top, wrappers, path, part, longest_request(top, path))
  }
}

proof fn wrappers_make_one_chain(wrappers: [Face]) {
  require wrappers.size > 0
  decreases wrappers.size

  spec outline = wrapper_entries(wrappers)

  claim outline.size == wrappers.size and is_outline(outline)
  claim identical(chain_down_to(outline), wrappers)
  claim path_down_to(outline).size == wrappers.size - 1 and outline_branches(outline).size == 0

  if wrappers.size > 1 { wrappers_make_one_chain(wrappers[..wrappers.size - 1]) }
}

proof fn branches_move_together(above: [Face], path: [Int], error: Error, part_path: [Int]) {
  require part_path.size <= path.size

  claim identical(
    placed_branches(branches(above, path, error), part_path),
    branches(above, placed(path, part_path), error),
  )

  if not is_branch_end(error) {
    causes_move_together(above + [face_of(error)], path, error.causes, error.causes.size, part_path)
  }
}

proof fn causes_move_together(
  above: [Face],
  path: [Int],
  causes: [Error],
  count: Int,
  part_path: [Int],
) {
  require part_path.size <= path.size, 0 <= count <= causes.size

  claim identical(
    placed_branches(branches_of_causes(above, path, causes, count), part_path),
    branches_of_causes(above, placed(path, part_path), causes, count),
  )

  if count > 0 {
    causes_move_together(above, path, causes, count - 1, part_path)
    branches_move_together(above, path + [count - 1], causes[count - 1], part_path)
    prove placed(path + [count - 1], part_path) == placed(path, part_path) + [count - 1]
  }
}

pub proof fn the_whole_has_every_branch(top: Error) {
  claim identical(part_branches(top, []), branches([], [], top))
}

// The branches through a part are its own, with its wrappers above them.
pub proof fn part_has_its_own_branches(top: Error, path: [Int]) {
  require is_visible(top, path)

  claim wrappers_of(top, path).size == path.size
  claim error_at(top, path) is some(part)
    and identical(part_branches(top, path), branches(wrappers_of(top, path), path, part))
    and longest_request(top, path) >= (part.requested_wait_ms else 0)

  one_way_leads_to_a_part([], [], top, path)
}

spec fn passing(found: [Branch], path: [Int]) -> [Branch] {
  found.filter(branch => path.is_prefix_of(branch.path))
}

// The error is at `path`, and the part is at `rest` within it.
proof fn one_way_leads_to_a_part(above: [Face], path: [Int], error: Error, rest: [Int]) {
  require is_visible(error, rest)
  decreases rest.size

  claim wrappers_of(error, rest).size == rest.size
  claim error_at(error, rest) is some(part)
    and longest_request(error, rest) >= (part.requested_wait_ms else 0)
    and identical(
      passing(branches(above, path, error), path + rest),
      branches(above + wrappers_of(error, rest), path + rest, part),
    )

  if rest.first() is some(position) {
    faces = above + [face_of(error)]
    one_way_leads_to_a_part(faces, path + [position], error.causes[position], rest[1..])
    other_causes_lead_elsewhere(faces, path, error.causes, error.causes.size, rest)
  } else {
    branches_are_real(above, path, error)
  }
}

proof fn other_causes_lead_elsewhere(
  above: [Face],
  path: [Int],
  causes: [Error],
  count: Int,
  rest: [Int],
) {
  require rest.size > 0, 0 <= rest[0] < causes.size, 0 <= count <= causes.size
  decreases count

  spec found = passing(branches_of_causes(above, path, causes, count), path + rest)

  claim if count <= rest[0] {
    found.size == 0
  } else {
    identical(found, passing(branches(above, path + [rest[0]], causes[rest[0]]), path + rest))
  }

  if count > 0 {
    other_causes_lead_elsewhere(above, path, causes, count - 1, rest)
    last = branches(above, path + [count - 1], causes[count - 1])
    if count - 1 != rest[0] {
      branches_are_real(above, path + [count - 1], causes[count - 1])
      prove every branch in last { not (path + rest).is_prefix_of(branch.path) }
      prove passing(last, path + rest).size == 0
    }
  }
}
