// The laws about parts, as a user meets them. This file is only here for its proofs.

part of tables

// A part's cause is found by its path from the top of the whole error, without going through an
// opaque one. It's one of the part's wrappers, the part itself or one of its causes.
pub proof fn the_path_leads_to_a_parts_cause(table: Table, error: Error, path: [Int]) {
  claim if table.classify_part(error, path) is some(verdict) {
    is_visible(error, verdict.cause.path)
      and (verdict.cause.path.is_prefix_of(path) or path.is_prefix_of(verdict.cause.path))
      and error.cause_at(verdict.cause.path) is some(cause)
      and cause.kind == verdict.cause.kind
      and cause.code == verdict.cause.code
  }

  branches_are_real([], [], error)
  if table.classify_part(error, path) is some(verdict)
      and table.winning_branch(part_branches(error, path), verdict) is some(branch) {
    a_path_leads_along_its_branch(error, branch.faces, branch.path, verdict.cause.path.size)
  }
}

// If a part has the rule and the cause that it would have alone, then it has the same message too.
// So a payment around it can neither replace its order nor supply one that it lacks.
pub proof fn no_wrapper_speaks_for_a_part(table: Table, error: Error, path: [Int], part: Error) {
  require is_visible(error, path), identical(error_at(error, path), part)

  spec alone = table.classify(part)

  claim if table.classify_part(error, path) is some(within)
      and within.rule_index == alone.rule_index
      and within.cause.path == path + alone.cause.path {
    within.message == alone.message
  }

  part_has_its_own_branches(error, path)
  branches_are_real(wrappers_of(error, path), path, part)
  if table.classify_part(error, path) is some(within)
      and within.rule_index == alone.rule_index
      and within.cause.path == path + alone.cause.path
      and table.winning_branch(part_branches(error, path), within) is some(long)
      and table.winning_branch(branches([], [], part), alone) is some(short) {
    // The two branches may part beneath the cause, but have the same errors from the part to there.
    depth = alone.cause.path.size
    a_path_leads_along_its_branch(part, short.faces, short.path, depth)
    a_path_leads_along_its_branch(part, long.faces[path.size..], long.path[path.size..], depth)
    prove long.path[path.size..][..depth] == short.path[..depth]
    prove identical(
      long.faces[..path.size + depth],
      wrappers_of(error, path) + short.faces[..depth],
    )

    pattern = table.rows[table.winning_row(alone)].pattern
    earlier_steps_fit_above_the_cause(pattern, short.faces)
    earlier = pattern[..max(pattern.size - 1, 0)]
    nearest_fits_stay_inside(earlier, wrappers_of(error, path), short.faces[..depth])
  }
}

// Whether the part of `wrapped` at `longer` is that of `plain` at `path`, with any number of
// unmentioned wrappers added above it and within it.
spec fn Table.wraps_part(self, plain: Error, path: [Int], wrapped: Error, longer: [Int]) -> Bool {
  decreases longer.size

  position = longer.first() else return path.size == 0 and @adds_wrappers(plain, wrapped)
  if wrapped.is_opaque or not 0 <= position < wrapped.causes.size { return false }

  inner = wrapped.causes[position]
  if @is_unmentioned_wrapper(wrapped) and @wraps_part(plain, path, inner, longer[1..]) {
    return true
  }

  plain.kind == wrapped.kind
    and plain.code == wrapped.code
    and not plain.is_opaque
    and path.size > 0
    and 0 <= path[0] < plain.causes.size
    and @wraps_part(plain.causes[path[0]], path[1..], inner, longer[1..])
}

// Wrappers that no rule mentions change neither a part's category nor its decision.
pub proof fn wrappers_change_no_part(
  table: Table,
  plain: Error,
  path: [Int],
  wrapped: Error,
  longer: [Int],
) {
  require table.wraps_part(plain, path, wrapped, longer)

  claim table.classify_part(plain, path) is some(before)
    and table.classify_part(wrapped, longer) is some(after)
    and before.category == after.category
    and before.can_retry == after.can_retry

  part_rows_agree(table, [], plain, path, [], wrapped, longer)
  rows_follow_a_part(table, plain, path)
  rows_follow_a_part(table, wrapped, longer)
}

spec fn Table.part_rows(self, above: [Face], top: Error, path: [Int]) -> [Int] {
  part = error_at(top, path) else return []
  @branch_rows(above + wrappers_of(top, path), part)
}

proof fn rows_follow_a_part(table: Table, top: Error, path: [Int]) {
  require is_visible(top, path)

  claim table.rows_for(part_branches(top, path)) == table.part_rows([], top, path)

  part_has_its_own_branches(top, path)
  if error_at(top, path) is some(part) {
    rows_follow_branches(table, wrappers_of(top, path), path, part)
  }
}

proof fn part_rows_agree(
  table: Table,
  above_plain: [Face],
  plain: Error,
  path: [Int],
  above_wrapped: [Face],
  wrapped: Error,
  longer: [Int],
) {
  require table.wraps_part(plain, path, wrapped, longer), table.is_level(above_plain, above_wrapped)
  decreases longer.size

  claim is_visible(plain, path) and is_visible(wrapped, longer)
  claim table.part_rows(above_plain, plain, path) == table.part_rows(above_wrapped, wrapped, longer)

  if longer.size == 0 {
    branch_rows_agree(table, above_plain, plain, above_wrapped, wrapped)
  } else {
    inner = wrapped.causes[longer[0]]
    wrapped_chain = above_wrapped + [face_of(wrapped)]
    if table.is_unmentioned_wrapper(wrapped) and table.wraps_part(plain, path, inner, longer[1..]) {
      part_rows_agree(table, above_plain, plain, path, wrapped_chain, inner, longer[1..])
    } else {
      plain_chain = above_plain + [face_of(plain)]
      cause = plain.causes[path[0]]
      part_rows_agree(table, plain_chain, cause, path[1..], wrapped_chain, inner, longer[1..])
    }
  }
}
