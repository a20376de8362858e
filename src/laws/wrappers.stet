// What a wrapper leaves unchanged. The part at [] is the whole error.

part of tables

import ../errors { Error, error_at }
import ../outline {
  Face, a_path_leads_along_its_branch, branches, branches_are_real, face_of, is_branch_end,
  is_visible, part_branches, part_has_its_own_branches, wrappers_of,
}
import ../patterns {
  earlier_steps_fit_above_the_cause, earliest_matches_suffice, matches_spec,
  nearest_fits_stay_inside, steps_found,
}

// Wrappers that no rule mentions change neither a part's category, its decision nor its rule.
pub proof fn wrappers_change_nothing(
  table: Table,
  plain: Error,
  path: [Int],
  wrapped: Error,
  longer: [Int],
) {
  require table.wraps_part(plain, path, wrapped, longer)

  claim table.classify_part(plain, path) is some(before)
    and table.classify_part(wrapped, longer) is some(after)
    and before.category == after.category
    and before.can_retry == after.can_retry
    and before.rule_index == after.rule_index

  part_rows_agree(table, [], plain, path, [], wrapped, longer)
  rows_follow_a_part(table, plain, path)
  rows_follow_a_part(table, wrapped, longer)
}

// If a part has the rule and the cause that it would have alone, then it has the same message too.
// So a payment around it can neither replace its order nor supply one that it lacks.
pub proof fn no_wrapper_speaks_for_a_part(table: Table, error: Error, path: [Int], part: Error) {
  require is_visible(error, path), identical(error_at(error, path), part)

  spec alone = table.classify(part)

  claim if table.classify_part(error, path) is some(within)
      and within.rule_index == alone.rule_index
      and within.cause.path == path + alone.cause.path {
    within.message == alone.message
  }

  part_has_its_own_branches(error, path)
  branches_are_real(wrappers_of(error, path), path, part)
  if table.classify_part(error, path) is some(within)
      and within.rule_index == alone.rule_index
      and within.cause.path == path + alone.cause.path
      and table.winning_branch(part_branches(error, path), within) is some(long)
      and table.winning_branch(branches([], [], part), alone) is some(short) {
    // The two branches may fork beneath the cause, but have the same errors from the part to there.
    depth = alone.cause.path.size
    a_path_leads_along_its_branch(part, short.faces, short.path, depth)
    a_path_leads_along_its_branch(part, long.faces[path.size..], long.path[path.size..], depth)
    prove long.path[path.size..][..depth] == short.path[..depth]
    prove identical(
      long.faces[..path.size + depth],
      wrappers_of(error, path) + short.faces[..depth],
    )

    pattern = table.rows[table.winning_row(alone)].pattern
    earlier_steps_fit_above_the_cause(pattern, short.faces)
    earlier = pattern[..max(pattern.size - 1, 0)]
    nearest_fits_stay_inside(earlier, wrappers_of(error, path), short.faces[..depth])
  }
}

// The laws are written in terms of these definitions.

spec fn Table.mentions(self, error: Error) -> Bool {
  any row in @rows {
    any step in row.pattern { matches_spec(step, face_of(error)) }
  }
}

spec fn Table.is_unmentioned_wrapper(self, error: Error) -> Bool {
  error.causes.size == 1 and not error.is_opaque and not @mentions(error)
}

// Whether `wrapped` is `plain` with any number of unmentioned wrappers added, at any depths.
spec fn Table.adds_wrappers(self, plain: Error, wrapped: Error) -> Bool {
  if @is_unmentioned_wrapper(wrapped) and @adds_wrappers(plain, wrapped.causes[0]) { return true }
  plain.kind == wrapped.kind
    and plain.code == wrapped.code
    and plain.is_opaque == wrapped.is_opaque
    and plain.causes.size == wrapped.causes.size
    and every i in 0..wrapped.causes.size { @adds_wrappers(plain.causes[i], wrapped.causes[i]) }
}

// Whether the part of `wrapped` at `longer` is that of `plain` at `path`, with any number of
// unmentioned wrappers added above it and within it.
spec fn Table.wraps_part(self, plain: Error, path: [Int], wrapped: Error, longer: [Int]) -> Bool {
  decreases longer.size

  position = longer.first() else return path.size == 0 and @adds_wrappers(plain, wrapped)
  if wrapped.is_opaque or not 0 <= position < wrapped.causes.size { return false }

  inner = wrapped.causes[position]
  if @is_unmentioned_wrapper(wrapped) and @wraps_part(plain, path, inner, longer[1..]) {
    return true
  }

  plain.kind == wrapped.kind
    and plain.code == wrapped.code
    and not plain.is_opaque
    and path.size > 0
    and 0 <= path[0] < plain.causes.size
    and @wraps_part(plain.causes[path[0]], path[1..], inner, longer[1..])
}

// The rest is only here for the proofs.

// Whether every rule has got equally far along two chains.
spec fn Table.is_level(self, a: [Face], b: [Face]) -> Bool {
  every row in @rows { steps_found(row.pattern, a) == steps_found(row.pattern, b) }
}

proof fn branch_rows_agree(
  table: Table,
  above_plain: [Face],
  plain: Error,
  above_wrapped: [Face],
  wrapped: Error,
) {
  require table.adds_wrappers(plain, wrapped), table.is_level(above_plain, above_wrapped)

  claim table.branch_rows(above_plain, plain) == table.branch_rows(above_wrapped, wrapped)

  plain_chain = above_plain + [face_of(plain)]
  wrapped_chain = above_wrapped + [face_of(wrapped)]
  if table.is_unmentioned_wrapper(wrapped) and table.adds_wrappers(plain, wrapped.causes[0]) {
    branch_rows_agree(table, above_plain, plain, wrapped_chain, wrapped.causes[0])
  } else if is_branch_end(plain) {
    first_matches_agree(table, plain_chain, wrapped_chain, 0)
  } else {
    prove every i in 0..wrapped.causes.size {
      table.branch_rows(plain_chain, plain.causes[i])
        == table.branch_rows(wrapped_chain, wrapped.causes[i])
    } by {
      branch_rows_agree(table, plain_chain, plain.causes[i], wrapped_chain, wrapped.causes[i])
    }

    flat_map_same(
      plain.causes,
      cause => table.branch_rows(plain_chain, cause),
      wrapped.causes,
      cause => table.branch_rows(wrapped_chain, cause),
    )
  }
}

proof fn first_matches_agree(table: Table, a: [Face], b: [Face], start: Int) {
  require table.is_level(a, b), 0 <= start < table.rows.size
  decreases table.rows.size - start

  claim table.first_match(a, start) == table.first_match(b, start)

  pattern = table.rows[start].pattern
  earliest_matches_suffice(pattern, a, pattern.size)
  earliest_matches_suffice(pattern, b, pattern.size)
  if start + 1 < table.rows.size { first_matches_agree(table, a, b, start + 1) }
}

spec fn Table.part_rows(self, above: [Face], top: Error, path: [Int]) -> [Int] {
  part = error_at(top, path) else return []
  @branch_rows(above + wrappers_of(top, path), part)
}

proof fn rows_follow_a_part(table: Table, top: Error, path: [Int]) {
  require is_visible(top, path)

  claim table.rows_for(part_branches(top, path)) == table.part_rows([], top, path)

  part_has_its_own_branches(top, path)
  if error_at(top, path) is some(part) {
    rows_follow_branches(table, wrappers_of(top, path), path, part)
  }
}

proof fn part_rows_agree(
  table: Table,
  above_plain: [Face],
  plain: Error,
  path: [Int],
  above_wrapped: [Face],
  wrapped: Error,
  longer: [Int],
) {
  require table.wraps_part(plain, path, wrapped, longer), table.is_level(above_plain, above_wrapped)
  decreases longer.size

  claim is_visible(plain, path) and is_visible(wrapped, longer)
  claim table.part_rows(above_plain, plain, path) == table.part_rows(above_wrapped, wrapped, longer)

  if longer.size == 0 {
    branch_rows_agree(table, above_plain, plain, above_wrapped, wrapped)
  } else {
    inner = wrapped.causes[longer[0]]
    wrapped_chain = above_wrapped + [face_of(wrapped)]
    if table.is_unmentioned_wrapper(wrapped) and table.wraps_part(plain, path, inner, longer[1..]) {
      part_rows_agree(table, above_plain, plain, path, wrapped_chain, inner, longer[1..])
    } else {
      plain_chain = above_plain + [face_of(plain)]
      cause = plain.causes[path[0]]
      part_rows_agree(table, plain_chain, cause, path[1..], wrapped_chain, inner, longer[1..])
    }
  }
}
