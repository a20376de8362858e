// The package's laws, each of which is about several calls. This file is only here for its proofs.

part of tables

// Whether `part` is the same error as `bundle`, but with just one of its causes.
spec fn keeps_one_cause(bundle: Error, position: Int, part: Error) -> Bool {
  identical(face_of(part), face_of(bundle))
    and part.is_opaque == bundle.is_opaque
    and 0 <= position < bundle.causes.size
    and identical(part.causes, [bundle.causes[position]])
}

// A bundle is never less severe, or easier to retry, than it would be with just one of its causes.
pub proof fn siblings_excuse_nothing(table: Table, bundle: Error, position: Int, part: Error) {
  require keeps_one_cause(bundle, position, part)

  claim table.classify(bundle).category.severity >= table.classify(part).category.severity
  claim table.classify(part).can_retry or not table.classify(bundle).can_retry

  the_verdict_follows_the_tree(table, bundle)
  the_verdict_follows_the_tree(table, part)
  prove every row in table.branch_rows([], part) { table.branch_rows([], bundle).has(row) }
}

spec fn Table.mentions(self, error: Error) -> Bool {
  any row in @rows {
    any step in row.pattern { matches_spec(step, face_of(error)) }
  }
}

spec fn Table.is_unmentioned_wrapper(self, error: Error) -> Bool {
  error.causes.size == 1 and not error.is_opaque and not @mentions(error)
}

// Whether `wrapped` is `plain` with any number of unmentioned wrappers added, at any depths.
spec fn Table.adds_wrappers(self, plain: Error, wrapped: Error) -> Bool {
  if @is_unmentioned_wrapper(wrapped) and @adds_wrappers(plain, wrapped.causes[0]) { return true }
  plain.kind == wrapped.kind
    and plain.code == wrapped.code
    and plain.is_opaque == wrapped.is_opaque
    and plain.causes.size == wrapped.causes.size
    and every i in 0..wrapped.causes.size { @adds_wrappers(plain.causes[i], wrapped.causes[i]) }
}

// Wrappers that no rule mentions change neither the category nor the decision.
pub proof fn wrappers_change_nothing(table: Table, plain: Error, wrapped: Error) {
  require table.adds_wrappers(plain, wrapped)

  claim table.classify(plain).category == table.classify(wrapped).category
  claim table.classify(plain).can_retry == table.classify(wrapped).can_retry
  claim table.classify(plain).rule_index == table.classify(wrapped).rule_index

  the_verdict_follows_the_tree(table, plain)
  the_verdict_follows_the_tree(table, wrapped)
  branch_rows_agree(table, [], plain, [], wrapped)
}

// Whether every rule has got equally far along two chains.
spec fn Table.is_level(self, a: [Face], b: [Face]) -> Bool {
  every row in @rows { steps_found(row.pattern, a) == steps_found(row.pattern, b) }
}

proof fn branch_rows_agree(
  table: Table,
  above_plain: [Face],
  plain: Error,
  above_wrapped: [Face],
  wrapped: Error,
) {
  require table.adds_wrappers(plain, wrapped), table.is_level(above_plain, above_wrapped)

  claim table.branch_rows(above_plain, plain) == table.branch_rows(above_wrapped, wrapped)

  plain_chain = above_plain + [face_of(plain)]
  wrapped_chain = above_wrapped + [face_of(wrapped)]
  if table.is_unmentioned_wrapper(wrapped) and table.adds_wrappers(plain, wrapped.causes[0]) {
    branch_rows_agree(table, above_plain, plain, wrapped_chain, wrapped.causes[0])
  } else if is_branch_end(plain) {
    first_matches_agree(table, plain_chain, wrapped_chain, 0)
  } else {
    prove every i in 0..wrapped.causes.size {
      table.branch_rows(plain_chain, plain.causes[i])
        == table.branch_rows(wrapped_chain, wrapped.causes[i])
    } by {
      branch_rows_agree(table, plain_chain, plain.causes[i], wrapped_chain, wrapped.causes[i])
    }

    flat_map_same(
      plain.causes,
      cause => table.branch_rows(plain_chain, cause),
      wrapped.causes,
      cause => table.branch_rows(wrapped_chain, cause),
    )
  }
}

proof fn first_matches_agree(table: Table, a: [Face], b: [Face], start: Int) {
  require table.is_level(a, b), 0 <= start < table.rows.size
  decreases table.rows.size - start

  claim table.first_match(a, start) == table.first_match(b, start)

  pattern = table.rows[start].pattern
  earliest_matches_suffice(pattern, a, pattern.size)
  earliest_matches_suffice(pattern, b, pattern.size)
  if start + 1 < table.rows.size { first_matches_agree(table, a, b, start + 1) }
}

// A verdict's path leads to its cause, without going through an opaque error. That's an error which
// the rule's last step describes, or the end of a branch if there are no steps.
pub proof fn the_path_leads_to_the_cause(table: Table, error: Error) {
  spec verdict = table.classify(error)
  spec pattern = table.rows[table.winning_row(verdict)].pattern

  claim is_visible(error, verdict.cause.path)
  claim error.cause_at(verdict.cause.path) is some(cause)
    and cause.kind == verdict.cause.kind
    and cause.code == verdict.cause.code
    and if pattern.last() is some(step) {
      matches_spec(step, face_of(cause))
    } else {
      is_branch_end(cause)
    }

  branches_are_real([], [], error)
  if table.winning_branch(branches([], [], error), verdict) is some(branch) {
    earliest_matches_suffice(pattern, branch.faces, pattern.size)
    a_path_leads_along_its_branch(error, branch.faces, branch.path, verdict.cause.path.size)
  }
}
