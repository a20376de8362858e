// How a bundle's verdict relates to those on its causes.

part of tables

import ../errors { Error }
import ../outline { face_of }

// A bundle that isn't opaque, and that no rule mentions, can be retried exactly when each of its
// causes could be alone, and has the category of one that's as severe as any. `alone` has the
// verdict on each cause.
pub proof fn a_bundle_is_as_bad_as_its_worst_cause(table: Table, bundle: Error, alone: [Verdict]) {
  spec causes = bundle.causes

  require causes.size > 0, not bundle.is_opaque, not table.mentions(bundle)
  require alone.size == causes.size
  require every i, cause in causes {
    table.classify(cause) returns _ and table.classify(cause) == alone[i]
  }

  spec together = table.classify(bundle)

  claim together.can_retry == every verdict in alone { verdict.can_retry }
  claim every verdict in alone { verdict.category.severity <= together.category.severity }
  claim alone.map(verdict => verdict.category).has(together.category)

  prove every cause in causes {
    table.branch_rows([face_of(bundle)], cause) == table.branch_rows([], cause)
  } by {
    adds_no_wrappers(table, cause)
    branch_rows_agree(table, [], cause, [face_of(bundle)], cause)
  }

  rows = causes.map(cause => table.branch_rows([], cause))
  prove every i in 0..causes.size { table.is_verdict_on(rows[i], alone[i]) } by {
    the_verdict_follows_the_tree(table, causes[i])
  }

  prove every i in 0..causes.size {
    every row in rows[i] { table.branch_rows([], bundle).has(row) }
  }

  prove every row in table.branch_rows([], bundle) {
    any i in 0..causes.size { rows[i].has(row) }
  }

  the_verdict_follows_the_tree(table, bundle)
  verdicts_combine(table, rows, alone, table.branch_rows([], bundle), together)
}

// A bundle is never less severe, or easier to retry, than it would be with just one of its causes.
pub proof fn siblings_excuse_nothing(table: Table, bundle: Error, position: Int, trimmed: Error) {
  require keeps_one_cause(bundle, position, trimmed)

  claim table.classify(bundle).category.severity >= table.classify(trimmed).category.severity
  claim table.classify(trimmed).can_retry or not table.classify(bundle).can_retry

  the_verdict_follows_the_tree(table, bundle)
  the_verdict_follows_the_tree(table, trimmed)
  prove every row in table.branch_rows([], trimmed) { table.branch_rows([], bundle).has(row) }
}

// The laws are written in terms of this definition.

// Whether `trimmed` is the same error as `bundle`, but with just one of its causes.
spec fn keeps_one_cause(bundle: Error, position: Int, trimmed: Error) -> Bool {
  identical(face_of(trimmed), face_of(bundle))
    and trimmed.is_opaque == bundle.is_opaque
    and 0 <= position < bundle.causes.size
    and identical(trimmed.causes, [bundle.causes[position]])
}

// The rest is only here for the proofs.

proof fn verdicts_combine(
  table: Table,
  rows: [[Int]],
  alone: [Verdict],
  all_rows: [Int],
  together: Verdict,
) {
  require rows.size == alone.size, table.is_verdict_on(all_rows, together)
  require every i in 0..rows.size { table.is_verdict_on(rows[i], alone[i]) }
  require every i in 0..rows.size {
    every row in rows[i] { all_rows.has(row) }
  }

  require every row in all_rows {
    any i in 0..rows.size { rows[i].has(row) }
  }

  claim together.can_retry == every verdict in alone { verdict.can_retry }
  claim every verdict in alone { verdict.category.severity <= together.category.severity }
  claim alone.map(verdict => verdict.category).has(together.category)
}

proof fn adds_no_wrappers(table: Table, error: Error) {
  claim table.adds_wrappers(error, error)

  prove every cause in error.causes { table.adds_wrappers(cause, cause) } by {
    adds_no_wrappers(table, cause)
  }
}
