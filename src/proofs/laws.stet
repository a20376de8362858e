// The package's laws, each of which is about several calls. This file is only here for its proofs.

part of tables

// Whether `part` is the same error as `bundle`, but with just one of its causes.
spec fn keeps_one_cause(bundle: Error, position: Int, part: Error) -> Bool {
  identical(face_of(part), face_of(bundle))
    and part.is_opaque == bundle.is_opaque
    and 0 <= position < bundle.causes.size
    and identical(part.causes, [bundle.causes[position]])
}

// A bundle is never less severe, or easier to retry, than it would be with just one of its causes.
pub proof fn siblings_excuse_nothing(table: Table, bundle: Error, position: Int, part: Error) {
  require keeps_one_cause(bundle, position, part)

  claim table.classify(bundle).category.severity >= table.classify(part).category.severity
  claim table.classify(part).can_retry or not table.classify(bundle).can_retry

  the_verdict_follows_the_tree(table, bundle)
  the_verdict_follows_the_tree(table, part)
  prove every row in table.branch_rows([], part) { table.branch_rows([], bundle).has(row) }
}
