// Shows that the rows of an error's branches can be found by a walk down its tree, which suits the
// laws that compare two errors.

part of tables

import ../errors { Error }
import ../outline {
  Face, branches, branches_of_causes, face_of, is_branch_end, the_whole_has_every_branch,
}

// The row for each branch of an error, which is beneath the chain `above`.
spec fn Table.branch_rows(self, above: [Face], error: Error) -> [Int] {
  chain = above + [face_of(error)]
  if is_branch_end(error) { return [@first_match(chain, 0)] }
  error.causes.flat_map(cause => @branch_rows(chain, cause))
}

proof fn the_verdict_follows_the_tree(table: Table, error: Error) {
  claim table.is_verdict_on(table.branch_rows([], error), table.classify(error))

  the_whole_has_every_branch(error)
  rows_follow_branches(table, [], [], error)
}

proof fn rows_follow_branches(table: Table, above: [Face], path: [Int], error: Error) {
  claim table.branch_rows(above, error) == table.rows_for(branches(above, path, error))

  if not is_branch_end(error) {
    rows_follow_causes(table, above + [face_of(error)], path, error.causes, error.causes.size)
  }
}

proof fn rows_follow_causes(table: Table, above: [Face], path: [Int], causes: [Error], count: Int) {
  require 0 <= count <= causes.size

  claim causes[..count].flat_map(cause => table.branch_rows(above, cause))
    == table.rows_for(branches_of_causes(above, path, causes, count))

  if count > 0 {
    rows_follow_causes(table, above, path, causes, count - 1)
    rows_follow_branches(table, above, path + [count - 1], causes[count - 1])
  }
}
