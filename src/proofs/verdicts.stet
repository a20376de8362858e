// Shows that a pass over an outline picks the same rows as a walk down the error's tree.

part of tables

// The row for each branch that ends in this part of an outline.
spec fn Table.outline_rows(self, outline: [Entry]) -> [Int] {
  claim every row in result { 0 <= row < @rows.size }

  last = outline.last() else return []
  earlier = @outline_rows(outline[..outline.size - 1])
  if last.ends_branch { earlier + [@first_match(chain_down_to(outline), 0)] } else { earlier }
}

proof fn outline_rows_follow_branches(table: Table, outline: [Entry]) {
  decreases outline.size

  claim table.outline_rows(outline) == table.rows_for(outline_branches(outline))

  if outline.size > 0 {
    outline_rows_follow_branches(table, outline[..outline.size - 1])
  }
}

proof fn rows_follow_branches(table: Table, above: [Face], path: [Int], error: Error) {
  claim table.branch_rows(above, error) == table.rows_for(branches(above, path, error))

  if not is_branch_end(error) {
    rows_follow_causes(table, above + [face_of(error)], path, error.causes, error.causes.size)
  }
}

proof fn rows_follow_causes(table: Table, above: [Face], path: [Int], causes: [Error], count: Int) {
  require 0 <= count <= causes.size

  claim causes[..count].flat_map(cause => table.branch_rows(above, cause))
    == table.rows_for(branches_of_causes(above, path, causes, count))

  if count > 0 {
    rows_follow_causes(table, above, path, causes, count - 1)
    rows_follow_branches(table, above, path + [count - 1], causes[count - 1])
  }
}
