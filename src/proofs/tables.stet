// Shows that a pass over an outline finds the same branches as a walk down the error's tree.

part of tables

// The row for each branch that ends in this part of an outline.
spec fn Table.outline_rows(self, outline: [Entry]) -> [Int] {
  claim every row in result { 0 <= row < @rows.size }

  last = outline.last() else return []
  earlier = @outline_rows(outline[..outline.size - 1])
  if last.ends_branch { earlier + [@first_match(chain_down_to(outline), 0)] } else { earlier }
}

// Whether the next entry of an outline can be a cause at the end of this chain.
spec fn is_within(outline: [Entry], chain: [Face]) -> Bool {
  chain.size <= chain_down_to(outline).size
    and identical(chain_down_to(outline)[..chain.size], chain)
}

proof fn outline_has_the_branches(table: Table, before: [Entry], above: [Face], error: Error) {
  require is_within(before, above)

  spec after = before + entries(error, above.size)

  claim table.outline_rows(after) == table.outline_rows(before) + table.branch_rows(above, error)
  claim is_within(after, above)

  chain = above + [face_of(error)]
  opened =
    before + [Entry { face: face_of(error), depth: above.size, ends_branch: is_branch_end(error) }]
  if not is_branch_end(error) {
    outline_has_each_cause(table, opened, chain, error.causes, error.causes.size)
  }
}

proof fn outline_has_each_cause(
  table: Table,
  before: [Entry],
  above: [Face],
  causes: [Error],
  count: Int,
) {
  require is_within(before, above), 0 <= count <= causes.size

  spec after = before + causes[..count].flat_map(cause => entries(cause, above.size))

  claim table.outline_rows(after)
    == table.outline_rows(before)
      + causes[..count].flat_map(cause => table.branch_rows(above, cause))
  claim is_within(after, above)

  if count > 0 {
    earlier = before + causes[..count - 1].flat_map(cause => entries(cause, above.size))
    outline_has_each_cause(table, before, above, causes, count - 1)
    outline_has_the_branches(table, earlier, above, causes[count - 1])
  }
}
