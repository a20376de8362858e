// Shows that keeping the strictest branch so far gives the plan that all the branches call for.

part of tables

import ../outline { Branch }

// What each of these branches needs, if its longest request is at the same place in `waits`.
spec fn Table.listed_needs(self, found: [Branch], waits: [Int], attempts: Int) -> [Need] {
  decreases found.size
  claim result.size == found.size
  claim every i in 0..found.size {
    identical(result[i], @need_of(found[i], waits.get(i) else 0, attempts))
  }

  branch = found.last() else return []
  last = found.size - 1
  @listed_needs(found[..last], waits, attempts)
    + [@need_of(branch, waits.get(last) else 0, attempts)]
}

// The last of these branches calls for `action`, and those before it call for `other`.
proof fn the_stricter_action_stands(
  table: Table,
  needs: [Need],
  time_left_ms: Int?,
  named: Int,
  other: Action,
  action: Action,
) {
  spec last = needs.size - 1

  require needs.size > 1, every need in needs { 0 <= need.row < table.rows.size }
  require calls_for(needs[..last], time_left_ms, other)
  require table.is_to_be_named(needs[..last], other, named)
  require calls_for([needs[last]], time_left_ms, action)

  claim if table.overrides(needs[last].row, action, needs[named].row, other) {
    calls_for(needs, time_left_ms, action) and table.is_to_be_named(needs, action, last)
  } else {
    calls_for(needs, time_left_ms, other) and table.is_to_be_named(needs, other, named)
  }
}
