// Shows that an answer from a part's outline is right for the real branches, once its cause is
// placed along the part's path.

part of tables

import ../outline { Branch, placed, placed_branches }

spec fn is_placed(before: Cause, path: [Int], after: Cause) -> Bool {
  after.kind == before.kind
    and after.code == before.code
    and after.path == placed(before.path, path)
}

proof fn placing_keeps_a_verdict(
  table: Table,
  found: [Branch],
  path: [Int],
  before: Verdict,
  after: Verdict,
) {
  require table.is_verdict_for(found, before), is_placed(before.cause, path, after.cause)
  require after == Verdict { ..before, cause: after.cause }

  claim table.is_verdict_for(placed_branches(found, path), after)

  prove table.rows_for(placed_branches(found, path)) == table.rows_for(found)
}

proof fn placing_keeps_a_plan(
  table: Table,
  needs: [Need],
  real: [Need],
  path: [Int],
  time_left_ms: Int?,
  before: Plan,
  after: Plan,
) {
  require table.is_plan_for(needs, time_left_ms, before), is_placed(before.cause, path, after.cause)
  require after.action == before.action, after.rule_index == before.rule_index
  require real.size == needs.size
  require every i, need in needs {
    identical(real[i], Need {
      ..need,
      branch: Branch { faces: need.branch.faces, path: placed(need.branch.path, path) },
    })
  }

  claim table.is_plan_for(real, time_left_ms, after)
}
