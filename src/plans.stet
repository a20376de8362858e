// Plans a retry. Each branch calls for an action, and the strictest of them is the plan.

part of tables

import ./errors { Error }
import ./outline {
  Branch, Line, Outline, as_entries, branches_are_only_added, is_outline, last_branch, last_chain,
  longest_request, outline_branches, outline_has_the_branches, outline_of, part_branches,
  requests_follow_branches, sizes_follow_depth,
}

pub type Action = retry(wait_ms: Int) | out_of_time(wait_ms: Int) | out_of_attempts | forbidden

pub data Plan {
  action: Action,
  // These two are what a verdict would give on the branch that's responsible for the action.
  cause: Cause,
  rule_index: Size?,
}

// Says whether to try again, and after how long. `attempts` includes the one that just failed, and
// counts as 1 if it's less.
pub fn Table.plan(self, error: Error, attempts: Int, time_left_ms: Int? = none) -> Plan
    uses nothing {
  claim never panics
  claim terminates
  claim @is_plan_for(@needs_of(error, [], attempts), time_left_ms, result)

  proof outline_has_the_branches(error)
  proof requests_follow_branches(error)
  Outline { lines, requested_waits_ms } = outline_of(error)
  @plan_outline(lines, requested_waits_ms, max(attempts, 1), time_left_ms)
}

fn Table.plan_outline(
  self,
  lines: [Line],
  requested_waits_ms: [Int],
  attempts: Int,
  time_left_ms: Int?,
) -> Plan {
  spec outline = as_entries(lines)
  spec found = outline_branches(outline)
  spec needs = @listed_needs(found, requested_waits_ms, attempts)

  proved require is_outline(outline) and found.size > 0 and found.size == requested_waits_ms.size
  proved require attempts >= 1
  claim @is_plan_for(needs, time_left_ms, result)

  picks = @pick_rows(lines)
  spec var named = 0  // The position among the branches of the strictest one so far.
  var strictest: (Size, Action)? = none, branch = 0
  for at, line in lines {
    invariant branch == outline_branches(outline[..at]).size and branch <= needs.size
    invariant if strictest is some((end, chosen)) {
      end < at
        and 0 <= named < branch
        and identical(found[named], last_branch(outline[..end + 1]))
        and picks[end] == needs[named].row
        and calls_for(needs[..branch], time_left_ms, chosen)
        and @is_to_be_named(needs[..branch], chosen, named)
    } else {
      branch == 0
    }

    if not line.ends_branch { continue }
    proof branches_are_only_added(outline, at + 1)
    prove branch < found.size and identical(found[branch], last_branch(outline[..at + 1]))
    prove picks[at] == needs[branch].row
    action = @rows[picks[at]].action(requested_waits_ms[branch], attempts, time_left_ms)
    prove calls_for([needs[branch]], time_left_ms, action)
    proof if strictest is some((_, other)) {
      the_stricter_action_stands(self, needs[..branch + 1], time_left_ms, named, other, action)
    }

    branch += 1
    if strictest is some((end, other)) and not @overrides(picks[at], action, picks[end], other) {
      continue
    }

    strictest = (at, action)
    spec named = branch - 1
  }

  (end, action) = strictest else never  // Every error has a branch.
  proof sizes_follow_depth(outline[..end + 1])
  cause = @rows[picks[end]].cause_in(last_chain(lines[..=end]))
  plan = Plan { action, cause, rule_index: @rule_index_of(picks[end]) }
  prove @is_to_be_named(needs, action, named) and @names(plan, needs[named])
  plan
}

// What a branch with this row would call for if it were alone.
fn Row.action(self, requested_wait_ms: Int, attempts: Int, time_left_ms: Int?) -> Action {
  proved require attempts >= 1

  if not @can_retry { return :forbidden }
  if @schedule.attempt_limit is some(limit) and attempts >= limit { return :out_of_attempts }

  wait_ms = max(@schedule.wait_after(attempts), requested_wait_ms)
  if time_left_ms is some(left) and wait_ms >= left {
    :out_of_time(wait_ms)
  } else {
    :retry(wait_ms)
  }
}

// Whether a branch with this row and action takes the plan from an earlier branch.
fn Table.overrides(self, index: Size, action: Action, other_index: Size, other: Action) -> Bool {
  proved require index < @rows.size and other_index < @rows.size

  if action == other {
    @outranks(index, other_index)
  } else {
    action.strictness() > other.strictness()
  }
}

fn Action.strictness(self) -> (Int, Int) {
  match self {
    :retry(wait_ms) => (0, wait_ms)
    :out_of_time(wait_ms) => (1, wait_ms)
    :out_of_attempts => (2, 0)
    :forbidden => (3, 0)
  }
}

// The claims are written in terms of these definitions, which are never compiled.

// What one branch needs of a plan, after some number of attempts.
spec data Need { branch: Branch, row: Int, forbids: Bool, has_reached_limit: Bool, wait_ms: Int }

// What each branch through the part at this path needs. The whole error is the part at [].
spec fn Table.needs_of(self, error: Error, path: [Int], attempts: Int) -> [Need] {
  part_branches(error, path)
    .map(branch => @need_of(branch, longest_request(error, branch.path), max(attempts, 1)))
}

spec fn Table.need_of(self, branch: Branch, request: Int, attempts: Int) -> Need {
  row = @first_match(branch.faces, 0)
  schedule = @rows[row].schedule
  Need {
    branch,
    row,
    forbids: not @rows[row].can_retry,
    has_reached_limit: schedule.attempt_limit is some(limit) and attempts >= limit,
    wait_ms: max(schedule.doubled_wait(attempts), request),
  }
}

// Whether every field of a plan is right for branches that have these needs.
spec fn Table.is_plan_for(self, needs: [Need], time_left_ms: Int?, plan: Plan) -> Bool {
  calls_for(needs, time_left_ms, plan.action) and any i in 0..needs.size {
    @is_to_be_named(needs, plan.action, i) and @names(plan, needs[i])
  }
}

// Whether this is the first of the four actions that applies.
spec fn calls_for(needs: [Need], time_left_ms: Int?, action: Action) -> Bool {
  if (any need in needs { need.forbids }) { return action == :forbidden }
  if (any need in needs { need.has_reached_limit }) { return action == :out_of_attempts }
  match action {
    :out_of_time(wait_ms) =>
      is_longest_wait(needs, wait_ms) and time_left_ms is some(left) and wait_ms >= left
    :retry(wait_ms) =>
      is_longest_wait(needs, wait_ms) and not (time_left_ms is some(left) and wait_ms >= left)
    :forbidden | :out_of_attempts => false
  }
}

spec fn is_longest_wait(needs: [Need], wait_ms: Int) -> Bool {
  (any need in needs { need.wait_ms == wait_ms })
    and every need in needs { need.wait_ms <= wait_ms }
}

spec fn is_responsible(need: Need, action: Action) -> Bool {
  match action {
    :forbidden => need.forbids
    :out_of_attempts => need.has_reached_limit
    :out_of_time(wait_ms) | :retry(wait_ms) => need.wait_ms == wait_ms
  }
}

// Whether this is the branch that a verdict would take, among those that are responsible.
spec fn Table.is_to_be_named(self, needs: [Need], action: Action, named: Int) -> Bool {
  0 <= named < needs.size
    and (every need in needs { 0 <= need.row < @rows.size })
    and is_responsible(needs[named], action)
    and every i, need in needs {
      not is_responsible(need, action)
        or @is_worse(needs[named].row, need.row)
        or (needs[named].row == need.row and named <= i)
    }
}

// Whether a plan has this branch's cause and the position of its rule.
spec fn Table.names(self, plan: Plan, need: Need) -> Bool {
  @is_cause_on(need.branch, plan.cause)
    and if plan.rule_index is some(index) {
      index == need.row and index < @rows.size - 1
    } else {
      need.row == @rows.size - 1
    }
}
