// Plans a retry. Each branch calls for an action, and the strictest of them is the plan.

part of tables

pub type Action = retry(wait_ms: Int) | out_of_time(wait_ms: Int) | out_of_attempts | forbidden

pub data Plan {
  action: Action,
  // These two are what a verdict would give on the branch that's responsible for the action.
  cause: Cause,
  rule_index: Size?,
}

// Says whether to try again, and after how long. `attempts` includes the one that just failed, and
// counts as 1 if it's less.
pub fn Table.plan(self, error: Error, attempts: Int, time_left_ms: Int? = none) -> Plan {
  proof outline_has_the_branches(error)
  Outline { lines, requested_waits_ms } = outline_of(error)
  @plan_outline(lines, requested_waits_ms, max(attempts, 1), time_left_ms)
}

fn Table.plan_outline(
  self,
  lines: [Line],
  requested_waits_ms: [Int],
  attempts: Int,
  time_left_ms: Int?,
) -> Plan {
  picks = @pick_rows(lines)
  var strictest: (Size, Action)? = none, branch = 0
  for at, line in lines {
    if not line.ends_branch { continue }
    action = @rows[picks[at]].action(requested_waits_ms[branch], attempts, time_left_ms)
    branch += 1
    if strictest is some((end, other)) and not @overrides(picks[at], action, picks[end], other) {
      continue
    }

    strictest = (at, action)
  }

  (end, action) = strictest else never  // Every error has a branch.
  verdict = @verdict_for(picks[end], lines[..=end], @rows[picks[end]].can_retry)
  Plan { action, cause: verdict.cause, rule_index: verdict.rule_index }
}

// What a branch with this row would call for if it were alone.
fn Row.action(self, requested_wait_ms: Int, attempts: Int, time_left_ms: Int?) -> Action {
  if not @can_retry { return :forbidden }
  if @schedule.attempt_limit is some(limit) and attempts >= limit { return :out_of_attempts }

  wait_ms = max(@schedule.wait_after(attempts), requested_wait_ms)
  if time_left_ms is some(left) and wait_ms >= left {
    :out_of_time(wait_ms)
  } else {
    :retry(wait_ms)
  }
}

// Whether a branch with this row and action takes the plan from an earlier branch.
fn Table.overrides(self, index: Size, action: Action, other_index: Size, other: Action) -> Bool {
  if action == other {
    @outranks(index, other_index)
  } else {
    action.strictness() > other.strictness()
  }
}

fn Action.strictness(self) -> (Int, Int) {
  match self {
    :retry(wait_ms) => (0, wait_ms)
    :out_of_time(wait_ms) => (1, wait_ms)
    :out_of_attempts => (2, 0)
    :forbidden => (3, 0)
  }
}
