// What limits and waits do, and what they leave alone. The part at [] is the whole error.

part of tables

import ../errors { Error, error_at }
import ../outline {
  is_branch_end, is_visible, longest_request, part_branches, part_outline_has_the_branches,
  requests,
}
import ../rules { Category, Rule }

// No part is sent again sooner than was asked by one of its wrappers, by itself or by one of its
// causes, unless that's beneath an opaque error. The same goes for work that's queued for later.
pub proof fn no_request_is_cut_short(
  table: Table,
  error: Error,
  path: [Int],
  attempts: Int,
  time_left_ms: Int?,
  asking_path: [Int],
) {
  require is_visible(error, asking_path)
  require asking_path.is_prefix_of(path) or path.is_prefix_of(asking_path)

  claim if table.plan_part(error, path, attempts, time_left_ms) is some(plan)
      and plan.action is :retry(wait_ms) | :out_of_time(wait_ms) {
    error.cause_at(asking_path) is some(asking) and wait_ms >= (asking.requested_wait_ms else 0)
  }

  if is_visible(error, path) {
    part_outline_has_the_branches(error, path)
    a_request_reaches_the_part(error, path, asking_path, 0)
  }
}

// Two lists of rules that differ only in their limits and waits give a part the same verdict.
pub proof fn limits_and_waits_change_no_verdict(
  rules: [Rule],
  others: [Rule],
  otherwise: Category,
  error: Error,
  path: [Int],
) {
  require rules.size == others.size
  require every i, rule in rules { without_schedule(rule) == without_schedule(others[i]) }

  claim if Table.new(rules, otherwise) returns a and Table.new(others, otherwise) returns b {
    a.classify_part(error, path) == b.classify_part(error, path)
  }

  if Table.new(rules, otherwise) returns a and Table.new(others, otherwise) returns b {
    verdicts_agree(a, b, error, path)
  }
}

// The laws are written in terms of this definition.

spec fn without_schedule(rule: Rule) -> Rule {
  Rule { ..rule, attempt_limit: none, first_wait_ms: 0, longest_wait_ms: none }
}

// The rest is only here for the proofs.

proof fn a_request_reaches_the_part(top: Error, path: [Int], asking_path: [Int], above: Int) {
  require is_visible(top, path), is_visible(top, asking_path), above >= 0
  require asking_path.is_prefix_of(path) or path.is_prefix_of(asking_path)
  decreases path.size

  claim error_at(top, path) is some(part)
    and error_at(top, asking_path) is some(asking)
    and any wait in requests(part, max(above, longest_request(top, path))) {
      wait >= above and wait >= (asking.requested_wait_ms else 0)
    }

  longest = max(above, top.requested_wait_ms else 0)
  if path.size == 0 {
    a_request_is_on_some_branch(top, asking_path, longest)
  } else {
    rest = asking_path[min(1, asking_path.size)..]
    a_request_reaches_the_part(top.causes[path[0]], path[1..], rest, longest)
  }
}

proof fn a_request_is_on_some_branch(top: Error, path: [Int], above: Int) {
  require is_visible(top, path)

  claim error_at(top, path) is some(asking) and any wait in requests(top, above) {
    wait >= above and wait >= (asking.requested_wait_ms else 0)
  }

  longest = max(above, top.requested_wait_ms else 0)
  if path.size > 0 {
    a_request_is_on_some_branch(top.causes[path[0]], path[1..], longest)
  } else if not is_branch_end(top) {
    a_request_is_on_some_branch(top.causes[0], [], longest)
  }
}

spec fn differ_only_in_schedules(a: Table, b: Table) -> Bool {
  a.rows.size == b.rows.size and every i, row in a.rows {
    row.pattern == b.rows[i].pattern
      and row.category == b.rows[i].category
      and row.can_retry == b.rows[i].can_retry
      and if row.template is some(template) {
        b.rows[i].template is some(other) and template.tokens() == other.tokens()
      } else {
        b.rows[i].template is none
      }
  }
}

proof fn verdicts_agree(a: Table, b: Table, error: Error, path: [Int]) {
  require differ_only_in_schedules(a, b)

  claim a.classify_part(error, path) == b.classify_part(error, path)

  found = part_branches(error, path)
  prove every branch in found {
    a.first_match(branch.faces, 0) == b.first_match(branch.faces, 0)
  }

  prove a.rows_for(found) == b.rows_for(found)
  if a.classify_part(error, path) is some(by_a) and b.classify_part(error, path) is some(by_b) {
    prove a.winning_row(by_a) == b.winning_row(by_b)
  }
}
