// When a retry is allowed. The part at [] is the whole error.

part of tables

import ../errors { Error }
import ../outline { Face, part_branches }
import ../patterns { appears_in }
import ../rules { Category, Rule }

// A part is only retried if the user's first rule to match each branch through it allows that.
// These are the whole error's branches, so they have the part's wrappers.
pub proof fn no_retry_breaks_a_rule(
  rules: [Rule],
  otherwise: Category,
  error: Error,
  path: [Int],
  attempts: Int,
  time_left_ms: Int?,
) {
  claim if Table.new(rules, otherwise) returns table
      and table.plan_part(error, path, attempts, time_left_ms) is some(plan)
      and plan.action is :retry(wait_ms) {
    every branch in part_branches(error, path) {
      rules.find_where(rule => appears_in(rule.pattern, branch.faces)) is some(index)
        and allows_retry(rules[index], max(attempts, 1), wait_ms)
    }
  }

  claim if Table.new(rules, otherwise) returns table
      and table.classify_part(error, path) is some(verdict)
      and verdict.can_retry {
    every branch in part_branches(error, path) {
      rules.find_where(rule => appears_in(rule.pattern, branch.faces)) is some(index)
        and rules[index].can_retry
    }
  }

  if Table.new(rules, otherwise) returns table {
    prove every branch in part_branches(error, path) {
      (rules.find_where(rule => appears_in(rule.pattern, branch.faces)) else rules.size)
        == table.first_match(branch.faces, 0)
    } by {
      no_earlier_row_matches(table, branch.faces, 0)
    }
  }
}

// A caller never sleeps for a negative time, or until its time has run out.
pub proof fn a_retry_fits_the_time_left(
  table: Table,
  error: Error,
  path: [Int],
  attempts: Int,
  time_left_ms: Int?,
) {
  claim if table.plan_part(error, path, attempts, time_left_ms) is some(plan)
      and plan.action is :retry(wait_ms) {
    wait_ms >= 0 and if time_left_ms is some(left) { wait_ms < left }
  }
}

// A part's plan is forbidden exactly when its verdict doesn't allow a retry.
pub proof fn plans_agree_with_verdicts(
  table: Table,
  error: Error,
  path: [Int],
  attempts: Int,
  time_left_ms: Int?,
) {
  claim if table.plan_part(error, path, attempts, time_left_ms) is some(plan) {
    table.classify_part(error, path) is some(verdict)
      and (plan.action != :forbidden) == verdict.can_retry
  }
}

// The laws are written in terms of this definition.

spec fn allows_retry(rule: Rule, attempts: Int, wait_ms: Int) -> Bool {
  first = rule.first_wait_ms
  rule.can_retry
    and (if rule.attempt_limit is some(limit) { attempts < limit } else { true })
    and wait_ms >= min(first * Int(2).power(attempts - 1), rule.longest_wait_ms else first)
}

// The rest is only here for the proofs.

proof fn no_earlier_row_matches(table: Table, chain: [Face], start: Int) {
  require 0 <= start < table.rows.size
  decreases table.rows.size - start

  claim every i in start..table.first_match(chain, start) {
    not appears_in(table.rows[i].pattern, chain)
  }

  if start + 1 < table.rows.size { no_earlier_row_matches(table, chain, start + 1) }
}
