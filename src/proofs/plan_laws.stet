// The laws about plans, as a user meets them. This file is only here for its proofs.

part of tables

// No server is called again sooner than it asked, wherever its error is, unless that's beneath an
// opaque one. The same goes for work that's queued for later.
pub proof fn no_request_is_cut_short(
  table: Table,
  error: Error,
  attempts: Int,
  time_left_ms: Int?,
  path: [Int],
) {
  require is_visible(error, path)

  claim if table.plan(error, attempts, time_left_ms).action is :retry(wait_ms)
      | :out_of_time(wait_ms) {
    error.cause_at(path) is some(asking) and wait_ms >= (asking.requested_wait_ms else 0)
  }

  requests_follow_branches(error)
  a_request_is_on_some_branch(error, path, 0)
}

proof fn a_request_is_on_some_branch(top: Error, path: [Int], above: Int) {
  require is_visible(top, path)

  claim error_at(top, path) is some(asking) and any wait in requests(top, above) {
    wait >= above and wait >= (asking.requested_wait_ms else 0)
  }

  longest = max(above, top.requested_wait_ms else 0)
  if path.size > 0 {
    a_request_is_on_some_branch(top.causes[path[0]], path[1..], longest)
  } else if not is_branch_end(top) {
    a_request_is_on_some_branch(top.causes[0], [], longest)
  }
}

// Whether two errors differ only in their private fields and in what's beneath opaque errors.
spec fn look_and_ask_alike(a: Error, b: Error) -> Bool {
  look_alike(a, b)
    and a.requested_wait_ms == b.requested_wait_ms
    and (a.is_opaque
      or (a.causes.size == b.causes.size
        and every i in 0..a.causes.size { look_and_ask_alike(a.causes[i], b.causes[i]) }))
}

// No part of a plan depends on a private field, or on anything beneath an opaque error.
pub proof fn hidden_parts_change_no_plan(
  table: Table,
  a: Error,
  b: Error,
  attempts: Int,
  time_left_ms: Int?,
) {
  require look_and_ask_alike(a, b)

  claim table.plan(a, attempts, time_left_ms) == table.plan(b, attempts, time_left_ms)

  outlines_agree(a, b, 0)
  requests_agree(a, b, 0)
}

proof fn requests_agree(a: Error, b: Error, above: Int) {
  require look_and_ask_alike(a, b)

  claim requests(a, above) == requests(b, above)

  longest = max(above, a.requested_wait_ms else 0)
  if not a.is_opaque {
    prove every i in 0..a.causes.size {
      requests(a.causes[i], longest) == requests(b.causes[i], longest)
    } by {
      requests_agree(a.causes[i], b.causes[i], longest)
    }
  }
}

// What's put beneath an opaque error is hidden from plans, and the next law says that no later call
// brings it out.
pub proof fn no_plan_sees_an_opaque_errors_causes(error: Error, cause: Error, causes: List<Error>) {
  claim look_and_ask_alike(error.as_opaque().caused_by(cause), error.as_opaque())
  claim look_and_ask_alike(error.as_opaque().caused_by_all(causes), error.as_opaque())
  claim look_and_ask_alike(error.caused_by(cause).as_opaque(), error.as_opaque())
  claim look_and_ask_alike(error.caused_by_all(causes).as_opaque(), error.as_opaque())
}

pub proof fn no_call_reveals_anything_to_a_plan(
  a: Error,
  b: Error,
  name: Text,
  value: Text,
  ms: Int,
  other: Error,
  before: List<Error>,
  after: List<Error>,
) {
  require look_and_ask_alike(a, b)

  claim look_and_ask_alike(a.as_opaque(), b.as_opaque())
  claim look_and_ask_alike(a.with_public(name, value), b.with_public(name, value))
  claim look_and_ask_alike(a.with_private(name, value), b.with_private(name, value))
  claim look_and_ask_alike(a.with_requested_wait(ms), b.with_requested_wait(ms))
  claim look_and_ask_alike(a.caused_by(other), b.caused_by(other))
  claim look_and_ask_alike(a.caused_by_all(after), b.caused_by_all(after))
  claim look_and_ask_alike(other.caused_by(a), other.caused_by(b))
  claim look_and_ask_alike(
    other.caused_by_all(before).caused_by_all([a]).caused_by_all(after),
    other.caused_by_all(before).caused_by_all([b]).caused_by_all(after),
  )

  no_call_reveals_anything(a, b, name, value, ms, other, before, after)
  prove every error: Error { look_and_ask_alike(error, error) } by {
    looks_and_asks_like_itself(error)
  }
}

proof fn looks_and_asks_like_itself(error: Error) {
  claim look_and_ask_alike(error, error)

  prove every cause in error.causes { look_and_ask_alike(cause, cause) } by {
    looks_and_asks_like_itself(cause)
  }
}

// Errors that look alike get the same verdict, whatever calls come later.
pub proof fn a_request_changes_no_verdict(error: Error, ms: Int) {
  claim look_alike(error.with_requested_wait(ms), error)
}

// Two lists of rules that differ only in their limits and waits give the same verdicts.
pub proof fn limits_and_waits_change_no_verdict(
  rules: [Rule],
  others: [Rule],
  otherwise: Category,
  error: Error,
) {
  require rules.size == others.size
  require every i, rule in rules { without_schedule(rule) == without_schedule(others[i]) }

  claim if Table.new(rules, otherwise) returns a and Table.new(others, otherwise) returns b {
    a.classify(error) == b.classify(error)
  }

  if Table.new(rules, otherwise) returns a and Table.new(others, otherwise) returns b {
    verdicts_agree(a, b, error)
  }
}

spec fn without_schedule(rule: Rule) -> Rule {
  Rule { ..rule, attempt_limit: none, first_wait_ms: 0, longest_wait_ms: none }
}

spec fn differ_only_in_schedules(a: Table, b: Table) -> Bool {
  a.rows.size == b.rows.size and every i, row in a.rows {
    row.pattern == b.rows[i].pattern
      and row.category == b.rows[i].category
      and row.can_retry == b.rows[i].can_retry
      and if row.template is some(template) {
        b.rows[i].template is some(other) and template.tokens() == other.tokens()
      } else {
        b.rows[i].template is none
      }
  }
}

proof fn verdicts_agree(a: Table, b: Table, error: Error) {
  require differ_only_in_schedules(a, b)

  claim a.classify(error) == b.classify(error)

  found = branches([], [], error)
  prove every branch in found {
    a.first_match(branch.faces, 0) == b.first_match(branch.faces, 0)
  }

  prove a.rows_for(found) == b.rows_for(found)
  rows_follow_branches(a, [], [], error)
  rows_follow_branches(b, [], [], error)
  prove a.winning_row(a.classify(error)) == b.winning_row(b.classify(error))
}
