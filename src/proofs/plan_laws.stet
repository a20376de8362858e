// The laws about plans, as a user meets them. This file is only here for its proofs.

part of tables

// Whether two errors differ only in their private fields and in what's beneath opaque errors.
spec fn look_and_ask_alike(a: Error, b: Error) -> Bool {
  look_alike(a, b)
    and a.requested_wait_ms == b.requested_wait_ms
    and (a.is_opaque
      or (a.causes.size == b.causes.size
        and every i in 0..a.causes.size { look_and_ask_alike(a.causes[i], b.causes[i]) }))
}

// No part of a plan depends on a private field, or on anything beneath an opaque error.
pub proof fn hidden_parts_change_no_plan(
  table: Table,
  a: Error,
  b: Error,
  attempts: Int,
  time_left_ms: Int?,
) {
  require look_and_ask_alike(a, b)

  claim table.plan(a, attempts, time_left_ms) == table.plan(b, attempts, time_left_ms)

  outlines_agree(a, b, 0)
  requests_agree(a, b, 0)
}

proof fn requests_agree(a: Error, b: Error, above: Int) {
  require look_and_ask_alike(a, b)

  claim requests(a, above) == requests(b, above)

  longest = max(above, a.requested_wait_ms else 0)
  if not a.is_opaque {
    prove every i in 0..a.causes.size {
      requests(a.causes[i], longest) == requests(b.causes[i], longest)
    } by {
      requests_agree(a.causes[i], b.causes[i], longest)
    }
  }
}

// What's put beneath an opaque error is hidden from plans, and the next law says that no later call
// brings it out.
pub proof fn no_plan_sees_an_opaque_errors_causes(error: Error, cause: Error, causes: List<Error>) {
  claim look_and_ask_alike(error.as_opaque().caused_by(cause), error.as_opaque())
  claim look_and_ask_alike(error.as_opaque().caused_by_all(causes), error.as_opaque())
  claim look_and_ask_alike(error.caused_by(cause).as_opaque(), error.as_opaque())
  claim look_and_ask_alike(error.caused_by_all(causes).as_opaque(), error.as_opaque())
}

pub proof fn no_call_reveals_anything_to_a_plan(
  a: Error,
  b: Error,
  name: Text,
  value: Text,
  ms: Int,
  other: Error,
  before: List<Error>,
  after: List<Error>,
) {
  require look_and_ask_alike(a, b)

  claim look_and_ask_alike(a.as_opaque(), b.as_opaque())
  claim look_and_ask_alike(a.with_public(name, value), b.with_public(name, value))
  claim look_and_ask_alike(a.with_private(name, value), b.with_private(name, value))
  claim look_and_ask_alike(a.with_requested_wait(ms), b.with_requested_wait(ms))
  claim look_and_ask_alike(a.caused_by(other), b.caused_by(other))
  claim look_and_ask_alike(a.caused_by_all(after), b.caused_by_all(after))
  claim look_and_ask_alike(other.caused_by(a), other.caused_by(b))
  claim look_and_ask_alike(
    other.caused_by_all(before).caused_by_all([a]).caused_by_all(after),
    other.caused_by_all(before).caused_by_all([b]).caused_by_all(after),
  )

  no_call_reveals_anything(a, b, name, value, ms, other, before, after)
  prove every error: Error { look_and_ask_alike(error, error) } by {
    looks_and_asks_like_itself(error)
  }
}

proof fn looks_and_asks_like_itself(error: Error) {
  claim look_and_ask_alike(error, error)

  prove every cause in error.causes { look_and_ask_alike(cause, cause) } by {
    looks_and_asks_like_itself(cause)
  }
}

// Errors that look alike get the same verdict, whatever calls come later.
pub proof fn a_request_changes_no_verdict(error: Error, ms: Int) {
  claim look_alike(error.with_requested_wait(ms), error)
}
