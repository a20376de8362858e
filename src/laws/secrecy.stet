// What an answer can't depend on. Errors that look alike get the same answers. The laws after that
// one say what can go into an error without changing its looks, and that no later call brings it
// out. The part at [] is the whole error.

part of tables

import ../errors { Error, error_at }
import ../outline { entries, is_visible, longest_request, requests, wrappers_of }

// No path brings out a private field or anything beneath an opaque error, even by whether it gets
// an answer. Nor does a requested wait change a verdict.
pub proof fn no_answer_reveals_anything(
  table: Table,
  a: Error,
  b: Error,
  viewer: Viewer,
  path: [Int],
  attempts: Int,
  time_left_ms: Int?,
) {
  require look_alike(a, b, viewer)

  claim table.classify_part(a, path) == table.classify_part(b, path)
  claim if viewer == :plan {
    table.plan_part(a, path, attempts, time_left_ms)
      == table.plan_part(b, path, attempts, time_left_ms)
  }

  parts_look_alike(a, b, viewer, path)
  if is_visible(a, path) and error_at(a, path) is some(in_a) and error_at(b, path) is some(in_b) {
    outlines_agree(in_a, in_b, viewer, path.size)
    if viewer == :plan { requests_agree(in_a, in_b, longest_request(a, path)) }
  }
}

pub proof fn a_private_value_is_hidden(
  error: Error,
  viewer: Viewer,
  name: Text,
  value: Text,
  other: Text,
) {
  claim look_alike(error.with_private(name, value), error.with_private(name, other), viewer)
  claim error.public_fields.has(name) or look_alike(error.with_private(name, value), error, viewer)

  looks_like_itself(error, viewer)
}

pub proof fn an_opaque_errors_causes_are_hidden(
  error: Error,
  viewer: Viewer,
  cause: Error,
  causes: List<Error>,
) {
  claim look_alike(error.as_opaque().caused_by(cause), error.as_opaque(), viewer)
  claim look_alike(error.as_opaque().caused_by_all(causes), error.as_opaque(), viewer)
  claim look_alike(error.caused_by(cause).as_opaque(), error.as_opaque(), viewer)
  claim look_alike(error.caused_by_all(causes).as_opaque(), error.as_opaque(), viewer)
}

pub proof fn a_request_changes_no_verdict(error: Error, ms: Int) {
  claim look_alike(error.with_requested_wait(ms), error, :verdict)
}

pub proof fn no_call_reveals_anything(
  a: Error,
  b: Error,
  viewer: Viewer,
  name: Text,
  value: Text,
  ms: Int,
  other: Error,
  before: List<Error>,
  after: List<Error>,
) {
  require look_alike(a, b, viewer)

  claim look_alike(a.as_opaque(), b.as_opaque(), viewer)
  claim look_alike(a.with_public(name, value), b.with_public(name, value), viewer)
  claim look_alike(a.with_private(name, value), b.with_private(name, value), viewer)
  claim look_alike(a.with_requested_wait(ms), b.with_requested_wait(ms), viewer)
  claim look_alike(a.caused_by(other), b.caused_by(other), viewer)
  claim look_alike(a.caused_by_all(after), b.caused_by_all(after), viewer)
  claim look_alike(other.caused_by(a), other.caused_by(b), viewer)
  claim look_alike(
    other.caused_by_all(before).caused_by_all([a]).caused_by_all(after),
    other.caused_by_all(before).caused_by_all([b]).caused_by_all(after),
    viewer,
  )

  prove every error: Error { look_alike(error, error, viewer) } by {
    looks_like_itself(error, viewer)
  }
}

// The laws are written in terms of these definitions.

// A plan sees all that a verdict does, and also the waits that errors ask for.
spec type Viewer = verdict | plan

// Whether two errors differ only in their private fields, in what's beneath opaque errors and, if
// the viewer is a verdict, in the waits that they ask for.
spec fn look_alike(a: Error, b: Error, viewer: Viewer) -> Bool {
  a.kind == b.kind
    and a.code == b.code
    and identical(a.public_fields, b.public_fields)
    and a.is_opaque == b.is_opaque
    and (viewer == :verdict or a.requested_wait_ms == b.requested_wait_ms)
    and (a.is_opaque
      or (a.causes.size == b.causes.size
        and every i in 0..a.causes.size { look_alike(a.causes[i], b.causes[i], viewer) }))
}

// The rest is only here for the proofs.

proof fn looks_like_itself(error: Error, viewer: Viewer) {
  claim look_alike(error, error, viewer)

  prove every cause in error.causes { look_alike(cause, cause, viewer) } by {
    looks_like_itself(cause, viewer)
  }
}

proof fn parts_look_alike(a: Error, b: Error, viewer: Viewer, path: [Int]) {
  require look_alike(a, b, viewer)
  decreases path.size

  claim is_visible(a, path) == is_visible(b, path)
  claim if is_visible(a, path) {
    identical(wrappers_of(a, path), wrappers_of(b, path))
      and error_at(a, path) is some(in_a)
      and error_at(b, path) is some(in_b)
      and look_alike(in_a, in_b, viewer)
      and (viewer == :verdict or longest_request(a, path) == longest_request(b, path))
  }

  if path.size > 0 and not a.is_opaque and 0 <= path[0] < a.causes.size {
    parts_look_alike(a.causes[path[0]], b.causes[path[0]], viewer, path[1..])
  }
}

proof fn outlines_agree(a: Error, b: Error, viewer: Viewer, depth: Int) {
  require look_alike(a, b, viewer)

  claim identical(entries(a, depth), entries(b, depth))

  if not a.is_opaque {
    prove every i in 0..a.causes.size {
      identical(entries(a.causes[i], depth + 1), entries(b.causes[i], depth + 1))
    } by {
      outlines_agree(a.causes[i], b.causes[i], viewer, depth + 1)
    }
  }
}

proof fn requests_agree(a: Error, b: Error, above: Int) {
  require look_alike(a, b, :plan)

  claim requests(a, above) == requests(b, above)

  longest = max(above, a.requested_wait_ms else 0)
  if not a.is_opaque {
    prove every i in 0..a.causes.size {
      requests(a.causes[i], longest) == requests(b.causes[i], longest)
    } by {
      requests_agree(a.causes[i], b.causes[i], longest)
    }
  }
}
