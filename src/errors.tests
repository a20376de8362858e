test "causes keep the order in which they were added" {
  batch = Error("batch").caused_by(Error("a")).caused_by_all([Error("b"), Error("c", "42")])
  expect batch.causes.map(cause => cause.kind) == ["a", "b", "c"]
  expect batch.causes[0].code is none and batch.causes[2].code == "42"
}

test "an opaque error keeps its causes for the program's own use" {
  vendor = Error("vendor").as_opaque().caused_by(Error("timeout"))
  expect vendor.is_opaque and vendor.causes[0].kind == "timeout"
}

test "a field that's set again takes the later value and marking" {
  hidden = Error("login").with_public("user", "ann").with_private("user", "bo")
  expect hidden.public_fields.get("user") is none and hidden.private_field("user") == "bo"

  shown = hidden.with_public("user", "cy")
  expect shown.public_fields.get("user") == "cy" and shown.private_field("user") is none
}

test "making a field private leaves the other public fields in order" {
  login = Error("login").with_public("user", "ann").with_public("step", "2").with_public("at", "9")
  expect login.with_private("user", "ann").public_fields.keys() == ["step", "at"]
}

test "the later of two requested waits stands, even if it's shorter" {
  expect Error("http").requested_wait_ms is none

  later = each(50, 0, -5)
  error = Error("http").with_requested_wait(2_000).with_requested_wait(later)
  expect error.requested_wait_ms == later
}

test "a path leads to a cause, or to none" {
  batch = Error("batch").caused_by_all([Error("a"), Error("b").caused_by(Error("c"))])
  expect batch.cause_at([])?.kind == "batch" and batch.cause_at([1, 0])?.kind == "c"
  expect batch.cause_at([each(-1, 2)]) is none and batch.cause_at([0, 0]) is none
}
