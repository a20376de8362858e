// Compares the calls that build an error with a plain record of what was asked for. The other tests
// and the laws read a finished error, so they can't tell whether it's the one that its user meant.

import errortable { Error, Rule, Table }
import ./fixtures { bug, busy }

type Name = file | host

type Call =
  | add_cause
  | add_causes(Bool, Bool)
  | make_opaque
  | request_wait(Int)
  | set_public(Name, Text)
  | set_private(Name, Text)

data Field { value: Text, is_public: Bool }

// It has every field that the outer error could have, so that copying any of them is noticed.
fn numbered_cause(number: Int) -> Error {
  Error("cause {number}", "inner")
    .with_public("file", "inner")
    .with_private("host", "inner")
    .with_requested_wait(7)
}

test "an error holds just what its calls gave it, in any order" (code: Text?, calls: List<Call>) {
  var error = Error("top", code), cause_count = 0, is_opaque = false, fields = Map<Name, Field>()
  var requested_wait: Int? = none
  for call in calls {
    match call {
      :add_cause => {
        error = error.caused_by(numbered_cause(cause_count))
        cause_count += 1
      }
      :add_causes(first, second) => {
        added = [first, second].count(is_added => is_added)
        error = error.caused_by_all(List.filled_by(added, n => numbered_cause(cause_count + n)))
        cause_count += added
      }
      :make_opaque => {
        error = error.as_opaque()
        is_opaque = true
      }
      :request_wait(ms) => {
        error = error.with_requested_wait(ms)
        requested_wait = ms
      }
      :set_public(name, value) => {
        error = error.with_public(name.name, value)
        fields[name] = Field { value, is_public: true }
      }
      :set_private(name, value) => {
        error = error.with_private(name.name, value)
        fields[name] = Field { value, is_public: false }
      }
    }

    expect error.kind == "top" and error.code == code and error.is_opaque == is_opaque
    expect error.requested_wait_ms == requested_wait
    expect error.causes.map(cause => cause.kind) == List.filled_by(cause_count, n => "cause {n}")
    expect error.public_fields.size == fields.count((_, field) => field.is_public)
    for name, field in fields {
      shown = error.public_fields.get(name.name)
      hidden = error.private_field(name.name)
      expect if field.is_public {
        shown == field.value and hidden is none
      } else {
        hidden == field.value and shown is none
      }
    }
  }
}

fn vendor_table() -> Table {
  rules = [
    Rule { pattern: [:kind("timeout")], category: bug, can_retry: true },
    Rule { pattern: [:kind("vendor")], category: busy, message: `Couldn't send {file}.` },
  ]

  Table(rules, otherwise: bug)
}

test "marking one field public doesn't show another" {
  vendor = Error("vendor").with_private("file", "secret.txt").with_public("size", "7")
  expect vendor_table().classify(vendor).message == busy.message
}

test "no later call lets a rule or a message see beneath an opaque error" {
  timeout = Error("timeout").with_public("file", "secret.txt")
  opaque = Error("vendor").as_opaque()
  vendor = each(
    opaque.caused_by(timeout),
    opaque.caused_by_all([timeout]),
    opaque.caused_by_all([timeout, timeout]),
    opaque.caused_by(timeout).caused_by_all([]),
    opaque.caused_by(timeout).with_private("host", "db7"),
    opaque.caused_by(timeout).with_public("host", "db7"),
    opaque.caused_by(timeout).with_requested_wait(300),
    Error("vendor").caused_by(timeout).as_opaque(),
  )

  verdict = vendor_table().classify(vendor)
  expect verdict.rule_index == 1 and verdict.message == busy.message and not verdict.can_retry
}
