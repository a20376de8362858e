// Classifies errors of a million parts, in the shapes that would overflow the stack or take
// quadratic time if branches were followed one by one.

import errortable { Category, Error, Rule, Table }

const size = 1_000_000
const busy = Category { name: "busy", severity: 1, message: "The service is busy." }
const full = Category { name: "full", severity: 2, message: "The disk is full." }
const unknown = Category { name: "unknown", severity: 3, message: "Something went wrong." }

fn hundred_rules() -> Table {
  var rules =
    List.filled_by(98, n => Rule { pattern: [:kind("join"), :code("{n}")], category: busy })
  rules.push(Rule { pattern: [:kind("timeout")], category: busy, can_retry: true })
  rules.push(Rule { pattern: [:kind("join"), :kind("full")], category: full })
  Table(rules, otherwise: unknown)
}

fn long_chain() -> Error {
  var error = Error("full")
  for _ in 0..size { error = Error("join").caused_by(error) }
  error
}

fn wide_bundle() -> Error {
  Error("join").caused_by_all(List.filled(size, Error("timeout"))).caused_by(Error("full"))
}

// This is what a loop makes when it joins each new error to those that came before.
fn joined_one_by_one() -> Error {
  var error = Error("full")
  for _ in 0..size / 2 {
    error = Error("join").caused_by(error).caused_by(Error("timeout"))
  }

  error
}

fn check_finds_full_disk(table: Table, name: Str, error: Error) {
  start = Clock.monotonic()
  verdict = table.classify(error)
  Console.print("{name}: {Clock.monotonic() - start}")
  if verdict.category != full or verdict.can_retry { panic("{name} got the wrong verdict") }
  if error.cause_at(verdict.cause.path)?.kind != "full" { panic("{name} got the wrong cause") }
}

// A builder copies an error that its caller still uses, and that mustn't overflow the stack either.
fn check_hides_a_copy(table: Table, error: Error) {
  verdict = table.classify(Error("join").as_opaque().caused_by(error))
  if verdict.category != unknown { panic("a rule saw through an opaque error") }
}

fn main() {
  table = hundred_rules()
  check_finds_full_disk(table, "a long chain", long_chain())
  check_finds_full_disk(table, "a wide bundle", wide_bundle())
  check_finds_full_disk(table, "errors joined one by one", joined_one_by_one())
  check_hides_a_copy(table, long_chain())
}
