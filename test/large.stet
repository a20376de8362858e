// Classifies and plans for trees of a million errors, in the shapes that would overflow the stack
// or take quadratic time if branches were followed one by one.

import errortable { Category, Error, Rule, Table }
import ../tests/fixtures { bug, busy }

const size = 1_000_000
const full = Category { name: "full", severity: 2, message: "The disk is full." }

fn hundred_rules() -> Table {
  var rules =
    List.filled_by(98, n => Rule { pattern: [:kind("join"), :code("{n}")], category: busy })
  rules.push(Rule {
    pattern: [:kind("timeout")],
    category: busy,
    can_retry: true,
    first_wait_ms: 1,
    longest_wait_ms: 1_000,
  })

  rules.push(Rule { pattern: [:kind("join"), :kind("full")], category: full })
  Table(rules, otherwise: bug)
}

fn long_chain() -> Error {
  var error = Error("full")
  for _ in 0..size { error = Error("join").caused_by(error) }
  error
}

fn wide_bundle() -> Error {
  Error("join").caused_by_all(List.filled(size, Error("timeout"))).caused_by(Error("full"))
}

// This is what a loop makes when it joins each new error to those that came before.
fn joined_one_by_one() -> Error {
  var error = Error("full")
  for _ in 0..size / 2 {
    error = Error("join").caused_by(error).caused_by(Error("timeout"))
  }

  error
}

// Each wrapper asks for less than the one beneath it, and each cause that was joined later asks for
// more than the one before it, so a plan finds a longer wait on every branch.
fn asking_for_more() -> Error {
  var error = Error("timeout")
  for n in 1..=size / 2 {
    joined = Error("timeout").with_requested_wait(size + n)
    error = Error("join").with_requested_wait(size - n).caused_by(error).caused_by(joined)
  }

  error
}

fn check_finds_longest_wait(table: Table, error: Error) {
  start = Clock.monotonic()
  plan = table.plan(error, Int.max_value())
  Console.print("ever longer waits, planned: {Clock.monotonic() - start}")
  if plan.action != :retry(size + size / 2) or plan.cause.path != [1] {
    panic("the longest wait was missed")
  }
}

fn check_finds_full_disk(table: Table, name: Str, error: Error) {
  start = Clock.monotonic()
  verdict = table.classify(error)
  Console.print("{name}: {Clock.monotonic() - start}")
  if verdict.category != full or verdict.can_retry { panic("{name} got the wrong verdict") }
  if error.cause_at(verdict.cause.path)?.kind != "full" { panic("{name} got the wrong cause") }

  classified = Clock.monotonic()
  plan = table.plan(error, Int.max_value())
  Console.print("{name}, planned: {Clock.monotonic() - classified}")
  if plan.action != :forbidden or plan.cause != verdict.cause { panic("{name} got the wrong plan") }
}

// A builder copies an error that its caller still uses, and that mustn't overflow the stack either.
fn check_hides_a_copy(table: Table, error: Error) {
  verdict = table.classify(Error("join").as_opaque().caused_by(error))
  if verdict.category != bug { panic("a rule saw through an opaque error") }
}

fn main() {
  table = hundred_rules()
  check_finds_full_disk(table, "a long chain", long_chain())
  check_finds_full_disk(table, "a wide bundle", wide_bundle())
  check_finds_full_disk(table, "errors joined one by one", joined_one_by_one())
  check_finds_longest_wait(table, asking_for_more())
  check_hides_a_copy(table, long_chain())
}
