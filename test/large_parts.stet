// Asks about each item of a large batch, and about the end of a very long chain. The first would
// take quadratic time if an answer looked at the other items.

import errortable { Category, Error, Rule, Table }

const rejected = Category { name: "rejected", severity: 1, message: "The request was rejected." }
const busy = Category { name: "busy", severity: 2, message: "The service is busy." }
const unsure = Category { name: "unsure", severity: 3, message: "It may have gone through." }
const bug = Category { name: "bug", severity: 4, message: "Something went wrong." }

const rules: List<Rule> = [
  Rule {
    pattern: [:kind("payment"), :kind("timeout")],
    category: unsure,
    message: `Check order {order}.`,
  },
  Rule { pattern: [:code("400")], category: rejected },
  Rule {
    pattern: [:kind("upload"), :code("503")],
    category: busy,
    can_retry: true,
    message: `{bucket} is busy.`,
    attempt_limit: 3,
    first_wait_ms: 100,
    longest_wait_ms: 1_000,
  },
  Rule { pattern: [:kind("timeout")], category: busy, can_retry: true, first_wait_ms: 50 },
  Rule { pattern: [:kind("import")], category: rejected },
]

fn check_every_item(table: Table) {
  items = List.filled_by(100_000, n => Error("http", if n % 1_000 == 0 { "400" } else { "503" }))
  upload = Error("upload").caused_by_all(items)

  start = Clock.monotonic()
  for position in 0..upload.causes.size {
    is_rejected = position % 1_000 == 0
    plan = table.plan_part(upload, [position], 1) else panic("item {position} got no plan")
    if plan.action != (if is_rejected { :forbidden } else { :retry(100) })
        or plan.cause.path != [position] {
      panic("item {position} got the wrong plan")
    }

    verdict = table.classify_part(upload, [position]) else panic("item {position} got no verdict")
    if verdict.can_retry == is_rejected { panic("item {position} got the wrong verdict") }
  }

  elapsed = Clock.monotonic() - start
  Console.print("a plan and a verdict for each of 100,000 items: {elapsed}")
  if elapsed > 5s {
    panic("asking about every item should take a few seconds at most")
  }
}

fn check_end_of_long_chain(table: Table) {
  var chain = Error("timeout")
  for _ in 0..1_000_000 { chain = Error("proxy").caused_by(chain) }
  payment = Error("payment").caused_by(chain)
  path = List.filled(1_000_001, 0)

  start = Clock.monotonic()
  verdict = table.classify_part(payment, path) else panic("the timeout got no verdict")
  if verdict.category != unsure or verdict.can_retry or verdict.rule_index != 0 {
    panic("the timeout got the wrong verdict")
  }

  plan = table.plan_part(payment, path, 1) else panic("the timeout got no plan")
  if plan.action != :forbidden { panic("the timeout got the wrong plan") }
  if verdict.cause.path != path or plan.cause.path != path { panic("the cause is misplaced") }
  Console.print("a plan and a verdict for the end of a long chain: {Clock.monotonic() - start}")
}

fn main() {
  table = Table(rules, otherwise: bug)
  check_every_item(table)
  check_end_of_long_chain(table)
}
