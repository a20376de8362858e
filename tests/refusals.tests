import errortable { Category, Rule, Step, Table, TableError }
import ./fixtures { bug, busy }

fn table_of(earlier: [Step], later: [Step]) -> Table {
  rules = [Rule { pattern: earlier, category: busy }, Rule { pattern: later, category: busy }]
  Table(rules, otherwise: bug)
}

test "a rule that an earlier one hides is refused" {
  later: List<Step> = [:kind("payment"), :kind_and_code("http", "504")]
  expect table_of([], later) fails :unreachable_rule(1, 0)
  expect table_of(later, later) fails :unreachable_rule(1, 0)
  expect table_of(
    [each(:kind("payment"), :kind("http"), :code("504"))],
    later,
  ) fails :unreachable_rule(1, 0)
}

test "a rule that can still be picked is accepted" {
  _ = table_of([:kind("payment"), :kind("timeout")], [:kind("timeout")])
  _ = table_of([:kind("a"), :kind("b")], [:kind("b"), :kind("a")])
  _ = table_of([:kind_and_code("http", "504")], [each(:kind("http"), :code("504"))])
  _ = table_of([:kind("http"), :code("504")], [:kind_and_code("http", "504")])
  _ = table_of([:kind("504")], [:code("504")])
}

test "one name can't stand for two categories" {
  other = each(Category { ..busy, severity: 9 }, Category { ..busy, message: "Wait." })
  first = Rule { pattern: [:kind("a")], category: busy }
  second = Rule { pattern: [:kind("b")], category: other }
  expect Table([first, second], otherwise: bug) fails :conflicting_category("busy")
  expect Table([first], otherwise: other) fails :conflicting_category("busy")
}

fn table_ending_in(rule: Rule) -> Table {
  rules = List.filled_by(4, n => Rule { pattern: [:code("{n}")], category: busy })
  Table(rules + [rule], otherwise: bug)
}

const forbids = Rule { pattern: [:kind("dns")], category: busy }
const allows = Rule { ..forbids, can_retry: true }

test "a limit or a wait that's out of range is refused" {
  rule = each(
    Rule { ..allows, attempt_limit: 0 },
    Rule { ..allows, attempt_limit: Int.min_value() },
    Rule { ..allows, first_wait_ms: -1 },
    Rule { ..allows, first_wait_ms: -1, longest_wait_ms: 5 },
    Rule { ..allows, longest_wait_ms: -1 },
    Rule { ..allows, first_wait_ms: 100, longest_wait_ms: 99 },
    Rule { ..forbids, first_wait_ms: -1 },
  )

  expect table_ending_in(rule) fails :bad_retry(4)
}

test "a rule that forbids a retry can't give a limit, or a wait above 0" {
  rule = each(
    Rule { ..forbids, attempt_limit: 3 },
    Rule { ..forbids, attempt_limit: 1 },
    Rule { ..forbids, first_wait_ms: 1 },
    Rule { ..forbids, longest_wait_ms: 1 },
  )

  expect table_ending_in(rule) fails :bad_retry(4)
}

test "limits and waits at the ends of their ranges are accepted" {
  _ = table_ending_in(
    each(
      Rule { ..allows, attempt_limit: 1 },
      Rule { ..allows, first_wait_ms: 100, longest_wait_ms: 100 },
      Rule { ..allows, longest_wait_ms: 100 },
      Rule { ..allows, attempt_limit: Int.max_value(), first_wait_ms: Int.max_value() },
      Rule { ..forbids, first_wait_ms: 0, longest_wait_ms: 0 },
    )
  )
}

expect "{TableError.unreachable_rule(3, 1)}"
  == "rules[3] has to come before rules[1], which matches all that it does"

expect "{TableError.bad_message(2)}" == "the message of rules[2] has a stray brace or an empty name"
expect "{TableError.conflicting_category("busy")}" == "two different categories are named busy"

expect "{TableError.bad_retry(4)}"
  == "rules[4] has a limit or a wait that's out of range, or that needs can_retry"
