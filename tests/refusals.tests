import errortable { Category, Rule, Step, Table, TableError }
import ./storage { busy, unknown }

fn table_of(earlier: [Step], later: [Step]) -> Table {
  rules = [Rule { pattern: earlier, category: busy }, Rule { pattern: later, category: busy }]
  Table(rules, otherwise: unknown)
}

test "a rule that an earlier one hides is refused" {
  later: List<Step> = [:kind("payment"), :kind_and_code("http", "504")]
  expect table_of([], later) fails :unreachable_rule(1, 0)
  expect table_of(later, later) fails :unreachable_rule(1, 0)
  expect table_of(
    [each(:kind("payment"), :kind("http"), :code("504"))],
    later,
  ) fails :unreachable_rule(1, 0)
}

test "a rule that can still be picked is accepted" {
  _ = table_of([:kind("payment"), :kind("timeout")], [:kind("timeout")])
  _ = table_of([:kind("a"), :kind("b")], [:kind("b"), :kind("a")])
  _ = table_of([:kind_and_code("http", "504")], [each(:kind("http"), :code("504"))])
  _ = table_of([:kind("http"), :code("504")], [:kind_and_code("http", "504")])
  _ = table_of([:kind("504")], [:code("504")])
}

test "one name can't stand for two categories" {
  other = each(Category { ..busy, severity: 9 }, Category { ..busy, message: "Wait." })
  first = Rule { pattern: [:kind("a")], category: busy }
  second = Rule { pattern: [:kind("b")], category: other }
  expect Table([first, second], otherwise: unknown) fails :conflicting_category("busy")
  expect Table([first], otherwise: other) fails :conflicting_category("busy")
}

expect "{TableError.unreachable_rule(3, 1)}"
  == "rules[3] has to come before rules[1], which matches all that it does"

expect "{TableError.bad_message(2)}" == "the message of rules[2] has a stray brace or an empty name"
expect "{TableError.conflicting_category("busy")}" == "two different categories are named busy"
