// The categories and rules that the tests share. The scripts in test/ use them too, and a script
// can't import a .tests file.

import errortable { Category, Rule, Table }

pub const rejected = Category { name: "rejected", severity: 0, message: "It was rejected." }
pub const busy = Category { name: "busy", severity: 1, message: "Busy." }
pub const invalid = Category { name: "invalid", severity: 1, message: "The request is invalid." }
pub const outage = Category { name: "outage", severity: 2, message: "The service is down." }
pub const unsure = Category { name: "unsure", severity: 2, message: `Ask about {order} }}` }
pub const bug = Category { name: "bug", severity: 3, message: "Bug." }

pub const payment_rule = Rule {
  pattern: [:kind("payment"), :kind("timeout")],
  category: unsure,
  message: `Check order {order}.`,
}

pub const upload_rule = Rule {
  pattern: [:kind("upload"), :code("503")],
  category: busy,
  can_retry: true,
  message: `{bucket} is busy.`,
  attempt_limit: 3,
  first_wait_ms: 100,
  longest_wait_ms: 1_000,
}

// The rules of a service that takes payments, uploads and imports in batches.
pub const batch_rules: List<Rule> = [
  payment_rule,
  Rule { pattern: [:code("400")], category: rejected },
  upload_rule,
  Rule { pattern: [:kind("timeout")], category: busy, can_retry: true, first_wait_ms: 50 },
  Rule { pattern: [:kind("import")], category: rejected },
]

pub fn batch_table() -> Table { Table(batch_rules, otherwise: bug) }

pub fn table_for(rule: Rule) -> Table { Table([rule], otherwise: bug) }
