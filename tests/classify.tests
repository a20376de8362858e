import errortable { Category, Cause, Error, Rule, Table }
import ./fixtures { bug, busy, invalid, outage }
import ./helpers { batch_of, chain_of }

fn storage_table() -> Table {
  rules = [
    Rule { pattern: [:kind("commit"), :kind("timeout")], category: outage },
    Rule { pattern: [:kind("write"), :kind("timeout")], category: outage, can_retry: true },
    Rule { pattern: [:kind("timeout")], category: busy, can_retry: true },
    Rule { pattern: [:code("429")], category: busy, can_retry: true },
    Rule { pattern: [:kind("parse")], category: invalid },
    Rule { pattern: [:kind("denied")], category: invalid },
  ]

  Table(rules, otherwise: bug)
}

test "a timeout anywhere beneath a write is an outage that can be retried" {
  verdict = storage_table().classify(chain_of(["job", "write", "tls", "timeout"]))
  expect verdict.category == outage and verdict.can_retry and verdict.rule_index == 1
}

test "a branch gets the first rule that matches it, wherever the errors are" {
  error = each(chain_of(["write", "commit", "timeout"]), chain_of(["commit", "write", "timeout"]))
  verdict = storage_table().classify(error)
  expect verdict.rule_index == 0 and not verdict.can_retry
}

test "an error that no rule matches gets the fallback, and isn't retried" {
  error = each(Error("mystery"), Error(""), batch_of([]))
  verdict = each(storage_table(), Table([], otherwise: bug)).classify(error)
  expect verdict.category == bug and not verdict.can_retry and verdict.rule_index is none
}

test "a rule with an empty pattern takes what's left" {
  rules = [
    Rule { pattern: [:kind("parse")], category: invalid },
    Rule { pattern: [], category: busy, can_retry: true },
  ]

  verdict = Table(rules, otherwise: bug).classify(Error("mystery"))
  expect verdict.category == busy and verdict.can_retry and verdict.rule_index == 1
}

test "a bundle can be retried if every branch can" {
  verdict =
    storage_table().classify(batch_of([Error("http", "429"), chain_of(["write", "timeout"])]))
  expect verdict.category == outage and verdict.can_retry
}

test "a mild branch forbids a retry, even though another gives the category" {
  nested = batch_of([Error("timeout"), Error("parse")])
  verdict = storage_table().classify(batch_of([chain_of(["write", "timeout"]), nested]))
  expect verdict.category == outage and verdict.rule_index == 1 and not verdict.can_retry
}

test "a rule that matches one cause of a write doesn't excuse the others" {
  write = Error("write").caused_by_all([Error("timeout"), Error("mystery")])
  verdict = storage_table().classify(write)
  expect verdict.category == bug and not verdict.can_retry
}

test "between equal severities, a rule that forbids a retry wins, and then the earlier rule" {
  causes = [Error("timeout"), Error("denied"), Error("parse")]
  verdict = storage_table().classify(batch_of(each(causes.reversed(), copy causes[..])))
  expect verdict.category == invalid and verdict.rule_index == 4
}

test "rules see an opaque error and what's above it, but not its causes" {
  vendor = Error("vendor").as_opaque().caused_by(Error("timeout"))
  expect storage_table().classify(Error("write").caused_by(vendor)).category == bug

  timeout = Error("timeout").as_opaque().caused_by(Error("parse"))
  verdict = storage_table().classify(Error("write").caused_by(timeout))
  expect verdict.category == outage and verdict.can_retry
}

test "a wrapper that no rule mentions changes nothing" {
  error = each(chain_of(["trace", "write", "timeout"]), chain_of(["write", "trace", "timeout"]))

  expect storage_table().classify(error).rule_index == 1
}

test "the cause is the error that the last step took, in the most severe branch" {
  timeout = Error("timeout", "110").with_private("host", "db7").caused_by(Error("socket"))
  batch = batch_of([Error("parse"), Error("write").caused_by(timeout)])
  cause = storage_table().classify(batch).cause
  expect cause == Cause { kind: "timeout", code: "110", path: [1, 0] }
  expect batch.cause_at(cause.path)?.private_field("host") == "db7"
}

test "the cause is the outermost match, in the first of the branches that tie" {
  batch = batch_of([chain_of(["job", "timeout", "timeout"]), Error("timeout")])
  expect storage_table().classify(batch).cause.path == [0, 0]
}

test "without a rule, the cause is the last error that can be seen" {
  vendor = Error("vendor").as_opaque().caused_by(Error("secret"))
  cause = storage_table().classify(Error("job").caused_by(vendor)).cause
  expect cause == Cause { kind: "vendor", code: none, path: [0] }
}

test "severities can be as far apart as an Int allows" {
  mildest = Category { ..busy, severity: Int.min_value() }
  worst = Category { ..outage, severity: Int.max_value() }
  table = Table([Rule { pattern: [:kind("a")], category: mildest }], otherwise: worst)
  causes = [Error("a"), Error("b")]
  expect table.classify(batch_of(each(causes.reversed(), copy causes[..]))).category == worst
}
