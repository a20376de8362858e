import errortable { Error, Rule, Table, Verdict }
import ./fixtures { batch_table, bug, busy, outage, payment_rule, table_for, unsure }
import ./helpers { batch_of, kind_at, payment_for, timed_out, verdict_of }

fn message_for(error: Error) -> Text {
  rules = [
    Rule {
      pattern: [:kind("write"), :kind("timeout")],
      category: outage,
      message: `{file} is slow.`,
    },
    Rule { pattern: [:kind("timeout")], category: busy },
    Rule { pattern: [:kind("vendor")], category: busy, message: `Vendor said {reason}.` },
  ]

  Table(rules, otherwise: bug).classify(error).message
}

fn write_of(file: Str) -> Error { Error("write").with_public("file", file) }

test "a message is filled from the errors that the rule's steps took, innermost first" {
  expect message_for(write_of("a.txt").caused_by(Error("timeout"))) == "a.txt is slow."

  timeout = Error("timeout").with_public("file", "b.txt")
  expect message_for(write_of("a.txt").caused_by(timeout)) == "b.txt is slow."
}

test "each earlier step takes the nearest error above the one that the next step took" {
  rule = Rule {
    pattern: [:kind("account"), :kind("payment"), :kind("timeout")],
    category: outage,
    message: `{name}: check order {order}.`,
  }

  wrappers = [
    Error("account").with_public("name", "A"),
    Error("payment").with_public("order", "1"),
    Error("account").with_public("name", "B"),
    Error("payment").with_public("order", "2"),
    Error("account").with_public("name", "C"),
  ]

  var error = Error("timeout")
  for wrapper in reverse wrappers { error = wrapper.caused_by(error) }
  expect table_for(rule).classify(error).message == "B: check order 2."
}

test "a payment with no public order isn't given that of the payment around it" {
  inner = each(Error("payment"), Error("payment").with_private("order", "18"))
  payments = payment_for("16").caused_by(timed_out(inner))
  expect batch_table().classify(payments).message == unsure.message
}

test "a nearer error that doesn't fit the step doesn't give its order" {
  proxy = timed_out(Error("proxy").with_public("order", "99"))
  payments = payment_for("16").caused_by(payment_for("18").caused_by(proxy))
  expect batch_table().classify(payments).message == "Check order 18."
}

test "a payment beneath the cause doesn't give its order" {
  payments = payment_for("16").caused_by(Error("timeout").caused_by(timed_out(payment_for("18"))))
  outer = verdict_of(unsure, false, 0, kind_at("timeout", [0]))
  expect batch_table().classify(payments) == Verdict { ..outer, message: "Check order 16." }
}

test "a private field is treated just as a missing one" {
  write = each(Error("write"), Error("write").with_private("file", "secret.txt"))
  expect message_for(write.caused_by(Error("timeout"))) == outage.message

  timeout = Error("timeout").with_private("file", "secret.txt")
  expect message_for(write_of("a.txt").caused_by(timeout)) == "a.txt is slow."
}

test "a field of a wrapper that no step took, or of another branch, isn't used" {
  wrapper = Error("tls").with_public("file", "cert.pem").caused_by(Error("timeout"))
  expect message_for(Error("write").caused_by(wrapper)) == outage.message

  sibling = Error("timeout").with_public("file", "b.txt")
  batch = batch_of([sibling, Error("write").caused_by(Error("timeout"))])
  expect message_for(batch) == outage.message
}

test "an opaque error's own public fields are shown, but not its causes'" {
  vendor = Error("vendor").as_opaque().caused_by(Error("vendor").with_public("reason", "hidden"))
  expect message_for(vendor) == busy.message
  expect message_for(vendor.with_public("reason", "no")) == "Vendor said no."
}

test "no message shows a requested wait" {
  rule = Rule { pattern: [], category: busy, message: `Wait {requested_wait_ms} ms.` }
  error = Error("http").with_requested_wait(300)
  expect table_for(rule).classify(error).message == busy.message
}

test "without a message or a rule, the category's message is used" {
  expect message_for(Error("timeout")) == busy.message
  expect message_for(Error("mystery")) == bug.message
}

test "the spaces in a placeholder belong to its name" {
  table = table_for(Rule { ..payment_rule, message: `Order { order }.` })
  expect table.classify(timed_out(payment_for("17"))).message == unsure.message

  spaced = Error("payment").with_public(" order ", "17")
  expect table.classify(timed_out(spaced)).message == "Order 17."
}

test "an empty field isn't a missing one" {
  table = table_for(Rule { ..payment_rule, message: `Order {order}.` })
  payment = payment_for("17").caused_by(Error("timeout").with_public("order", ""))
  expect table.classify(payment).message == "Order ."
}

test "an empty message isn't a missing one, and a category's is used as it's written" {
  payment = timed_out(payment_for("17"))
  expect table_for(Rule { ..payment_rule, message: "" }).classify(payment).message == ""
  expect table_for(Rule { ..payment_rule, message: none }).classify(payment).message
    == `Ask about {order} }}`
}

test "an empty pattern takes just the end of the branch" {
  table = table_for(Rule { pattern: [], category: busy, message: `{file} failed.` })
  write = write_of("a.png").caused_by(Error("disk").with_public("file", "b.png"))
  by_disk = verdict_of(busy, false, 0, kind_at("disk", [0]))
  expect table.classify(write) == Verdict { ..by_disk, message: "b.png failed." }
  expect table.classify(write_of("a.png").caused_by(Error("disk"))) == by_disk

  by_write = verdict_of(busy, false, 0, kind_at("write", []))
  expect table.classify(write.as_opaque()) == Verdict { ..by_write, message: "a.png failed." }
}

fn three_payments(take second: Error) -> Error {
  payment_for("1").with_public("shop", "A").caused_by(second.caused_by(timed_out(payment_for("3"))))
}

test "a repeated step takes the nearest errors, and one that's passed over gives no field" {
  table = table_for(Rule {
    pattern: [:kind("payment"), :kind("payment"), :kind("timeout")],
    category: unsure,
    message: `{shop}: order {order}.`,
  })

  unpaid = verdict_of(unsure, false, 0, kind_at("timeout", [0, 0, 0]))
  expect table.classify(three_payments(payment_for("2").with_public("shop", "B")))
    == Verdict { ..unpaid, message: "B: order 3." }
  expect table.classify(three_payments(payment_for("2"))) == unpaid
}

test "a table with a malformed message is refused" {
  rules = [
    Rule { pattern: [:kind("a")], category: busy, message: `{fine}` },
    Rule { pattern: [:kind("b")], category: busy, message: `{unclosed` },
  ]

  expect Table(rules, otherwise: bug) fails :bad_message(1)
}
