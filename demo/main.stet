// A storage service that decides what to tell its user, and whether to try again.

import errortable { Category, Error, Rule, Table }

const unavailable = Category { name: "unavailable", severity: 1, message: "Storage is busy." }
const rejected = Category { name: "rejected", severity: 2, message: "The upload was rejected." }
const bug = Category { name: "bug", severity: 3, message: "Something went wrong on our side." }

fn storage_table() -> Table {
  rules = [
    // The commit may have gone through, so trying again could store the upload twice.
    Rule { pattern: [:kind("commit"), :kind("timeout")], category: unavailable },
    Rule {
      pattern: [:kind("write"), :kind("timeout")],
      category: unavailable,
      can_retry: true,
      message: `Saving {file} took too long.`,
    },
    Rule {
      pattern: [:kind("write"), :code("EDQUOT")],
      category: rejected,
      message: `There's no room for {file}.`,
    },
  ]

  Table(rules, otherwise: bug)
}

fn write_error(file: Str, take cause: Error) -> Error {
  Error("write").with_public("file", file).caused_by(cause)
}

fn report(table: Table, title: Str, error: Error) {
  verdict = table.classify(error)
  decision = if verdict.can_retry { "try again" } else { "give up" }
  Console.print("{title}: {verdict.category.name}, {decision}")
  Console.print("  user: {verdict.message}")

  cause = error.cause_at(verdict.cause.path) else panic("a verdict's path leads to its cause")
  Console.print("  log:  {cause.kind} on {cause.private_field("host") else "an unknown host"}")
}

fn main() {
  table = storage_table()
  timeout = Error("timeout").with_private("host", "disk-7")
  slow = write_error("cat.png", Error("tls").caused_by(timeout))
  full = write_error("dog.png", Error("os", "EDQUOT").with_private("host", "disk-2"))
  plugin = Error("plugin").as_opaque().caused_by(timeout)

  report(table, "A slow write", slow)
  report(table, "A slow write and a full disk", Error("upload").caused_by_all([slow, full]))
  report(table, "A slow commit", write_error("cat.png", Error("commit").caused_by(timeout)))
  report(table, "A timeout inside a plugin", write_error("cat.png", plugin))
}
