// Builds the errors that the tests ask about, and the answers that they expect.

import errortable { Action, Category, Cause, Error, Plan, Verdict }

// Returns errors of these kinds, each of which wraps the next.
pub fn chain_of(kinds: [Str]) -> Error {
  var error = Error(kinds[kinds.size - 1])
  for kind in reverse kinds[..kinds.size - 1] { error = Error(kind).caused_by(error) }
  error
}

pub fn batch_of(take causes: List<Error>) -> Error { Error("batch").caused_by_all(causes) }
pub fn upload_of(take causes: List<Error>) -> Error { Error("upload").caused_by_all(causes) }
pub fn http(code: Str) -> Error { Error("http", code) }
pub fn payment_for(order: Str) -> Error { Error("payment").with_public("order", order) }
pub fn timed_out(take error: Error) -> Error { error.caused_by(Error("timeout")) }

pub fn kind_at(kind: Str, path: [Int]) -> Cause { Cause { kind, code: none, path } }
pub fn http_at(code: Str, path: [Int]) -> Cause { Cause { kind: "http", code, path } }

// A verdict that has its category's message.
pub fn verdict_of(
  category: Category,
  can_retry: Bool,
  rule_index: Size?,
  take cause: Cause,
) -> Verdict {
  Verdict { category, message: category.message, can_retry, cause, rule_index }
}

pub fn by_rule(action: Action, rule_index: Size, take cause: Cause) -> Plan {
  Plan { action, cause, rule_index }
}
