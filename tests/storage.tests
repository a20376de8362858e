// The categories of a small storage service, which the other tests share.

import errortable { Category, Error }

pub const busy = Category { name: "busy", severity: 1, message: "The service is busy." }
pub const invalid = Category { name: "invalid", severity: 1, message: "The request is invalid." }
pub const outage = Category { name: "outage", severity: 2, message: "The service is down." }
pub const unknown = Category { name: "unknown", severity: 3, message: "Something went wrong." }

// Returns errors of these kinds, each of which wraps the next.
pub fn chain_of(kinds: [Str]) -> Error {
  var error = Error(kinds[kinds.size - 1])
  for kind in reverse kinds[..kinds.size - 1] { error = Error(kind).caused_by(error) }
  error
}

pub fn batch_of(take causes: List<Error>) -> Error { Error("batch").caused_by_all(causes) }
