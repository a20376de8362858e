// Builds the errors that the tests share.

import errortable { Error }

// Returns errors of these kinds, each of which wraps the next.
pub fn chain_of(kinds: [Str]) -> Error {
  var error = Error(kinds[kinds.size - 1])
  for kind in reverse kinds[..kinds.size - 1] { error = Error(kind).caused_by(error) }
  error
}

pub fn batch_of(take causes: List<Error>) -> Error { Error("batch").caused_by_all(causes) }
