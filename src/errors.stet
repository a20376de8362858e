// Errors, described as trees of kinds, codes and causes.

// An error with one cause is a wrapper, and one with several is a bundle. It has no line for Shown
// or for a format, so that its private fields can't be printed or sent by accident.
pub type Error {
  pub readonly kind: Text,
  pub readonly code: Text? = none,
  pub readonly is_opaque: Bool = false,
  pub readonly causes: List<Error> = [],
  pub readonly public_fields: Map<Text, Text> = Map(),
  private_fields: Map<Text, Text> = Map(),
}

pub fn Error.new(take kind: Text, take code: Text? = none) -> Error { Error { kind, code } }

// Adds a cause, after any that the error already has.
pub fn Error.caused_by(take self, take cause: Error) -> Error {
  @causes.push(cause)
  self
}

// Adds several causes, after any that the error already has.
pub fn Error.caused_by_all(take self, take causes: List<Error>) -> Error {
  @causes.append(causes)
  self
}

// Hides all of the error's causes from the rules, including any that are added later.
pub fn Error.as_opaque(take self) -> Error {
  claim result.is_opaque

  @is_opaque = true
  self
}

// Sets a field that public messages may show. It replaces any field of that name.
pub fn Error.with_public(take self, take name: Text, take value: Text) -> Error {
  _ = @private_fields.swap_remove(name)
  @public_fields[name] = value
  self
}

// Sets a field that no message shows. It replaces any field of that name.
pub fn Error.with_private(take self, take name: Text, take value: Text) -> Error {
  claim not result.public_fields.has(old name)
  claim every other: Text {
    other == old name or result.public_fields.get(other) == (old @public_fields).get(other)
  }

  _ = @public_fields.swap_remove(name)
  @private_fields[name] = value
  self
}

// Returns a private field's value, for the program's own log.
pub fn Error.private_field(self, name: Str) -> Str? { try @private_fields.get(name) }

// Follows a path from this error, in which each number is a position in a list of causes. It passes
// through opaque errors, since it's for the program's own use.
pub fn Error.cause_at(self, path: [Int]) -> read Error? {
  from self

  var error: read Error = self
  for position in path { error = try error.causes.get(position) }
  error
}
