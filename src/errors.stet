// Errors, described as trees of kinds, codes and causes.

// An error with one cause is a wrapper, and one with several is a bundle. It has no line for Shown
// or for a format, so that its private fields can't be printed or sent by accident.
pub type Error {
  pub readonly kind: Text,
  pub readonly code: Text? = none,
  pub readonly is_opaque: Bool = false,
  pub readonly causes: List<Error> = [],
  pub readonly public_fields: Map<Text, Text> = Map(),
  private_fields: Map<Text, Text> = Map(),
  pub readonly requested_wait_ms: Int? = none,
}
  // No field is both private and public.
  claim every name, _ in @private_fields { not @public_fields.has(name) }

// Each call that builds an error claims all that it changes, and that it leaves the rest alone.

// Makes an error that has no causes and no fields.
pub fn Error.new(take kind: Text, take code: Text? = none) -> Error {
  claim result.kind == old kind and result.code == old code
  claim not result.is_opaque and result.causes.is_empty()
  claim result.public_fields.is_empty() and result.private_fields.is_empty()
  claim result.requested_wait_ms is none

  Error { kind, code }
}

// Adds a cause, after any that the error already has.
pub fn Error.caused_by(take self, take cause: Error) -> Error {
  claim identical(result.causes, old @causes + [old cause])
  claim identical(result, Error { ..old self, causes: result.causes })

  @causes.push(cause)
  self
}

// Adds several causes, after any that the error already has.
pub fn Error.caused_by_all(take self, take causes: List<Error>) -> Error {
  claim identical(result.causes, old @causes + old causes)
  claim identical(result, Error { ..old self, causes: result.causes })

  @causes.append(causes)
  self
}

// Hides all of the error's causes from the rules, including any that are added later.
pub fn Error.as_opaque(take self) -> Error {
  claim identical(result, Error { ..old self, is_opaque: true })

  @is_opaque = true
  self
}

// Asks for a wait before any retry, as a server does by Retry-After. It replaces an earlier
// request.
pub fn Error.with_requested_wait(take self, ms: Int) -> Error {
  claim identical(result, Error { ..old self, requested_wait_ms: ms })

  @requested_wait_ms = ms
  self
}

// Sets a field that public messages may show. It replaces any field of that name.
pub fn Error.with_public(take self, take name: Text, take value: Text) -> Error {
  claim result.public_fields.get(old name) == old value and not result.private_fields.has(old name)
  claim differ_only_in_field(result, old self, old name)

  spec before = @public_fields.entry_list()
  _ = @private_fields.swap_remove(name)
  @public_fields[name] = value
  proof others_stay_in_order(before, @public_fields.entry_list(), old name)
  self
}

// Sets a field that no message shows. It replaces any field of that name.
pub fn Error.with_private(take self, take name: Text, take value: Text) -> Error {
  claim result.private_fields.get(old name) == old value and not result.public_fields.has(old name)
  claim differ_only_in_field(result, old self, old name)

  // `retain` keeps the order, but visits every field, so it's only called if it has to be.
  if @public_fields.has(name) { @public_fields.retain((other, _) => other != name) }
  @private_fields[name] = value
  self
}

// Returns a private field's value, for the program's own log.
pub fn Error.private_field(self, name: Str) -> Str? {
  claim result == @private_fields.get(name)

  try @private_fields.get(name)
}

// Follows a path from this error, in which each number is a position in a list of causes. It passes
// through opaque errors, since it's for the program's own use.
pub fn Error.cause_at(self, path: [Int]) -> read Error? {
  from self
  claim identical(result, error_at(self, path))

  var error: read Error = self
  for position in path { error = try error.causes.get(position) }
  error
}

// The claims are written in terms of these definitions, which are never compiled.

pub spec fn error_at(top: Error, path: [Int]) -> Error? {
  position = path.first() else return top
  if 0 <= position < top.causes.size { error_at(top.causes[position], path[1..]) } else { none }
}

spec fn differ_only_in_field(a: Error, b: Error, name: Text) -> Bool {
  a.kind == b.kind
    and a.code == b.code
    and a.is_opaque == b.is_opaque
    and a.requested_wait_ms == b.requested_wait_ms
    and identical(a.causes, b.causes)
    and identical(other_public_fields(a, name), other_public_fields(b, name))
    and every other: Text {
      other == name
        or (a.public_fields.get(other) == b.public_fields.get(other)
          and a.private_fields.get(other) == b.private_fields.get(other))
    }
}

// A caller can loop over the public fields, so a change in their order would be noticed.
spec fn other_public_fields(error: Error, name: Text) -> [MapEntry<Text, Text>] {
  error.public_fields.entry_list().filter(field => field.key != name)
}

// Setting a field, where it stands or at the end, moves none of the others.
proof fn others_stay_in_order(
  before: [MapEntry<Text, Text>],
  after: [MapEntry<Text, Text>],
  name: Text,
) {
  require before.size <= after.size
  require every i, field in after {
    if field.key == name {
      i >= before.size or before[i].key == name
    } else {
      i < before.size and identical(field, before[i])
    }
  }

  decreases after.size

  claim identical(
    after.filter(field => field.key != name),
    before.filter(field => field.key != name),
  )

  if after.size > 0 {
    others_stay_in_order(before[..min(before.size, after.size - 1)], after[..after.size - 1], name)
  }
}
