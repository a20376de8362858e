// The package's laws, each of which compares two calls. This file is only here for its proofs.

import ./src/errors { Error }
import ./src/outline { entries }
import ./src/tables { Table }

// Whether two errors differ only in their private fields and in what's beneath opaque errors.
pub spec fn look_alike(a: Error, b: Error) -> Bool {
  a.kind == b.kind
    and a.code == b.code
    and identical(a.public_fields, b.public_fields)
    and a.is_opaque == b.is_opaque
    and (a.is_opaque
      or (a.causes.size == b.causes.size
        and every i in 0..a.causes.size { look_alike(a.causes[i], b.causes[i]) }))
}

// No part of a verdict depends on a private field, or on anything beneath an opaque error.
pub proof fn hidden_parts_change_nothing(table: Table, a: Error, b: Error) {
  require look_alike(a, b)

  claim if table.classify(a) returns first and table.classify(b) returns second { first == second }

  outlines_agree(a, b, 0)
}

proof fn outlines_agree(a: Error, b: Error, depth: Int) {
  require look_alike(a, b)

  claim identical(entries(a, depth), entries(b, depth))

  if not a.is_opaque {
    prove every i in 0..a.causes.size {
      identical(entries(a.causes[i], depth + 1), entries(b.causes[i], depth + 1))
    } by {
      outlines_agree(a.causes[i], b.causes[i], depth + 1)
    }
  }
}
