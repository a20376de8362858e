// How a part relates to the whole error, and to the items beside it.

part of tables

import ../errors { Error, error_at }
import ../outline { branches, face_of, is_visible, longest_request, part_branches, wrappers_of }

// This is why the other laws in this folder are written just once. One that's about the part at any
// path is also about the whole error.
pub proof fn the_empty_path_is_the_whole(
  table: Table,
  error: Error,
  attempts: Int,
  time_left_ms: Int?,
) {
  claim identical(part_branches(error, []), branches([], [], error))
  claim table.classify_part(error, []) == table.classify(error)
  claim table.plan_part(error, [], attempts, time_left_ms)
    == table.plan(error, attempts, time_left_ms)
}

// What went wrong with another item never changes a part's answer.
pub proof fn other_items_change_nothing(
  table: Table,
  a: Error,
  b: Error,
  path: [Int],
  attempts: Int,
  time_left_ms: Int?,
) {
  require share_a_part(a, b, path)

  claim table.classify_part(a, path) == table.classify_part(b, path)
  claim table.plan_part(a, path, attempts, time_left_ms)
    == table.plan_part(b, path, attempts, time_left_ms)

  shared_parts_agree(a, b, path)
}

// The laws are written in terms of this definition.

// Whether two errors have the same part at this path, beneath the same wrappers. They may have
// anything at all beside those.
spec fn share_a_part(a: Error, b: Error, path: [Int]) -> Bool {
  position = path.first() else return identical(a, b)
  identical(face_of(a), face_of(b))
    and a.is_opaque == b.is_opaque
    and a.requested_wait_ms == b.requested_wait_ms
    and 0 <= position < min(a.causes.size, b.causes.size)
    and share_a_part(a.causes[position], b.causes[position], path[1..])
}

// The rest is only here for the proofs.

proof fn shared_parts_agree(a: Error, b: Error, path: [Int]) {
  require share_a_part(a, b, path)
  decreases path.size

  claim is_visible(a, path) == is_visible(b, path)
  claim identical(wrappers_of(a, path), wrappers_of(b, path))
  claim identical(error_at(a, path), error_at(b, path))
  claim longest_request(a, path) == longest_request(b, path)

  if path.size > 0 {
    shared_parts_agree(a.causes[path[0]], b.causes[path[0]], path[1..])
  }
}
