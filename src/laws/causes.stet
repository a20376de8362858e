// Where a verdict's cause is. The part at [] is the whole error.

part of tables

import ../errors { Error }
import ../outline {
  a_path_leads_along_its_branch, branches_are_real, face_of, is_branch_end, is_visible,
  part_branches,
}
import ../patterns { earliest_matches_suffice, matches_spec }

// A cause is found by its path from the top of the whole error, without going through an opaque
// one. It's one of the part's wrappers, the part itself or an error beneath it. The rule's last
// step matches it, or it's the end of a branch if there are no steps.
pub proof fn the_path_leads_to_the_cause(table: Table, error: Error, path: [Int]) {
  claim if table.classify_part(error, path) is some(verdict) {
    is_visible(error, verdict.cause.path)
      and (verdict.cause.path.is_prefix_of(path) or path.is_prefix_of(verdict.cause.path))
      and error.cause_at(verdict.cause.path) is some(cause)
      and cause.kind == verdict.cause.kind
      and cause.code == verdict.cause.code
      and if table.rows[table.winning_row(verdict)].pattern.last() is some(step) {
        matches_spec(step, face_of(cause))
      } else {
        is_branch_end(cause)
      }
  }

  branches_are_real([], [], error)
  if table.classify_part(error, path) is some(verdict)
      and table.winning_branch(part_branches(error, path), verdict) is some(branch) {
    pattern = table.rows[table.winning_row(verdict)].pattern
    earliest_matches_suffice(pattern, branch.faces, pattern.size)
    a_path_leads_along_its_branch(error, branch.faces, branch.path, verdict.cause.path.size)
  }
}
