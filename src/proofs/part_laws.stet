// The laws about parts, as a user meets them. This file is only here for its proofs.

part of tables

// A part's cause is found by its path from the top of the whole error, without going through an
// opaque one. It's one of the part's wrappers, the part itself or one of its causes.
pub proof fn the_path_leads_to_a_parts_cause(table: Table, error: Error, path: [Int]) {
  claim if table.classify_part(error, path) is some(verdict) {
    is_visible(error, verdict.cause.path)
      and (verdict.cause.path.is_prefix_of(path) or path.is_prefix_of(verdict.cause.path))
      and error.cause_at(verdict.cause.path) is some(cause)
      and cause.kind == verdict.cause.kind
      and cause.code == verdict.cause.code
  }

  branches_are_real([], [], error)
  if table.classify_part(error, path) is some(verdict)
      and table.winning_branch(part_branches(error, path), verdict) is some(branch) {
    a_path_leads_along_its_branch(error, branch.faces, branch.path, verdict.cause.path.size)
  }
}
