// Answers for one part of a failure, from just the branches that go through that part.

part of tables

import ./errors { Error }
import ./outline {
  Outline, as_entries, is_visible, outline_branches, outline_of_part, part_branches, part_entries,
  part_outline_has_the_branches, placed,
}

// Gives the verdict on the error at this path, with its causes and its wrappers. Returns none if
// the path leads to no error, or to one that's beneath an opaque error.
pub fn Table.classify_part(self, error: Error, path: [Int]) -> Verdict? {
  claim never panics
  claim terminates
  claim (result is not none) == is_visible(error, path)
  claim if result is some(answer) { @is_verdict_for(part_branches(error, path), answer) }

  outline = try outline_of_part(error, path)
  proof part_outline_has_the_branches(error, path)
  var verdict = @classify_outline(outline.lines)
  spec unplaced = verdict
  verdict.cause.place_along(path)
  proof placing_keeps_a_verdict(
    self,
    outline_branches(part_entries(error, path)),
    path,
    unplaced,
    verdict,
  )
  verdict
}

// Gives the plan for the error at this path, after this many attempts at that part. Returns none
// just when `classify_part` does.
pub fn Table.plan_part(
  self,
  error: Error,
  path: [Int],
  attempts: Int,
  time_left_ms: Int? = none,
) -> Plan? uses nothing {
  claim never panics
  claim terminates
  claim (result is not none) == is_visible(error, path)
  claim if result is some(answer) {
    @is_plan_for(@needs_of(error, path, attempts), time_left_ms, answer)
  }

  Outline { lines, requested_waits_ms } = try outline_of_part(error, path)
  proof part_outline_has_the_branches(error, path)
  var plan = @plan_outline(lines, requested_waits_ms, max(attempts, 1), time_left_ms)
  spec unplaced = plan
  plan.cause.place_along(path)
  proof placing_keeps_a_plan(
    self,
    @listed_needs(outline_branches(as_entries(lines)), requested_waits_ms, max(attempts, 1)),
    @needs_of(error, path, attempts),
    path,
    time_left_ms,
    unplaced,
    plan,
  )
  plan
}

// A part's outline leaves out the errors beside its path, so a cause that's found there has 0 for
// each position on the way to the part. This puts back the real ones. If the cause is a wrapper,
// its path is shorter than the part's.
fn Cause.place_along(edit self, part_path: [Int]) {
  claim @path == placed(old @path, part_path) and @kind == old @kind and @code == old @code

  for depth in 0..min(@path.size, part_path.size) { @path[depth] = part_path[depth] }
}
