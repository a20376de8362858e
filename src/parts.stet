// Answers for one part of a failure, from just the branches that go through that part.

part of tables

// Gives the verdict on the error at this path, with its causes and its wrappers. Returns none if
// the path leads to no error, or to one that's beneath an opaque error.
pub fn Table.classify_part(self, error: Error, path: [Int]) -> Verdict? {
  outline = try outline_of_part(error, path)
  var verdict = @classify_outline(outline.lines)
  verdict.cause.place_along(path)
  verdict
}

// Gives the plan for the error at this path, after this many attempts at that part. Returns none
// just when `classify_part` does.
pub fn Table.plan_part(
  self,
  error: Error,
  path: [Int],
  attempts: Int,
  time_left_ms: Int? = none,
) -> Plan? uses nothing {
  Outline { lines, requested_waits_ms } = try outline_of_part(error, path)
  var plan = @plan_outline(lines, requested_waits_ms, max(attempts, 1), time_left_ms)
  plan.cause.place_along(path)
  plan
}

// A part's outline leaves out the errors beside its path, so a cause that's found there has 0 for
// each position on the way to the part. This puts back the real ones. If the cause is a wrapper,
// its path is shorter than the part's.
fn Cause.place_along(edit self, part_path: [Int]) {
  for depth in 0..min(@path.size, part_path.size) { @path[depth] = part_path[depth] }
}
