// Works out a verdict. Each branch gets a row, and the worst of those rows gives the category.

part of tables

import ./errors { Error }
import ./outline {
  Branch, Face, Line, as_entries, chain_down_to, is_outline, last_branch, last_chain,
  outline_branches, outline_has_the_branches, outline_of, part_branches, sizes_follow_depth,
}
import ./patterns { taken_faces, taken_faces_spec }
import ./rules { Category }
import ./templates { can_fill, filled_in }

pub data Verdict {
  category: Category,
  // This is the only field of a verdict that's meant for the public.
  message: Text,
  can_retry: Bool,
  // The error that the rule's last step took, or the end of the branch if there are no steps.
  cause: Cause,
  // The position of the rule that gave the category, or none if that branch matched no rule.
  rule_index: Size?,
}

// The most severe branch gives the category, but any branch can forbid a retry.
pub fn Table.classify(self, error: Error) -> Verdict {
  claim never panics
  claim terminates
  claim @is_verdict_for(part_branches(error, []), result)  // The whole is the part at [].

  proof outline_has_the_branches(error)
  @classify_outline(outline_of(error).lines)
}

fn Table.classify_outline(self, lines: [Line]) -> Verdict {
  spec outline = as_entries(lines)
  spec found = outline_branches(outline)

  proved require is_outline(outline) and found.size > 0
  claim @is_verdict_for(found, result)

  picks = @pick_rows(lines)
  var worst: Size? = none, can_retry = true
  for at, line in lines {
    spec done = outline_branches(outline[..at])

    invariant can_retry == every row in @rows_for(done) { @rows[row].can_retry }
    invariant if worst is some(end) {
      end < at and @is_worst(picks[end], @rows_for(done))
    } else {
      done.size == 0
    }

    invariant if worst is some(end) {
      identical(@first_branch_for(done, picks[end]), last_branch(outline[..end + 1]))
    }

    if not line.ends_branch { continue }
    can_retry = can_retry and @rows[picks[at]].can_retry
    if worst is some(end) and not @outranks(picks[at], picks[end]) { continue }
    worst = at
  }

  end = worst else never  // Every error has a branch.
  @verdict_for(picks[end], lines[..=end], can_retry)
}

// Describes the branch that ends at the last of these lines, which picked this row.
fn Table.verdict_for(self, row_index: Size, lines: [Line], can_retry: Bool) -> Verdict {
  spec outline = as_entries(lines)

  proved require is_outline(outline) and row_index == @first_match(chain_down_to(outline), 0)
  claim @winning_row(result) == row_index and @reports_on(last_branch(outline), result)
  claim result.category == @rows[row_index].category and result.can_retry == can_retry
  claim result.rule_index != @rows.size - 1

  proof sizes_follow_depth(outline)
  row = @rows[row_index]
  chain = last_chain(lines)
  Verdict {
    category: row.category,
    message: row.template?.fill(taken_faces(row.pattern, chain.faces)) else row.category.message,
    can_retry,
    cause: row.cause_in(chain),
    rule_index: @rule_index_of(row_index),
  }
}

// The claims are written in terms of these definitions, which are never compiled.

// Whether every field of a verdict is right for these branches.
spec fn Table.is_verdict_for(self, found: [Branch], verdict: Verdict) -> Bool {
  @is_verdict_on(@rows_for(found), verdict)
    and @winning_branch(found, verdict) is some(branch)
    and @reports_on(branch, verdict)
}

// Whether a verdict is the right one for branches that have these rows.
spec fn Table.is_verdict_on(self, picked: [Int], verdict: Verdict) -> Bool {
  winner = @winning_row(verdict)
  if verdict.rule_index is not none and winner == @rows.size - 1 { return false }
  @is_worst(winner, picked)
    and verdict.category == @rows[winner].category
    and verdict.can_retry == every row in picked { @rows[row].can_retry }
}

spec fn Table.is_worst(self, winner: Int, picked: [Int]) -> Bool {
  picked.has(winner)
    and (every row in picked { 0 <= row < @rows.size })
    and every row in picked { row == winner or @is_worse(winner, row) }
}

spec fn Table.winning_row(self, verdict: Verdict) -> Int { verdict.rule_index else @rows.size - 1 }

// The first of these branches to get the rule that gave the verdict's category.
spec fn Table.winning_branch(self, found: [Branch], verdict: Verdict) -> Branch? {
  @first_branch_for(found, @winning_row(verdict))
}

spec fn Table.first_branch_for(self, found: [Branch], row: Int) -> Branch? {
  found[try @rows_for(found).find(row)]
}

spec fn Table.rows_for(self, found: [Branch]) -> [Int] {
  found.map(branch => @first_match(branch.faces, 0))
}

// Whether a verdict's message and cause come from the errors that the steps of this branch's
// rule take.
spec fn Table.reports_on(self, branch: Branch, verdict: Verdict) -> Bool {
  row = @rows[@first_match(branch.faces, 0)]
  verdict.message == message_of(row, taken_faces_spec(row.pattern, branch.faces))
    and @is_cause_on(branch, verdict.cause)
}

spec fn message_of(row: Row, taken: [Face]) -> [u8] {
  if row.template is some(template) and can_fill(template.tokens(), taken) {
    filled_in(template.tokens(), taken)
  } else {
    row.category.message
  }
}
