// A table of rules, which picks a rule for each branch of an error. verdicts.stet, plans.stet and
// parts.stet combine those picks into answers.

part laws/bundles
part laws/causes
part laws/parts
part laws/retries
part laws/secrecy
part laws/waits
part laws/wrappers
part parts
part plans
part proofs/parts
part proofs/plans
part proofs/verdicts
part verdicts

import ./outline { Branch, Chain, Face, Line, as_entries, chain_down_to, is_outline }
import ./patterns { Step, appears_in, cause_depth, cause_depth_spec, matches_by_line }
import ./refusals {
  TableError, check_categories, check_order, has_fault, is_valid_table, schedule_of,
}
import ./rules { Category, Rule }
import ./schedules { Schedule }
import ./templates { Template, tokens_in }

// The error that's responsible for a verdict. Give the path to `Error.cause_at` to get all of it.
pub data Cause { kind: Text, code: Text?, path: List<Int> }

type Row {
  pattern: List<Step>,
  category: Category,
  can_retry: Bool,
  template: Template?,
  schedule: Schedule,
}

// The last row is the fallback, which comes after the user's rules and matches every branch.
pub type Table { rows: List<Row> }
  claim @rows.size > 0 and @rows[@rows.size - 1].pattern.is_empty()
  claim not @rows[@rows.size - 1].can_retry
  claim @rows[@rows.size - 1].template is none

// Each branch gets the first rule that matches it. One that matches none gets the category
// `otherwise`, and can't be retried.
pub fn Table.new(rules: [Rule], otherwise: Category) -> Table fails TableError {
  claim never panics
  claim terminates

  // Every valid table is accepted, and a refusal names a fault that's really there.
  claim succeeds == is_valid_table(rules, otherwise)
  claim if fails fault { has_fault(rules, otherwise, fault) }

  // The rows are the caller's rules, in order, and then the fallback.
  claim if succeeds {
    result.rows.size == rules.size + 1
      and result.rows[rules.size].category == otherwise
      and every index, rule in rules { follows(result.rows[index], rule) }
  }

  check_order(rules)
  check_categories(rules, otherwise)

  var rows = List<Row>()
  for index, rule in rules {
    template =
      rule.message.map(message => Template.parse(message) else fail TableError.bad_message(index))
    rows.push(Row {
      pattern: rule.pattern,
      category: rule.category,
      can_retry: rule.can_retry,
      template,
      schedule: schedule_of(rule) else fail TableError.bad_retry(index),
    })
  }

  rows.push(Row {
    pattern: [],
    category: otherwise,
    can_retry: false,
    template: none,
    schedule: Schedule {},
  })

  Table { rows }
}

fn Row.cause_in(self, chain: Chain) -> Cause {
  proved require chain.faces.size == chain.path.size + 1 and appears_in(@pattern, chain.faces)

  depth = cause_depth(@pattern, chain.faces)
  face = chain.faces[depth]
  Cause { kind: face.kind, code: face.code, path: chain.path[..depth] }
}

// The fallback isn't one of the user's rules.
fn Table.rule_index_of(self, row_index: Size) -> Size? {
  if row_index < @rows.size - 1 { row_index } else { none }
}

// Returns, for each line, the first row that matches the chain down to that line.
fn Table.pick_rows(self, lines: [Line]) -> List<Size> {
  spec outline = as_entries(lines)

  proved require is_outline(outline)
  claim result.size == lines.size
  claim every at, pick in result { pick == @first_match(chain_down_to(outline[..at + 1]), 0) }

  var picks = List<Size>.filled(lines.size, @rows.size - 1)
  for index in reverse 0..@rows.size - 1 {
    for at, matches in matches_by_line(@rows[index].pattern, lines) {
      if matches { picks[at] = index }
    }
  }

  picks
}

// Ties are broken by the rows alone, so the order of a bundle's causes can't change its category. A
// row that forbids a retry comes first, since it's the one that explains the decision.
fn Table.outranks(self, index: Size, other_index: Size) -> Bool {
  proved require index < @rows.size and other_index < @rows.size

  row = @rows[index]
  other = @rows[other_index]
  if row.category.severity != other.category.severity {
    return row.category.severity > other.category.severity
  }

  if row.can_retry != other.can_retry { other.can_retry } else { index < other_index }
}

// The claims are written in terms of these definitions, which are never compiled.

spec fn follows(row: Row, rule: Rule) -> Bool {
  row.pattern == rule.pattern
    and row.category == rule.category
    and row.can_retry == rule.can_retry
    and row.schedule.attempt_limit == rule.attempt_limit
    and row.schedule.first_wait_ms == rule.first_wait_ms
    and row.schedule.longest_wait_ms == (rule.longest_wait_ms else rule.first_wait_ms)
    and if rule.message is some(message) {
      row.template is some(template) and template.tokens() == tokens_in(message)
    } else {
      row.template is none
    }
}

// The first row from `start` on that matches a chain.
spec fn Table.first_match(self, chain: [Face], start: Int) -> Int {
  decreases max(0, @rows.size - start)
  claim 0 <= result < @rows.size
  claim appears_in(@rows[result].pattern, chain)

  if start < 0 or start >= @rows.size - 1 { return @rows.size - 1 }
  if appears_in(@rows[start].pattern, chain) { start } else { @first_match(chain, start + 1) }
}

spec fn Table.is_cause_on(self, branch: Branch, cause: Cause) -> Bool {
  row = @rows[@first_match(branch.faces, 0)]
  depth = cause_depth_spec(row.pattern, branch.faces) else return false
  cause.kind == branch.faces[depth].kind
    and cause.code == branch.faces[depth].code
    and depth <= branch.path.size
    and cause.path == branch.path[..depth]
}

spec fn Table.is_worse(self, a: Int, b: Int) -> Bool {
  gap = @rows[a].category.severity - @rows[b].category.severity
  forbids_retry_alone = not @rows[a].can_retry and @rows[b].can_retry
  gap > 0
    or (gap == 0 and (forbids_retry_alone or (@rows[a].can_retry == @rows[b].can_retry and a < b)))
}
