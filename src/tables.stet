// A table of rules, which picks a rule for each branch of an error and combines the branches.

import ./errors { Error }
import ./outline { Line, last_chain, outline_of }
import ./patterns { Step, covers, matched_depths, matches_by_line }
import ./templates { Template }

// A higher severity is worse. The message is plain text, and has to be safe to show to anyone.
pub data Category { name: Text, severity: Int, message: Text }

pub data Rule {
  // An empty pattern matches every branch.
  pattern: List<Step>,
  category: Category,
  can_retry: Bool = false,
  // Here {name} stands for a public field of an error that the pattern matched, innermost first. If
  // a field is missing or private, the category's message is used instead.
  message: Text? = none,
}

// Each number is a position in the list of rules, counted from 0.
pub type TableError =
  | bad_message(rule_index: Size)
  | unreachable_rule(rule_index: Size, hidden_by: Size)
  | conflicting_category(name: Text)

TableError is Shown {
  fn text(self) -> Text {
    match self {
      :bad_message(index) => "the message of rules[{index}] has a stray brace or an empty name"
      :unreachable_rule(index, earlier) =>
        "rules[{index}] has to come before rules[{earlier}], which matches all that it does"
      :conflicting_category(name) => "two different categories are named {name}"
    }
  }
}

// The error that's responsible for a verdict. Give the path to `Error.cause_at` to get all of it.
pub data Cause { kind: Text, code: Text?, path: List<Int> }

pub data Verdict {
  category: Category,
  // This is the only part of a verdict that's meant for the public.
  message: Text,
  can_retry: Bool,
  // The error that matched the rule's last step, or the end of the branch if there are no steps.
  cause: Cause,
  // The position of the rule that gave the category, or none if that branch matched no rule.
  rule_index: Size?,
}

type Row { pattern: List<Step>, category: Category, can_retry: Bool, template: Template? }

// The last row is the fallback, which comes after the user's rules and matches every branch.
pub type Table { rows: List<Row> }
  claim @rows.size > 0 and @rows[@rows.size - 1].pattern.is_empty()

// Each branch gets the first rule that matches it. One that matches none gets the category
// `otherwise`, and can't be retried.
pub fn Table.new(rules: [Rule], otherwise: Category) -> Table fails TableError {
  check_order(rules)
  check_categories(rules, otherwise)

  var rows = List<Row>()
  for index, rule in rules {
    template =
      rule.message.map(message => Template.parse(message) else fail TableError.bad_message(index))
    rows.push(Row {
      pattern: rule.pattern,
      category: rule.category,
      can_retry: rule.can_retry,
      template,
    })
  }

  rows.push(Row { pattern: [], category: otherwise, can_retry: false, template: none })
  Table { rows }
}

// A rule that can never be picked is a dangerous mistake. If "retry a timeout" came first, then
// "don't retry a timeout beneath a payment" would be ignored, and someone would be charged twice.
fn check_order(rules: [Rule]) {
  for index, rule in rules {
    if rules[..index].find_where(earlier => covers(earlier.pattern, rule.pattern))
        is some(hidden_by) {
      fail TableError.unreachable_rule(index, hidden_by)
    }
  }
}

// If a name stood for two categories, a caller that compares a verdict with one would miss the
// other.
fn check_categories(rules: [Rule], otherwise: Category) {
  var by_name = Map<Text, Category>()
  by_name[otherwise.name] = otherwise
  for rule in rules {
    category = rule.category
    if by_name.get_or_insert(category.name, category) != category {
      fail TableError.conflicting_category(category.name)
    }
  }
}

// The most severe branch gives the category, but any branch can forbid a retry.
pub fn Table.classify(self, error: Error) -> Verdict { @classify_outline(outline_of(error)) }

fn Table.classify_outline(self, lines: [Line]) -> Verdict {
  picks = @pick_rows(lines)

  // The last line always ends a branch. Going backward lets the first of equal branches win.
  var worst = lines.size - 1, can_retry = true
  for at, line in reverse lines {
    if not line.ends_branch { continue }
    can_retry = can_retry and @rows[picks[at]].can_retry
    if not @outranks(picks[worst], picks[at]) { worst = at }
  }

  @verdict_for(picks[worst], lines[..=worst], can_retry)
}

// Describes the branch that ends at the last of these lines, which picked this row.
fn Table.verdict_for(self, row_index: Size, lines: [Line], can_retry: Bool) -> Verdict {
  row = @rows[row_index]
  chain = last_chain(lines)
  depths = matched_depths(row.pattern, chain.faces)
  matched = depths.map(depth => chain.faces[depth])
  cause_depth = depths[depths.size - 1]
  face = chain.faces[cause_depth]
  Verdict {
    category: row.category,
    message: row.template?.fill(matched) else row.category.message,
    can_retry,
    cause: Cause { kind: face.kind, code: face.code, path: chain.path[..cause_depth] },
    rule_index: if row_index < @rows.size - 1 { row_index } else { none },
  }
}

// Returns, for each line, the first row that matches the chain down to that line.
fn Table.pick_rows(self, lines: [Line]) -> List<Size> {
  var picks = List<Size>.filled(lines.size, @rows.size - 1)
  for index in reverse 0..@rows.size - 1 {
    for at, matches in matches_by_line(@rows[index].pattern, lines) {
      if matches { picks[at] = index }
    }
  }

  picks
}

// Ties are broken by the rows alone, so the order of a bundle's causes can't change its category. A
// row that forbids a retry comes first, since it's the one that explains the decision.
fn Table.outranks(self, index: Size, other_index: Size) -> Bool {
  row = @rows[index]
  other = @rows[other_index]
  if row.category.severity != other.category.severity {
    return row.category.severity > other.category.severity
  }

  if row.can_retry != other.can_retry { other.can_retry } else { index < other_index }
}
