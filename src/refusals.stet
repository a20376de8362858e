// The faults for which a table is refused, and the checks that find them.

import ./patterns { hides, hides_spec }
import ./rules { Category, Rule }
import ./schedules { Schedule }
import ./templates { is_well_formed }

// Each number is a position in the list of rules, counted from 0.
pub type TableError =
  | bad_message(rule_index: Size)
  | unreachable_rule(rule_index: Size, hidden_by: Size)
  | conflicting_category(name: Text)
  | bad_retry(rule_index: Size)

TableError is Shown {
  fn text(self) -> Text {
    match self {
      :bad_message(index) => "the message of rules[{index}] has a stray brace or an empty name"
      :unreachable_rule(index, earlier) =>
        "rules[{index}] has to come before rules[{earlier}], which matches all that it does"
      :conflicting_category(name) => "two different categories are named {name}"
      :bad_retry(index) =>
        "rules[{index}] has a limit or a wait that's out of range, or that needs can_retry"
    }
  }
}

// A rule that can never be picked is a dangerous mistake. If "retry a timeout" came first, then
// "don't retry a timeout beneath a payment" would be ignored, and someone would be charged twice.
pub fn check_order(rules: [Rule]) {
  claim succeeds == hides_no_rule(rules)
  claim if fails fault {
    fault is :unreachable_rule(index, earlier) and is_hidden_by(rules, index, earlier)
  }

  for index, rule in rules {
    if rules[..index].find_where(earlier => hides(earlier.pattern, rule.pattern))
        is some(hidden_by) {
      fail TableError.unreachable_rule(index, hidden_by)
    }
  }
}

// If a name stood for two categories, a caller that compares a verdict with one would miss the
// other.
pub fn check_categories(rules: [Rule], otherwise: Category) {
  claim succeeds == every name: Text { not is_ambiguous(rules, otherwise, name) }
  claim if fails fault {
    fault is :conflicting_category(name) and is_ambiguous(rules, otherwise, name)
  }

  var by_name = Map<Text, Category>()
  by_name[otherwise.name] = otherwise
  for at, rule in rules {
    invariant by_name.get(otherwise.name) == otherwise
    invariant every i in 0..at { by_name.get(rules[i].category.name) == rules[i].category }
    invariant every name, known in by_name {
      known.name == name and (known == otherwise or any i in 0..at { rules[i].category == known })
    }

    category = rule.category
    if by_name.get_or_insert(category.name, category) != category {
      fail TableError.conflicting_category(category.name)
    }
  }
}

// Returns none if the rule's limit or waits make no sense.
pub fn schedule_of(rule: Rule) -> Schedule? {
  longest_wait_ms = rule.longest_wait_ms else rule.first_wait_ms
  if rule.attempt_limit is some(limit) and limit < 1 { return none }
  if not 0 <= rule.first_wait_ms <= longest_wait_ms { return none }

  // Whoever wrote this probably expected a retry, and would never get one.
  if not rule.can_retry and (rule.attempt_limit is not none or longest_wait_ms > 0) { return none }
  Schedule { attempt_limit: rule.attempt_limit, first_wait_ms: rule.first_wait_ms, longest_wait_ms }
}

// The claims are written in terms of these definitions, which are never compiled.

pub spec fn is_valid_table(rules: [Rule], otherwise: Category) -> Bool {
  hides_no_rule(rules)
    and (every name: Text { not is_ambiguous(rules, otherwise, name) })
    and every rule in rules { not has_bad_message(rule) and not has_bad_retry(rule) }
}

pub spec fn has_fault(rules: [Rule], otherwise: Category, fault: TableError) -> Bool {
  match fault {
    :bad_message(index) => index < rules.size and has_bad_message(rules[index])
    :unreachable_rule(index, earlier) => is_hidden_by(rules, index, earlier)
    :conflicting_category(name) => is_ambiguous(rules, otherwise, name)
    :bad_retry(index) => index < rules.size and has_bad_retry(rules[index])
  }
}

spec fn has_bad_message(rule: Rule) -> Bool {
  rule.message is some(message) and not is_well_formed(message)
}

spec fn has_bad_retry(rule: Rule) -> Bool {
  first = rule.first_wait_ms
  (rule.attempt_limit is some(limit) and (limit < 1 or not rule.can_retry))
    or first < 0
    or (first > 0 and not rule.can_retry)
    or (rule.longest_wait_ms is some(longest)
      and (longest < 0 or longest < first or (longest > 0 and not rule.can_retry)))
}

spec fn hides_no_rule(rules: [Rule]) -> Bool {
  every index in 0..rules.size {
    every earlier in 0..index { not is_hidden_by(rules, index, earlier) }
  }
}

spec fn is_hidden_by(rules: [Rule], index: Int, earlier: Int) -> Bool {
  0 <= earlier < index < rules.size and hides_spec(rules[earlier].pattern, rules[index].pattern)
}

// Whether two different categories have this name.
spec fn is_ambiguous(rules: [Rule], otherwise: Category, name: Text) -> Bool {
  any rule in rules {
    rule.category.name == name
      and ((otherwise.name == name and otherwise != rule.category) or any other in rules {
        other.category.name == name and other.category != rule.category
      })
  }
}
