// Compares the package with a slow, plain version that's written from the spec. Random errors and
// rules use just a few names, so that they often match and tie.

import errortable { Action, Category, Cause, Error, Plan, Rule, Step, Table, Verdict }
import random
import ./fixtures { bug, busy, invalid, outage }

const kinds: List<Text> = ["a", "b", "c"]
const codes: List<Text> = ["1", "2"]
const categories: List<Category> = [busy, invalid, outage, bug]
const waits: List<Int> = [0, 1, 2, 3, 4, 8, 12]

fn one_of<T: Copy + Owned>(edit rng: random.Rng, choices: [T]) -> T {
  choices[rng.below(choices.size)]
}

fn random_error(edit rng: random.Rng, levels: Int) -> Error {
  kind = one_of(edit rng, kinds)
  code: Text? = if rng.below(2) == 0 { one_of(edit rng, codes) } else { none }
  var error = Error(kind, code)
  if rng.below(3) == 0 { error = error.with_public("id", "public {rng.below(1000)}") }
  if rng.below(3) == 0 { error = error.with_private("id", "private") }
  if rng.below(8) == 0 { error = error.as_opaque() }
  if rng.below(5) == 0 {
    error = error.with_requested_wait(one_of(edit rng, waits + [-1, 20]))
  }

  if levels == 0 { return error }

  for _ in 0..one_of(edit rng, [0, 1, 1, 1, 2, 3]) {
    error = error.caused_by(random_error(edit rng, levels - 1))
  }

  error
}

fn random_rule(edit rng: random.Rng) -> Rule {
  var pattern = List<Step>()
  for _ in 0..one_of(edit rng, [0, 1, 1, 1, 2, 2, 2, 3]) {
    kind = one_of(edit rng, kinds)
    code = one_of(edit rng, codes)
    steps: List<Step> = [:kind(kind), :kind(kind), :code(code), :kind_and_code(kind, code)]
    pattern.push(one_of(edit rng, steps))
  }

  category = one_of(edit rng, categories)
  can_retry = rng.below(3) > 0
  message: Text? = if rng.below(3) > 0 { `<{id}>` } else { none }
  var rule = Rule { pattern, category, can_retry, message }
  if not can_retry { return rule }

  if rng.below(2) == 0 { rule.attempt_limit = 1 + rng.below(6) }
  rule.first_wait_ms = one_of(edit rng, waits)
  if rng.below(3) > 0 {
    rule.longest_wait_ms = rule.first_wait_ms + one_of(edit rng, waits)
  }

  rule
}

// The rules are drawn one at a time, and those that a table would refuse are left out.
fn random_rules(edit rng: random.Rng) -> List<Rule> {
  var rules = List<Rule>()
  for _ in 0..rng.below(8) {
    rules.push(random_rule(edit rng))
    _ = Table(rules, otherwise: outage) catch :unreachable_rule(_, _) {
      _ = rules.pop()
      continue
    }
  }

  rules
}

fn error_at(top: Error, path: [Int]) -> Error {
  if path.is_empty() { top } else { error_at(top.causes[path[0]], path[1..]) }
}

fn branch_paths(error: Error) -> List<List<Int>> {
  if error.is_opaque or error.causes.is_empty() { return [[]] }

  var paths = List<List<Int>>()
  for position, cause in error.causes {
    for path in branch_paths(cause) { paths.push([position] + path) }
  }

  paths
}

fn fits(step: Step, error: Error) -> Bool {
  match step {
    :kind(kind) => error.kind == kind
    :code(code) => error.code == code
    :kind_and_code(kind, code) => error.kind == kind and error.code == code
  }
}

// Tries every way to place the steps along a branch, and returns the depths of the first that
// works.
fn placement(steps: [Step], top: Error, path: [Int], from_depth: Int) -> List<Int>? {
  if steps.is_empty() { return [] }
  for depth in from_depth..=path.size {
    if not fits(steps[0], error_at(top, path[..depth])) { continue }
    if placement(steps[1..], top, path, depth + 1) is some(rest) { return [depth] + rest }
  }

  none
}

fn branch_verdict(rules: [Rule], top: Error, path: [Int]) -> Verdict {
  index = rules.find_where(rule => placement(rule.pattern, top, path, 0) is not none)
  rule = if index is some(at) { rules[at] } else { Rule { pattern: [], category: outage } }
  var depths = placement(rule.pattern, top, path, 0) else panic("the rule matches")
  if depths.is_empty() { depths.push(path.size) }

  // The last step stays, and each earlier one moves to the nearest error that fits above the next.
  for at in reverse 0..depths.size - 1 {
    for depth in 0..depths[at + 1] {
      if fits(rule.pattern[at], error_at(top, path[..depth])) { depths[at] = depth }
    }
  }

  var message = copy rule.category.message
  for depth in depths {
    error = error_at(top, path[..depth])
    if rule.message is not none and error.public_fields.get("id") is some(id) { message = "<{id}>" }
  }

  cause_path = path[..depths[depths.size - 1]]
  cause = error_at(top, cause_path)
  Verdict {
    category: rule.category,
    message,
    can_retry: rule.can_retry,
    cause: Cause { kind: cause.kind, code: cause.code, path: cause_path },
    rule_index: index.map(at => Size(at)),
  }
}

fn worst_of(verdicts: [Verdict], rules: [Rule]) -> Verdict {
  verdicts.sorted_by(v => (-v.category.severity, v.can_retry, v.rule_index else rules.size))[0]
}

// The whole error's branches that go through the part at this path.
fn paths_through(top: Error, part: [Int]) -> List<List<Int>> {
  branch_paths(top).filter(path => path.first_items(part.size) == part)
}

fn plain_verdict(rules: [Rule], top: Error, part: [Int] = []) -> Verdict {
  verdicts = paths_through(top, part).map(path => branch_verdict(rules, top, path))
  Verdict { ..worst_of(verdicts, rules), can_retry: verdicts.all(verdict => verdict.can_retry) }
}

test "every field of a verdict agrees with the plain version" (seed: u64) {
  var rng = random.new(seed)
  rules = random_rules(edit rng)
  table = Table(rules, otherwise: outage)
  for _ in 0..20 {
    error = random_error(edit rng, 5)
    verdict = table.classify(error)
    expect verdict == plain_verdict(rules, error)
    expect not verdict.message.contains("private")
  }
}

data PlainBranch { verdict: Verdict, has_reached_limit: Bool, wait: Int }

fn plain_branch(rules: [Rule], top: Error, path: [Int], attempts: Int) -> PlainBranch {
  verdict = branch_verdict(rules, top, path)
  rule = if verdict.rule_index is some(at) {
    rules[at]
  } else {
    Rule { pattern: [], category: outage }
  }

  var wait = rule.first_wait_ms
  for _ in 1..attempts { wait *= 2 }
  wait = min(wait, rule.longest_wait_ms else rule.first_wait_ms)
  for depth in 0..=path.size {
    if error_at(top, path[..depth]).requested_wait_ms is some(asked) { wait = max(wait, asked) }
  }

  has_reached_limit = rule.attempt_limit is some(limit) and attempts >= limit
  PlainBranch { verdict, has_reached_limit, wait }
}

fn naming_worst(action: Action, responsible: [PlainBranch], rules: [Rule]) -> Plan {
  worst = worst_of(responsible.map(branch => branch.verdict), rules)
  Plan { action, cause: worst.cause, rule_index: worst.rule_index }
}

fn plain_plan(rules: [Rule], top: Error, attempts: Int, time_left: Int?, part: [Int] = []) -> Plan {
  branches = paths_through(top, part).map(path => plain_branch(rules, top, path, max(attempts, 1)))
  forbidding = branches.filter(branch => not branch.verdict.can_retry)
  if not forbidding.is_empty() { return naming_worst(:forbidden, forbidding, rules) }

  spent = branches.filter(branch => branch.has_reached_limit)
  if not spent.is_empty() { return naming_worst(:out_of_attempts, spent, rules) }

  wait = branches.map(branch => branch.wait).max() else panic("every error has a branch")
  slowest = branches.filter(branch => branch.wait == wait)
  if time_left is some(left) and wait >= left {
    return naming_worst(:out_of_time(wait), slowest, rules)
  }

  naming_worst(:retry(wait), slowest, rules)
}

// Most random bundles have a branch that forbids a retry, so half of these tables retry everything.
fn random_rules_for_plans(edit rng: random.Rng) -> List<Rule> {
  rules = random_rules(edit rng)
  if rng.below(2) == 0 { return rules }

  rules.filter(rule => rule.can_retry and not rule.pattern.is_empty())
    + [Rule { pattern: [], category: busy, can_retry: true, first_wait_ms: 1, longest_wait_ms: 8 }]
}

test "every field of a plan agrees with the plain version" (seed: u64) {
  var rng = random.new(seed)
  rules = random_rules_for_plans(edit rng)
  table = Table(rules, otherwise: outage)
  for _ in 0..20 {
    error = random_error(edit rng, rng.below(6))
    attempts = rng.below(8) - 1
    time_left: Int? = if rng.below(2) == 0 { rng.below(22) - 1 } else { none }
    expect table.plan(error, attempts, time_left) == plain_plan(rules, error, attempts, time_left)
  }
}

// The path of every error, even beneath an opaque one, and those that just miss an error.
fn paths_to_ask(error: Error) -> List<List<Int>> {
  var paths: List<List<Int>> = [[], [-1], [error.causes.size]]
  for position, cause in error.causes {
    for path in paths_to_ask(cause) { paths.push([position] + path) }
  }

  paths
}

test "the verdict and the plan for each part agree with the plain version" (seed: u64) {
  var rng = random.new(seed)
  rules = random_rules_for_plans(edit rng)
  table = Table(rules, otherwise: outage)
  for _ in 0..5 {
    error = random_error(edit rng, rng.below(6))
    for part in paths_to_ask(error) {
      attempts = rng.below(8) - 1
      time_left: Int? = if rng.below(2) == 0 { rng.below(22) - 1 } else { none }
      verdict = table.classify_part(error, part)
      plan = table.plan_part(error, part, attempts, time_left)
      if paths_through(error, part).is_empty() {
        expect verdict is none and plan is none
      } else {
        expect verdict == plain_verdict(rules, error, part)
        expect plan == plain_plan(rules, error, attempts, time_left, part)
      }
    }
  }
}

// The chain that has least in common with other rules, among those that a pattern matches.
fn sparest_chain(pattern: [Step]) -> Error {
  var error = Error("other")
  for step in reverse pattern {
    wrapper = match step {
      :kind(kind) => Error(kind)
      :code(code) => Error("other", code)
      :kind_and_code(kind, code) => Error(kind, code)
    }

    error = wrapper.caused_by(error)
  }

  error
}

test "a rule is refused just when its own example goes to an earlier rule" (seed: u64) {
  var rng = random.new(seed)
  rules = random_rules(edit rng)
  added = random_rule(edit rng)
  if plain_verdict(rules, sparest_chain(added.pattern)).rule_index is some(earlier) {
    _ = Table(rules + [added], otherwise: outage) catch refusal {
      expect refusal == :unreachable_rule(rules.size, earlier)
      return
    }

    panic("the table should have been refused")
  } else {
    table = Table(rules + [added], otherwise: outage)
    expect table.classify(sparest_chain(added.pattern)).rule_index == rules.size
  }
}
