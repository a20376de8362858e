// The rules and categories that a user writes.

import ./patterns { Step }

// A higher severity is worse. The message is plain text, and has to be safe to show to anyone.
pub data Category { name: Text, severity: Int, message: Text }

pub data Rule {
  // An empty pattern matches every branch.
  pattern: List<Step>,
  category: Category,
  can_retry: Bool = false,
  // Here {name} stands for a public field of an error that a step took, innermost first. The last
  // step takes the cause, and each earlier one the nearest error that fits above the next step's.
  // If none of them has it as a public field, the category's message is used instead.
  message: Text? = none,
  // The rest is only for plans, and only for a rule that allows a retry. The limit counts the first
  // attempt.
  attempt_limit: Int? = none,
  // The wait after one attempt. It doubles with each further one, up to the longest.
  first_wait_ms: Int = 0,
  // If this is none, it's the same as the first.
  longest_wait_ms: Int? = none,
}
