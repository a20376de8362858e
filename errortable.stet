// Maps nested and combined errors to one category, public message and decision on retrying,
// and plans the retry.

pub module

// This runs while a program is already handling a failure, so it mustn't add one of its own.
must not panic
must terminate

import ./src/errors
import ./src/patterns
import ./src/refusals
import ./src/rules
import ./src/tables

pub type Error = errors.Error
pub type Step = patterns.Step
pub type Category = rules.Category
pub type Rule = rules.Rule
pub type Table = tables.Table
pub type Verdict = tables.Verdict
pub type Cause = tables.Cause
pub type Plan = tables.Plan
pub type Action = tables.Action
pub type TableError = refusals.TableError
