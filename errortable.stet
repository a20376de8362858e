// Maps nested and combined errors to one category, public message and decision on retrying.

pub module

import ./src/errors

pub type Error = errors.Error
