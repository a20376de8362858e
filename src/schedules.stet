// How many attempts a rule allows, and how long it waits after each.

pub type Wait = Int where it >= 0

pub data Schedule { attempt_limit: Int? = none, first_wait_ms: Wait = 0, longest_wait_ms: Wait = 0 }

pub fn Schedule.wait_after(self, attempts: Int) -> Int {
  proved require attempts >= 1
  claim result == @doubled_wait(attempts)

  if @first_wait_ms == 0 { return 0 }

  // A number that's too large for an Int is also more than the longest wait.
  factor = Int(2).checked_pow(attempts - 1) else return @longest_wait_ms
  doubled = @first_wait_ms.checked_mul(factor) else return @longest_wait_ms
  min(doubled, @longest_wait_ms)
}

// The claims are written in terms of this definition, whose arithmetic is exact.
pub spec fn Schedule.doubled_wait(self, attempts: Int) -> Int {
  min(@first_wait_ms * Int(2).power(max(attempts - 1, 0)), @longest_wait_ms)
}
