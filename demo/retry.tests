import system { FakeLog, FakeStdout }

test "the demo says how each upload ended" {
  var stdout = FakeStdout.new()
  code = with Console = edit stdout, Log = FakeLog.new() { main() }
  expect code == 0
  expect stdout.out.utf8_lossy() == """
    A short outage: saved on attempt 3
    A long outage: Storage is busy.
      log: 503 at [] is out of attempts
    A Retry-After of a minute: Storage is busy.
      log: 503 at [] needs a wait of 60000 ms, so queue the upload for later
    A batch with one bad part: Storage is busy.
      log: 400 at [2] can't be retried

    """
}

// Returns when each attempt began, if they all fail with this error.
fn attempt_times(budget: Duration, error: Error) -> List<Duration> {
  start = Clock.monotonic()
  var times = List<Duration>()
  with_retries(upload_table(), budget, _ => {
    times.push(Clock.monotonic() - start)
    fail error
  }) catch _ {}

  times
}

test "the loop sleeps for each wait, and stops at the limit" {
  expect attempt_times(5s, Error("http", "503")) == [0ms, 100ms, 300ms, 600ms]
}

test "the loop doesn't begin a wait that would use up its time" {
  expect attempt_times(1s, Error("http", "503").with_requested_wait(500)) == [0ms, 500ms]
}

test "the loop stops if its task's deadline cuts a wait short" {
  ended = tasks.within(150ms, () => attempt_times(5s, Error("http", "503")))
  expect ended is :cut_short(times) and times == [0ms, 100ms]
}
