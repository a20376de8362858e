import system { FakeLog, FakeStdout }
import ../tests/fixtures { batch_table }

test "the demo says what becomes of each file" {
  var stdout = FakeStdout.new()
  code = with Console = edit stdout, Log = FakeLog.new() { main() }
  expect code == 0
  expect stdout.out.utf8_lossy() == """
    cat.png: resend after 250 ms
    dog.exe: The file was rejected.
    owl.png: It may have been saved.
    fox.png: resend after 250 ms
    elk.png: queue for after 60000 ms

    """
}

fn busy_upload() -> Error {
  unavailable = Error("http", "503")
  Error("upload").caused_by_all([unavailable.with_requested_wait(60_000), unavailable])
}

test "an item that's out of time is queued, and doesn't delay the others" {
  late = LateItem { position: 0, wait_ms: 60_000 }
  expect items_to_resend(upload_table(), busy_upload(), 1, 5_000)
    == :items(Items { positions: [1], wait_ms: 100, to_queue: [late] })
}

test "an item that only has to wait isn't treated as a rejected one" {
  rejected_upload = Error("upload").caused_by_all([Error("http", "400"), Error("http", "503")])
  expect items_to_resend(upload_table(), busy_upload(), 1, 5_000)
    != items_to_resend(upload_table(), rejected_upload, 1, 5_000)
}

// The demo's rules all stop after three attempts. This needs one item to run out of attempts while
// another is still queued, so it uses a table whose timeouts have no limit.
test "each queued item has its own wait, and one that's out of attempts isn't queued" {
  upload = Error("upload").caused_by_all([
    Error("http", "503"),
    Error("http", "503").with_requested_wait(60_000),
    Error("http", "400"),
    Error("timeout").with_requested_wait(5_000),
  ])

  unavailable = LateItem { position: 1, wait_ms: 60_000 }
  timeout = LateItem { position: 3, wait_ms: 5_000 }
  expect items_to_resend(batch_table(), upload, 1, 5_000)
    == :items(Items { positions: [0], wait_ms: 100, to_queue: [unavailable, timeout] })
  expect items_to_resend(batch_table(), upload, 3, 5_000) == :items(Items { to_queue: [timeout] })
}

test "nothing is picked once the attempts are used up" {
  expect items_to_resend(upload_table(), busy_upload(), 3, 5_000) == :items(Items {})
}

fn opaque_batch(kind: Str) -> Error {
  Error(kind).as_opaque().caused_by_all([Error("http", "503"), Error("http", "503")])
}

test "a batch that's opaque, or has no causes, may be retried as a whole" {
  batch = each(opaque_batch("timeout"), Error("timeout"))
  expect items_to_resend(upload_table(), batch, 1, 5_000) is :whole(plan)
    and plan.action == :retry(100)
}

test "an opaque batch may be forbidden as a whole" {
  expect items_to_resend(upload_table(), opaque_batch("upload"), 1, 5_000) is :whole(plan)
    and plan.action == :forbidden
}

type Trouble = upload | unavailable | bad_request | timeout | slow_commit | corrupt
data Failure { trouble: Trouble, requested_wait_ms: Int? }
type Attempts = Int where 0 <= it <= 4

fn Failure.error(self) -> Error {
  error = match @trouble {
    :upload => Error("upload")
    :unavailable => Error("http", "503")
    :bad_request => Error("http", "400")
    :timeout => Error("timeout")
    :slow_commit => Error("commit").caused_by(Error("timeout"))
    :corrupt => Error("corrupt")
  }

  if @requested_wait_ms is some(ms) { error.with_requested_wait(ms) } else { error }
}

test "all that may be sent again is resent or queued just once, and nothing else is" (
  top: Failure,
  is_opaque: Bool,
  failures: List<Failure>,
  attempts: Attempts,
  time_left_ms: Int,
) {
  table = upload_table()
  var batch = top.error().caused_by_all(failures.map(failure => failure.error()))
  if is_opaque { batch = batch.as_opaque() }

  resend = items_to_resend(table, batch, attempts, time_left_ms)
  if table.plan_part(batch, [0], attempts) is none {
    expect resend == :whole(table.plan(batch, attempts, time_left_ms))
    return
  }

  :items(items) = resend else panic("a batch whose items have plans is handled item by item")
  var longest_wait_ms = 0
  for position in 0..batch.causes.size {
    times_resent = items.positions.count(resent => resent == position)
    queued = items.to_queue.filter(item => item.position == position)

    // With no limit on time, the plan says whether the item may ever be sent again.
    :retry(wait_ms) = (try table.plan_part(batch, [position], attempts)).action else {
      expect times_resent == 0 and queued.is_empty()
      continue
    }

    if wait_ms < time_left_ms {
      expect times_resent == 1 and queued.is_empty()
      longest_wait_ms = max(longest_wait_ms, wait_ms)
    } else {
      expect times_resent == 0 and queued == [LateItem { position, wait_ms }]
    }
  }

  expect items.wait_ms == longest_wait_ms
}
