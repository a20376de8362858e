// A retry loop, around a stand-in for a server that fails in a few different ways.

import errortable { Category, Error, Plan, Rule, Table }
import tasks

const rejected = Category { name: "rejected", severity: 1, message: "The upload was rejected." }
const busy = Category { name: "busy", severity: 2, message: "Storage is busy." }
const bug = Category { name: "bug", severity: 3, message: "Something went wrong on our side." }

fn upload_table() -> Table {
  rules = [
    Rule { pattern: [:code("400")], category: rejected },
    Rule {
      pattern: [:code("503")],
      category: busy,
      can_retry: true,
      attempt_limit: 4,
      first_wait_ms: 100,
      longest_wait_ms: 300,
    },
  ]

  Table(rules, otherwise: bug)
}

type GaveUp { error: Error, plan: Plan }

// Calls `attempt` with 1, 2 and so on, until it succeeds or the plan is to give up.
fn with_retries<T>(table: Table, budget: Duration, attempt: fn(Int) -> T fails Error) -> T {
  deadline = Clock.monotonic() + budget
  var attempts = 0
  loop {
    attempts += 1
    return attempt(attempts) catch error {
      plan = table.plan(error, attempts, time_left_ms: (deadline - Clock.monotonic()).ms())
      :retry(wait_ms) = plan.action else fail GaveUp { error, plan }

      // A sleep ends early if the task is canceled, and trying again then would be too soon.
      if tasks.sleep(Duration.from_ms(wait_ms)) != :woke { fail GaveUp { error, plan } }
      continue
    }
  }
}

// The server gives these failures in turn, and then accepts the upload.
fn upload(table: Table, title: Str, failures: [Error]) {
  receipt = with_retries(table, 5s, attempts => {
    if failures.get(attempts - 1) is some(failure) { fail failure }
    "saved on attempt {attempts}"
  }) catch GaveUp { error, plan } {
    Console.print("{title}: {table.classify(error).message}")
    Console.print("  log: {explain(plan)}")
    return
  }

  Console.print("{title}: {receipt}")
}

fn explain(plan: Plan) -> Text {
  reason = match plan.action {
    :forbidden => "can't be retried"
    :out_of_attempts => "is out of attempts"
    :out_of_time(wait_ms) => "needs a wait of {wait_ms} ms, so queue the upload for later"
    :retry(_) => "would have been retried, but the wait was interrupted"
  }

  "{plan.cause.code else plan.cause.kind} at {plan.cause.path} {reason}"
}

fn main() {
  table = upload_table()
  unavailable = Error("http", "503")
  batch = Error("batch").caused_by_all([unavailable, unavailable, Error("http", "400")])

  upload(table, "A short outage", [unavailable, unavailable.with_requested_wait(250)])
  upload(table, "A long outage", List.filled(9, unavailable))
  upload(table, "A Retry-After of a minute", [unavailable.with_requested_wait(60_000)])
  upload(table, "A batch with one bad part", [batch])
}
