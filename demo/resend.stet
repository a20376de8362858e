// Picks the files to send again, after an upload in which some of them failed.

import errortable { Category, Error, Plan, Rule, Table }

const rejected = Category { name: "rejected", severity: 1, message: "The file was rejected." }
const busy = Category { name: "busy", severity: 2, message: "Storage is busy." }
const unsure = Category { name: "unsure", severity: 3, message: "It may have been saved." }
const bug = Category { name: "bug", severity: 4, message: "Something went wrong on our side." }

fn upload_table() -> Table {
  retried = Rule {
    pattern: [],
    category: busy,
    can_retry: true,
    attempt_limit: 3,
    first_wait_ms: 100,
  }

  rules = [
    // The commit may have gone through, so trying again could store the file twice.
    Rule { pattern: [:kind("commit"), :kind("timeout")], category: unsure },
    Rule { pattern: [:code("400")], category: rejected },
    Rule { ..retried, pattern: [:kind("upload"), :code("503")] },
    Rule { ..retried, pattern: [:kind("timeout")] },
  ]

  Table(rules, otherwise: bug)
}

// A batch that's opaque, or has no causes, has to be handled as a whole, by its own plan.
type Resend = whole(Plan) | items(Items)

// Each position is among the batch's causes.
data Items {
  // The items to resend now, and one wait that's long enough for all of them.
  positions: List<Int> = [],
  wait_ms: Int = 0,
  // The items that are out of time, each with its own wait.
  to_queue: List<LateItem> = [],
}

data LateItem { position: Int, wait_ms: Int }

fn items_to_resend(table: Table, batch: Error, attempts: Int, time_left_ms: Int) -> Resend {
  if batch.is_opaque or batch.causes.is_empty() {
    return :whole(table.plan(batch, attempts, time_left_ms))
  }

  var items = Items {}
  for position in 0..batch.causes.size {
    // Passing just batch.causes[position] to `plan` would lose the batch's own kind and wait.
    plan = table.plan_part(batch, [position], attempts, time_left_ms)
      else panic("each item of a batch that isn't opaque has a plan")
    match plan.action {
      :retry(wait_ms) => {
        items.positions.push(position)
        items.wait_ms = max(items.wait_ms, wait_ms)
      }
      :out_of_time(wait_ms) => items.to_queue.push(LateItem { position, wait_ms })
      :out_of_attempts | :forbidden => {}
    }
  }

  :items(items)
}

// Files that were saved have no error, so each error says which file it's about.
fn file_error(name: Str, take cause: Error) -> Error {
  Error("file").with_private("name", name).caused_by(cause)
}

fn report_items(table: Table, upload: Error, items: Items) {
  resent = Set.of(items.positions)
  queued = Map.of(items.to_queue, item => (item.position, item.wait_ms))
  for position, item in upload.causes {
    name = item.private_field("name") else panic("each file's error has its name")
    if resent.has(position) {
      Console.print("{name}: resend after {items.wait_ms} ms")
    } else if queued.get(position) is some(wait_ms) {
      Console.print("{name}: queue for after {wait_ms} ms")
    } else {
      verdict = table.classify_part(upload, [position]) else panic("the upload isn't opaque")
      Console.print("{name}: {verdict.message}")
    }
  }
}

fn main() {
  table = upload_table()
  upload = Error("upload").caused_by_all([
    file_error("cat.png", Error("http", "503")),
    file_error("dog.exe", Error("http", "400")),
    file_error("owl.png", Error("commit").caused_by(Error("timeout"))),
    file_error("fox.png", Error("http", "503").with_requested_wait(250)),
    file_error("elk.png", Error("http", "503").with_requested_wait(60_000)),
  ])

  match items_to_resend(table, upload, attempts: 1, time_left_ms: 5_000) {
    :whole(plan) => Console.print("The whole upload: {plan.action}")
    :items(items) => report_items(table, upload, items)
  }
}
