// Asks about each item of a large batch, and about the end of a very long chain. The first would
// take quadratic time if an answer looked at the other items, or at the fields that name them.

import errortable { Error, Table }
import ../tests/fixtures { batch_rules, batch_table, bug, rejected, unsure }

const item_count = 100_000

fn is_rejected(position: Int) -> Bool { position % 1_000 == 0 }
fn file_names() -> List<Text> { List.filled_by(item_count, n => "photo-{n}.png") }

fn photos() -> Error {
  items = List.filled_by(item_count, n => Error("http", if is_rejected(n) { "400" } else { "503" }))
  Error("upload").with_public("bucket", "photos").caused_by_all(items)
}

fn photos_with_a_list() -> Error { photos().with_public("files", file_names().join(", ")) }

fn photos_with_a_field_each() -> Error {
  var upload = photos()
  for n, name in file_names() { upload = upload.with_public("file{n}", name) }
  upload
}

fn check_time_since(start: MonotonicTime, name: Str) {
  if Clock.monotonic() - start > 5s {
    panic("asking about every item should take a few seconds at most, with {name}")
  }
}

fn check_plan(table: Table, upload: Error, position: Int) {
  plan = table.plan_part(upload, [position], 1) else panic("item {position} got no plan")
  if plan.action != (if is_rejected(position) { :forbidden } else { :retry(100) })
      or plan.cause.path != [position] {
    panic("item {position} got the wrong plan")
  }
}

fn check_every_item(table: Table, name: Str, upload: Error) {
  start = Clock.monotonic()
  for position in 0..item_count {
    check_plan(table, upload, position)
    verdict = table.classify_part(upload, [position]) else panic("item {position} got no verdict")
    message: Str = if is_rejected(position) { rejected.message } else { "photos is busy." }
    if verdict.can_retry == is_rejected(position) or verdict.message != message {
      panic("item {position} got the wrong verdict")
    }

    check_time_since(start, name)
  }

  Console.print("100,000 plans and verdicts, with {name}: {Clock.monotonic() - start}")
}

fn check_message_that_shows_the_list() {
  var listing = copy batch_rules
  listing[2].message = `Couldn't save {files}.`
  table = Table(listing, otherwise: bug)
  upload = photos_with_a_list()

  start = Clock.monotonic()
  for position in 0..item_count {
    check_plan(table, upload, position)
    check_time_since(start, "a message that shows the list")
  }

  Console.print("100,000 plans, with a message that shows the list: {Clock.monotonic() - start}")
  if table.classify_part(upload, [1])?.message != "Couldn't save {file_names().join(", ")}." {
    panic("the message should have the whole list")
  }
}

fn check_end_of_long_chain(table: Table) {
  var chain = Error("timeout")
  for _ in 0..1_000_000 { chain = Error("proxy").caused_by(chain) }
  payment = Error("payment").caused_by(chain)
  path = List.filled(1_000_001, 0)

  start = Clock.monotonic()
  verdict = table.classify_part(payment, path) else panic("the timeout got no verdict")
  if verdict.category != unsure or verdict.can_retry or verdict.rule_index != 0 {
    panic("the timeout got the wrong verdict")
  }

  plan = table.plan_part(payment, path, 1) else panic("the timeout got no plan")
  if plan.action != :forbidden { panic("the timeout got the wrong plan") }
  if verdict.cause.path != path or plan.cause.path != path { panic("the cause is misplaced") }
  Console.print("a plan and a verdict for the end of a long chain: {Clock.monotonic() - start}")
}

fn main() {
  table = batch_table()
  check_every_item(table, "no file names", photos())
  check_every_item(table, "a list of files", photos_with_a_list())
  check_every_item(table, "a field for each file", photos_with_a_field_each())
  check_message_that_shows_the_list()
  check_end_of_long_chain(table)
}
