// Asks many times about an item whose wrappers are huge in every way, with each kind of pattern and
// message. If an answer copied or went through anything that it doesn't show, it would be too slow.

import errortable { Error, Rule, Step, Table }
import ../tests/fixtures { bug, busy }

// In turn, a huge wrapper is taken by a step, is passed over, is the cause and is never mentioned.
// The last pattern leaves the item to the fallback.
const patterns: List<List<Step>> = [
  [:kind("upload"), :kind("upload"), :code("503")],
  [:kind("upload"), :code("503")],
  [:kind("upload")],
  [:code("503")],
  [],
  [:code("400")],
]

// None of these shows the huge field, since each that names it also lacks a public one.
const short_messages: List<Text?> = [
  none,
  `{file0} and {file99999}`,
  `{files} {missing}`,
  `{missing} {files}`,
  `{files} {hosts}`,
]

const path_to_item = [0, 0, 0]

fn huge_text() -> Text { "photo.png ".repeat(1_000_000) }

fn with_huge_fields(take error: Error) -> Error {
  for n in 0..100_000 {
    error = error.with_public("file{n}", "photo.png").with_private("host{n}", "disk-7")
  }

  error
    .with_public("files", huge_text())
    .with_public(huge_text(), "failed")
    .with_private("hosts", huge_text())
}

fn wrapped_item() -> Error {
  var error = with_huge_fields(Error("http", "503"))
  for wrapper in [Error(huge_text(), huge_text()), Error("upload"), Error("upload")] {
    error = with_huge_fields(wrapper).caused_by(error)
  }

  error
}

fn table_of(pattern: [Step], message: Text?) -> Table {
  Table([Rule { pattern, category: busy, can_retry: true, message }], otherwise: bug)
}

// These answers take about 20 ms in all. One copy of a huge text for each would come to 200 GB.
fn check_is_quick(name: Str, is_answered: fn() -> Bool) {
  start = Clock.monotonic()
  for _ in 0..20_000 {
    if not is_answered() { panic("{name} is missing") }
    if Clock.monotonic() - start > 3s { panic("{name} is slow") }
  }
}

fn main() {
  error = wrapped_item()
  for pattern in patterns {
    for message in short_messages {
      table = table_of(pattern, message)
      name = "the verdict by {pattern} with {message else "no message"}"
      check_is_quick(name, () => table.classify_part(error, path_to_item) is not none)
    }

    // A plan has no message, so it's quick even if the verdict's would be huge.
    table = table_of(pattern, `{files}`)
    name = "the plan by {pattern}"
    check_is_quick(name, () => table.plan_part(error, path_to_item, 1) is not none)
  }
}
