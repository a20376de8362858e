import system { FakeLog, FakeStdout }

test "the demo says what becomes of each file" {
  var stdout = FakeStdout.new()
  code = with Console = edit stdout, Log = FakeLog.new() { main() }
  expect code == 0
  expect stdout.out.utf8_lossy() == """
    cat.png: resend after 250 ms
    dog.exe: The file was rejected.
    owl.png: It may have been saved.
    fox.png: resend after 250 ms

    """
}

fn busy_upload() -> Error {
  unavailable = Error("http", "503")
  Error("upload").caused_by_all([unavailable.with_requested_wait(60_000), unavailable])
}

test "an item that's out of time is left out, and doesn't delay the others" {
  expect items_to_resend(upload_table(), busy_upload(), 1, 5_000)
    == Resend { positions: [1], wait_ms: 100 }
}

test "an item that only has to wait isn't treated as a rejected one" {
  rejected_upload = Error("upload").caused_by_all([Error("http", "400"), Error("http", "503")])
  expect items_to_resend(upload_table(), busy_upload(), 1, 5_000)
    != items_to_resend(upload_table(), rejected_upload, 1, 5_000)
}

test "nothing is picked once the attempts are used up, or from an opaque batch" {
  expect items_to_resend(upload_table(), busy_upload(), 3, 5_000) == Resend {}
  expect items_to_resend(upload_table(), busy_upload().as_opaque(), 1, 5_000) == Resend {}
}
