import system { FakeLog, FakeStdout }

test "the demo reports each failure" {
  var stdout = FakeStdout.new()
  code = with Console = edit stdout, Log = FakeLog.new() { main() }
  expect code == 0
  expect stdout.out.utf8_lossy() == """
    A slow write: unavailable, try again
      user: Saving cat.png took too long.
      log:  timeout on disk-7
    A slow write and a full disk: rejected, give up
      user: There's no room for dog.png.
      log:  os on disk-2
    A slow commit: unavailable, give up
      user: Storage is busy.
      log:  timeout on disk-7
    A timeout inside a plugin: bug, give up
      user: Something went wrong on our side.
      log:  plugin on an unknown host

    """
}
