import system { FakeLog, FakeStdout }

test "ten galleries play to the end, the eleventh is refused, and the upload gets through" {
  var stdout = FakeStdout.new()
  code = with Console = edit stdout, Log = FakeLog.new() { main() }
  text = stdout.out.utf8_lossy()
  expect code == 0 and text.contains("gallery 11 is refused: the disk could need")

  // That's 10 galleries, for 6 seconds, at 3,266,000 bytes a second.
  expect text.ends_with(
    "10 galleries played 195,960,000 bytes.\ncomets.film was uploaded meanwhile.\n"
  )
}
