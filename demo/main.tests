import system { FakeLog, FakeStdout }

test "ten galleries play to the end, the eleventh is refused, and the upload gets through" {
  var stdout = FakeStdout.new()
  code = with Console = edit stdout, Log = FakeLog.new() { main() }
  text = stdout.out.utf8_lossy()
  expect code == 0 and text.contains("gallery 11 is refused: the disk could need")

  // That's 10 galleries, for 6 seconds, at 3,266,000 bytes a second.
  expect text.ends_with(
    "10 galleries played 195,960,000 bytes.\ncomets.film was uploaded meanwhile.\n"
  )
}

test "a gallery loops without a gap while a visitor pauses, skips and goes back" {
  var stdout = FakeStdout.new()
  _ = with Console = edit stdout, Log = FakeLog.new() { main() }
  rounds = """
    plays at 5s       paused at 1s      the visitor pauses
    plays at 5.5s     paused at 1s
    plays at 0s       plays at 1s       the visitor resumes
    plays at 500ms    plays at 1.5s
    plays at 1s       buffers at 4.5s   the visitor skips ahead
    plays at 1.5s     plays at 4.5s
    plays at 2s       plays at 5s
    plays at 2.5s     buffers at 4s     the visitor goes back
    plays at 3s       plays at 4s
    """
  expect stdout.out.utf8_lossy().contains(rounds)
}
