import system { FakeLog, FakeStdout }

test "the demo never shows the deleted song" {
  var stdout = FakeStdout.new()
  code = with Console = edit stdout, Log = FakeLog.new() { main() }
  expect code == 0
  expect stdout.out.utf8_lossy() == """
    asked:                  ...      ...      ...      ...      ...
    edited:                 -        ...      ...      ...      ...
    late replies:           -        song0    song2    song3    song4
    network down:           (failed) song0    song2    song3    song4
    retried:                new      song0    song2    song3    song4
    scrolled to the end:    song996  song997  song998  song999  (end)
    the top, over budget:   -        song0    song2    song3    song4
    the middle, cancelled:  -        -        -        -        -

    """
}
