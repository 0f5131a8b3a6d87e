import system { FakeLog, FakeStdout }

test "the line keeps welding while the jammed arm holds up the update" {
  var stdout = FakeStdout.new()
  code = with Console = edit stdout, Log = FakeLog.new() { main() }
  expect code == 0
  expect stdout.out.utf8_lossy() == """
    The line starts, and arm 2 jams.
      8 cold welds and 0 hot, with 2 pages in use
    The weld routine is patched to run hot.
      arm 1 switched
      arm 3 switched
      10 cold welds and 6 hot, with 3 pages in use
      waiting: arm 2 is inside weld, at address 4356
    The patch is confirmed.
      the old page stays: still waiting for 1 task
    Arm 1, in the new code, clears the jam. Arm 2 ends its weld in the old code.
      arm 2 switched
      11 cold welds and 19 hot, with 3 pages in use
    The update is finished, which frees 1 page.
      11 cold welds and 32 hot, with 2 pages in use

    """
}
