import system { FakeLog, FakeStdout }

test "the demo's story" {
  var stdout = FakeStdout.new()
  code = with Console = edit stdout, Log = FakeLog.new() { main() }
  expect code == 0
  expect stdout.out.utf8_lossy() == """
    An editor saves through two temporary files:
      edited index.js
    A lock file comes and goes:
      nothing has changed
    A folder is renamed, and then tidied:
      deleted widgets/slider.js
      moved widgets -> ui
      created ui/menu.js
    A file is edited while the tool is off, and the machine restarts:
      edited ui/button.js
    An install records more than the 4 KB area holds:
      rescanned 1005 paths, because the records since the cursor have been overwritten

    """
}
