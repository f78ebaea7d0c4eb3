import system { FakeLog, FakeStdout }

test "the frame arrives by one piece, by a list, by a staging copy and round a ring" {
  var stdout = FakeStdout.new()
  code = with Console = edit stdout, Log = FakeLog.new() { main() }
  printed = stdout.out.utf8_lossy()
  expect code == 0 and printed.count("the frame arrived intact") == 3
  expect printed.contains("display [0x80000000..0x800e1000]")
  expect printed.contains(
    "[0x80050000..0x800c0000, 0x80150000..0x801c0000, 0x80250000..0x80251000]"
  )
  expect printed.contains("from warp to display would copy 921600 bytes per frame")
  expect printed.contains("6 of 6 frames arrived intact, with 0 bytes copied")
  expect printed.contains("the ring would occupy 5529600 bytes")
  expect printed.contains("6 of 6 frames arrived intact, with 5529600 bytes copied")
}
