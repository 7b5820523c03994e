import system { FakeLog, FakeStdout }

test "the demo makes one trip for each batch" {
  var stdout = FakeStdout.new()
  code = with Console = edit stdout, Log = FakeLog.new() { main() }
  expect code == 0
  expect stdout.out.utf8_lossy().lines() == [
    "Table 8 cancels its siu mai.",
    "Table 3 can't have 10 siu mai at once: the order has more portions than a batch can hold.",
    "9 orders need 4 trips to the steamer:",
    "  6 x har gow, to table 1, 2, 3, 4, 5, 6",
    "  2 x siu mai, to table 7",
    "  1 x har gow (no pork), to table 9",
    "  1 x har gow, to table 7",
  ]
}
