import system { FakeLog, FakeStdout }

test "the demo finds the best Welsh plays, and keeps the Vietnamese tones apart" {
  var stdout = FakeStdout.new()
  code = with Console = edit stdout, Log = FakeLog.new() { main() }
  expect code == 0

  printed = stdout.out.utf8_lossy()
  expect printed.contains(
    each(
      "LLONG for 32: LL O NG, across from row 3, column 3\n",
      "CATHOD for 16: C A TH D, down from row 0, column 4\n",
      "BÁNH for 10: Á NH, down from row 4, column 2\n",
      "refused: 'BÁ' isn't in the word list\n",
    )
  )

  // The move that's taken back is on only the first of the two boards.
  expect printed.count("C   O   CH") == 1 and printed.count("LL  O   NG") == 2
}
