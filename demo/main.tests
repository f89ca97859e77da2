import system { FakeLog, FakeStdout }

test "the demo shows each handoff" {
  var stdout = FakeStdout.new()
  code = with Console = edit stdout, Log = FakeLog.new() { main() }
  expect code == 0
  expect stdout.out.utf8_lossy() == """
    The wheel turns, just above the sheet.
      header: 0 -> 150
    The list has slid under the pointer, but the burst stays where it began.
      page: 0 -> 40
    After a pause, a new burst begins on the list.
      list: 0 -> 50
      sheet: 0 -> 400
    A finger pulls the list down, farther than anything can go.
      list: 50 -> 0
      sheet: 400 -> 0
      header: 150 -> 0
      page: 40 -> 0
      left over: -90
    A row deep in the list is revealed.
      list: 0 -> 800
      sheet: 0 -> 400
      header: 0 -> 150
    It's revealed again.
      nothing moves

    """
}
