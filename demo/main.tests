import system { FakeLog, FakeStdout }

test "the demo loses a device and then a region" {
  var stdout = FakeStdout.new()
  code = with Console = edit stdout, Log = FakeLog.new() { main() }
  expect code == 0
  expect stdout.out.utf8_lossy().trim() == """
    photos/42.jpg goes to eu-1, us-3, us-1
    eu-1 is down
      working copies: wanted 3, found 2
      spread by region: wanted at least 2, found 1
      copy from us-3 to eu-2
      now on us-3, us-1, eu-2
    america is down
      a new key goes to eu-2, eu-3 (working copies: wanted 3, found 2; spread by region: wanted at least 2, found 1)
    """
}
