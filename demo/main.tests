import system { FakeLog, FakeStdout }

test "the demo prints its three accruals" {
  var stdout = FakeStdout.new()
  code = with Console = edit stdout, Log = FakeLog.new() { main() }
  expect code == 0
  expect stdout.out.utf8_lossy() == """
    Fee on 25,000 shares at $187.25
      2027-01-01     48.76
      2027-01-02     48.76
      2027-01-03     48.76
      total         146.28  carrying 29/32 of a cent
    Fee after they're marked to $190.10
      2027-01-04     49.51
      2027-01-05     49.50
      2027-01-06     49.51
      total         148.52  carrying 15/32 of a cent
    Rebate on $5,000,000 of cash, for business days only
      2027-01-01      0.00  closed
      2027-01-02      0.00  closed
      2027-01-03      0.00  closed
      2027-01-04    564.72
      2027-01-05    564.73
      2027-01-06    564.72
      total        1694.17  carrying 59/73 of a cent

    """
}
