import system { FakeDisk, FakeLog, FakeStdout }

with Fs, Disk, FileInfo, FileControl = FakeDisk.new()

test "the demo finds limonene" {
  var stdout = FakeStdout.new()
  code = with Console = edit stdout, Log = FakeLog.new() { main() }
  expect code == 0
  expect stdout.out.utf8_lossy() == """
    added p-cymene at 1024.00, count 1
    added limonene at 1029.00, count 1
    added limonene at 1031.00, count 2
    rejected limonene at 1050.00: the spread would be 21.00, and the phase's tolerance is 10.00
    added eucalyptol at 1033.00, count 1
    added linalool at 1099.00, count 1
    refused valencene: the peak at 21.4 is outside the ladder of C9 to C12
    candidates for 1030.33:
      limonene at 1030.00, spread 2.00
      eucalyptol at 1033.00, spread 0.00

    """
}
