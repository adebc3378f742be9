import system { FakeLog, FakeStdout }

test "thirty workers copy fewer pages together than one did before the heap was arranged" {
  var stdout = FakeStdout.new()
  _ = with Console = edit stdout, Log = FakeLog.new() { main() }
  expect stdout.out.utf8_lossy() == """
    The rehearsal, on the heap as it was loaded:
    1 worker, pages of 4,096 bytes
    Pages shared: 3,342 of 5,342
    Pages copied: 2,000
    Copies  Kind      Fields  In rehearsal
     2,000  position  ref 1   written

    The team, on the arranged heap:
    30 workers, pages of 4,096 bytes
    Pages shared: 5,323 of 5,340
    Pages copied: 481
    Copies  Kind      Fields    In rehearsal
       480  position  ref 1     written
         1  security  number 0  quiet

    Worker 0 values the positions at 10,476,342.
    Worker 24, which alone sees its corrected price, gets 10,477,342.

    """
}
