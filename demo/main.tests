import sim
import system { FakeLog, FakeStdout }

test "the die change gets in when the line first goes quiet" {
  sim.set_max_delay(0ms)
  var stdout = FakeStdout.new()
  code = with Console = edit stdout, Log = FakeLog.new() { main() }
  expect code == 0
  expect stdout.out.utf8_lossy() == """
    stamp is held: `load; stamp` (path 1, line 1, column 9) is waiting for `load` to finish
    change_die is held: `1:([load, stamp], change_die)` (path 2, line 2, column 6) is at its limit of 1
    load is held: `2:(load; stamp)` (path 1, line 1, column 6) is at its limit of 2
    stamp is held: `1:([load, stamp], change_die)` (path 2, line 2, column 6) is at its limit of 1

    load started
    load finished
    stamp started
    load started
    load finished
    stamp finished
    change_die started
    change_die finished
    load started
    stamp started
    load finished
    stamp finished
    stamp started
    stamp finished

    """
}
