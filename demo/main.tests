import system { FakeLog, FakeStdout }

test "the pump starts once, and both of the tank's alarms arrive" {
  var stdout = FakeStdout.new()
  code = with Console = edit stdout, Log = FakeLog.new() { main() }
  expect code == 0
  expect stdout.out.utf8_lossy() == """
    0.0s  tank is online
    0.0s  tank reads: level 82%
    0.0s  pump is online
    0.0s  pump reads: starts 0
    1.5s  (tank fresh, pump fresh)
    1.5s  * The tank raises an alarm.
    2.0s  tank event: level high
    2.5s  (tank fresh, pump fresh)
    2.5s  * We start the pump, and its first reply is lost.
    2.6s  pump command done: running
    3.5s  (tank fresh, pump fresh)
    3.5s  * The tank's cable is pulled out, and it raises another alarm.
    4.3s  tank is offline
    5.0s  pump reads: starts 1
    6.5s  (tank offline, pump fresh)
    6.5s  * The cable is put back.
    7.0s  tank is online
    7.0s  tank event: lid open
    7.0s  tank reads: level 82%
    7.5s  (tank fresh, pump fresh)
    7.5s  * The pump's controller restarts.
    8.0s  pump has restarted
    8.0s  pump reads: starts 1
    9.0s  (tank fresh, pump fresh)

    """
}
