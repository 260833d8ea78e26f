import system { FakeLog, FakeStdout }

test "the demo's echoes cause no writes, and the box is only updated once Ann has left it" {
  var stdout = FakeStdout.new()
  code = with Console = edit stdout, Log = FakeLog.new() { main() }
  expect code == 0
  expect stdout.out.utf8_lossy().lines() == [
    "The program starts",
    "    write slider(20)",
    `    write box("68.0")`,
    "    write thermostat(20)",
    "The slider is dragged to 23: a change",
    `    write box("73.4")`,
    "    write thermostat(23)",
    "The thermostat says 20: an echo",
    "The thermostat says 23: an echo",
    `Ann types "": not a number`,
    `Ann types "7": out of range`,
    `Ann types "70": a change`,
    "    write slider(21)",
    "    write thermostat(21.1)",
    "The thermostat says 21: an echo",
    "Its dial is turned to 18.5: a change",
    "    write slider(19)",
    "Ann leaves the box",
    `    write box("65.3")`,
  ]
}
