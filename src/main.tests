// These tests run the real main on a simulated machine.
import server/scenarios { CommandResult, run_command, start_command }

const small = """
  route Bus
    vehicle bus
    first 9:00
    every 10 until 10:50
  route Ferry
    vehicle ferry
    first 9:30
    every 30 until 11:00
  """

fn with_tool(scene: fn()) {
  scenarios.run(main, autostart: false, files: [("small", small)], scene)
}

fn printed(text: Str) -> CommandResult { CommandResult { stdout: "{text}\n" } }

fn refused(exit_code: u8, message: Str) -> CommandResult {
  CommandResult { exit_code, stderr: "connections: {message}\n" }
}

test "departures lists each route, from a file or standard input" with scenarios {
  expected = """
    Bus
    ===
    9:00, 9:10, 9:20, 9:30, 9:40, 9:50, 10:00, 10:10, 10:20, 10:30, 10:40,
    10:50

    Ferry
    =====
    9:30, 10:00, 10:30, 11:00
    """

  with_tool(() => {
    expect run_command("departures small") == printed(expected)
    expect run_command("departures -", input: small) == printed(expected)
  })
}

test "a bad timetable exits with 1, and a missing one with 2" with scenarios {
  with_tool(() => {
    expect run_command("departures -", input: "\nroute")
      == refused(1, "-:2: the route needs a name")
    expect run_command("departures x") == refused(2, "\"x\": no such file or folder")
  })
}

test "a reader that goes away ends the tool with 141" with scenarios {
  with_tool(() => {
    process = start_command("departures small")
    process.close_output()
    expect process.wait_for_exit(1m) == 141
  })
}
