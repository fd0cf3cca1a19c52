// The listings from `departures` and `cycles`.
import server/scenarios { run_command }
import /src/testing/samples { timetable_text }
import ./tool { printed, small, with_tool }

test "departures lists each route, from a file or standard input" with scenarios {
  expected = """
    Bus
    ===
    9:00, 9:10, 9:20, 9:30, 9:40, 9:50, 10:00, 10:10, 10:20, 10:30, 10:40,
    10:50

    Ferry
    =====
    9:30, 10:00, 10:30, 11:00
    """

  with_tool(() => {
    expect run_command("departures small") == printed(expected)
    expect run_command("departures -", input: small) == printed(expected)
  })
}

test "departures shows a change of interval between two departures, and a time past midnight"
    with scenarios {
  input = """
    # Sunday
    route Bus #12
      first 7:00
      every 60 until 7:30
      every 10 until 8:30
      then 24:10

    route Ferry
      first 9:00
    """

  expected = """
    Bus #12
    =======
    7:00, 8:00, 8:10, 8:20, 8:30, 0:10 (next day)

    Ferry
    =====
    9:00
    """

  with_tool(() => {
    expect run_command("departures -", input: input) == printed(expected)
  })
}

test "cycles gives each stretch's cycle and waits" with scenarios {
  expected = """
    Bus to Ferry
    ============
    9:00 to 10:30: Bus every 10 minutes, Ferry every 30
      The cycle is 30 minutes (3 departures). Waits: 12, 32, 22.
    10:40 to 10:50: too late for Ferry
    """

  short = """
    Bus to Ferry
    ============
    8:50: outside the regular service
      Waits: 37.
    9:00 to 10:30: Bus every 10 minutes, Ferry every 25
      The cycle is 50 minutes (5 departures). Waits: 27, 17, 7, 22, 12.
    """

  with_tool(() => {
    expect run_command("cycles small") == printed(expected)
    other = small.replace("9:00", "8:50").replace("10:50", "10:30").replace("9:30", "9:45")
    expect run_command("cycles -", input: other.replace("every 30", "every 25")) == printed(short)
    expect run_command("cycles -", input: small.replace("every 30", "every 45")).stdout
      .contains("90 minutes (9 departures). Waits: 12, 47, 37,")
    expect run_command("cycles -", input: small.replace("every 30", "every 29")).stdout
      .contains("290 minutes (29 departures), but the service changes")
  })
}

test "cycles gives the buses before, during and after the ferry's service" with scenarios {
  input = timetable_text(
    "first 8:30; every 10 until 11:00",
    "first 9:45; every 25 until 11:00",
    "ride 14; walk 4; margin 3",
  )
  expected = """
    Bus to Ferry
    ============
    8:30 to 8:50: outside the regular service
      Waits: 57, 47, 37.
    9:00 to 10:30: Bus every 10 minutes, Ferry every 25
      The cycle is 50 minutes (5 departures). Waits: 27, 17, 7, 22, 12.
    10:40 to 11:00: too late for Ferry
    """

  with_tool(() => {
    expect run_command("cycles -", input: input) == printed(expected)
  })
}
