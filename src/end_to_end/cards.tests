// A whole day's pages from `cards` and `expand`.
import server/scenarios { run_command }
import /src/testing/samples { each_hour, one_by_one, timetable_text }
import ./tool { printed, small, with_tool }

test "cards prints the advice and the last connection" with scenarios {
  expected = """
    Bus to Ferry
    ============
    Wait at most 12 minutes (ride 14, walk 4, safety margin 3).

    * Take the 9:00 or every third bus after it, up to the 10:30.
        This repeats every 30 minutes: leave at :00 or :30 past the hour.

    Last connection: the 10:30 bus, for the 11:00 ferry. You wait 12
    minutes.
    """

  with_tool(() => {
    expect run_command("cards small --max-wait 12") == printed(expected)
    expect run_command("cards small") == run_command("cards small -w 10")
    expect run_command("cards small --max-wait={each("-1", "2880", "soon")}").exit_code == 2
  })
}

test "expand lists each departure on the card" with scenarios {
  expected = """
    Bus to Ferry
    ============
    Wait at most 12 minutes (ride 14, walk 4, safety margin 3).

      Bus  Get off  End of walk  Ferry  Wait
     9:00     9:14         9:18   9:30    12
     9:30     9:44         9:48  10:00    12
    10:00    10:14        10:18  10:30    12
    10:30    10:44        10:48  11:00    12

    Last connection: the 10:30 bus, for the 11:00 ferry. You wait 12
    minutes.
    """

  with_tool(() => {
    expect run_command("expand small -w 12") == printed(expected)
    expect run_command("expand small -w 11").stdout.contains("\nNo bus meets that waiting limit.\n")
  })
}

test "cards names the buses to avoid, if that's shorter" with scenarios {
  input = timetable_text(
    "first 9:00; every 10 until 15:00",
    "first 9:30; every 60 until 15:30",
    "ride 14; walk 4; margin 2",
  )
  expected = """
    Bus to Ferry
    ============
    Wait at most 45 minutes (ride 14, walk 4, safety margin 2).

    * Take any bus from the 9:00 to the 15:00, but not the 9:20 or every
      sixth bus after it.
        This repeats every 60 minutes: avoid :20 past the hour.

    Last connection: the 15:00 bus, for the 15:30 ferry. You wait 12
    minutes.
    """

  with_tool(() => {
    expect run_command("cards - -w 45", input: input) == printed(expected)
  })
}

test "cards gives no minutes to avoid if the only bus at one of them is good" with scenarios {
  input = timetable_text(
    "first 9:00; every 5 until 10:30",
    "first 9:30; every 20 until 9:50; then 9:55; then 10:10; every 20 until 10:50",
    "ride 14; walk 4; margin 2",
  )
  expected = """
    Bus to Ferry
    ============
    Wait at most 12 minutes (ride 14, walk 4, safety margin 2).

    * Take any bus from the 9:00 to the 10:30, but not the 9:15 or every
      fourth bus after it.
        This repeats every 20 minutes.
        Exception: you can also take the 9:35.

    Last connection: the 10:30 bus, for the 10:50 ferry. You wait 2 minutes.
    """

  with_tool(() => {
    expect run_command("cards - -w 12", input: input) == printed(expected)
  })
}

test "cards gives one rule for advice that's the same each hour" with scenarios {
  input = timetable_text(
    "first 6:00; every 10 until 22:00",
    one_by_one(each_hour(6, 22, [10, 35])),
    "ride 14; walk 4; margin 2",
  )
  expected = """
    Bus to Ferry
    ============
    Wait at most 10 minutes (ride 14, walk 4, safety margin 2).

    * Take the 6:10, the 6:50 or every sixth bus after each of them, up to
      the 21:50.
        This repeats every 60 minutes: leave at :10 or :50 past the hour.

    Last connection: the 22:00 bus, for the 22:35 ferry. You wait 17
    minutes, which is over the limit.
    """

  with_tool(() => {
    expect run_command("cards -", input: input) == printed(expected)
  })
}

test "cards gives an hourly rule, and not a shorter one with an exception each hour"
    with scenarios {
  input = timetable_text(
    "first 6:40; every 10 until 9:00",
    one_by_one(each_hour(7, 9, [5, 25])),
    "ride 14; walk 4; margin 2",
  )
  expected = """
    Bus to Ferry
    ============
    Wait at most 10 minutes (ride 14, walk 4, safety margin 2).

    * Take the 6:40, the 7:00 or every sixth bus after each of them, up to
      the 9:00.
        This repeats every 60 minutes: leave at :00 or :40 past the hour.

    Last connection: the 9:00 bus, for the 9:25 ferry. You wait 7 minutes.
    """

  with_tool(() => {
    expect run_command("cards -", input: input) == printed(expected)
  })
}

test "cards says why it recommends nothing, and calls a route with no vehicle a departure"
    with scenarios {
  input = """
    route Bus
      vehicle bus
      first 23:50
    route Ferry
      first 24:40
    connect Bus -> Ferry
      ride 14
      walk 4
      margin 2
    connect Ferry -> Bus
      ride 20
      walk 4
      margin 1
    """

  expected = """
    Bus to Ferry
    ============
    Wait at most 1 minute (ride 14, walk 4, safety margin 2).

    No bus meets that waiting limit, which is less than the safety margin.

    Last connection: the 23:50 bus, for the 0:40 (next day) departure. You
    wait 32 minutes, which is over the limit.

    Ferry to Bus
    ============
    Wait at most 1 minute (ride 20, walk 4, safety margin 1).

    No departure meets that waiting limit.

    Last connection: none. Every departure is too late for the last bus.
    """

  with_tool(() => {
    expect run_command("cards - --max-wait 1", input: input) == printed(expected)
  })
}
