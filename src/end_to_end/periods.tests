// Rides that change with the time of day, in each command.
import server/scenarios { run_command }
import /src/testing/samples { timetable_text }
import ./tool { printed, refused, with_tool }

test "cards names a period, and advises by each bus's own ride" with scenarios {
  input = timetable_text(
    "first 7:00; every 10 until 12:00",
    "first 7:05; every 30 until 12:05",
    "ride 14; walk 4; margin 2; ride 22 from 7:00 until 9:00",
  )
  expected = """
    Bus to Ferry
    ============
    Wait at most 10 minutes (ride 14, walk 4, safety margin 2).
    From the 7:00 to the 8:50 bus, the ride takes 22 minutes.

    * Take the 7:00 or every third bus after it, up to the 8:30.
        This repeats every 30 minutes: leave at :00 or :30 past the hour.
    * Take the 9:10 or every third bus after it, up to the 11:40.
        This repeats every 30 minutes: leave at :10 or :40 past the hour.

    Last connection: the 11:40 bus, for the 12:05 ferry. You wait 7 minutes.
    """

  with_tool(() => {
    expect run_command("cards -", input: input) == printed(expected)
  })
}

test "expand names the periods in time order, and shows each bus's own ride" with scenarios {
  input = timetable_text(
    "first 6:30; every 30 until 9:30",
    "first 7:00; every 30 until 10:00",
    "ride 1 from 9:00 until 9:01; ride 25 from 8:00 until 8:45; ride 24 from 7:00 until 8:00; "
      + "ride 20; walk 4; margin 2",
  )
  expected = """
    Bus to Ferry
    ============
    Wait at most 40 minutes (ride 20, walk 4, safety margin 2).
    From the 7:00 to the 7:30 bus, the ride takes 24 minutes.
    From the 8:00 to the 8:30 bus, the ride takes 25 minutes.
    On the 9:00 bus, the ride takes 1 minute.

     Bus  Get off  End of walk  Ferry  Wait
    6:30     6:50         6:54   7:00     6
    7:00     7:24         7:28   7:30     2
    7:30     7:54         7:58   8:00     2
    8:00     8:25         8:29   9:00    31
    8:30     8:55         8:59   9:30    31
    9:00     9:01         9:05   9:30    25
    9:30     9:50         9:54  10:00     6

    Last connection: the 9:30 bus, for the 10:00 ferry. You wait 6 minutes.
    """

  with_tool(() => {
    expect run_command("expand - -w 40", input: input) == printed(expected)
  })
}

test "cards skips, and warns of, a bus that misses the last ferry" with scenarios {
  input = timetable_text(
    "first 18:00; every 5 until 19:00",
    "first 19:02",
    "ride 12; walk 3; margin 2; ride 30 from 18:00 until 18:35",
  )
  expected = """
    Bus to Ferry
    ============
    Wait at most 30 minutes (ride 12, walk 3, safety margin 2).
    From the 18:00 to the 18:30 bus, the ride takes 30 minutes.

    * Take any bus from the 18:00 to the 18:45.
        Exception: don't take the 18:30. It misses the last ferry.

    Last connection: the 18:45 bus, for the 19:02 ferry. You wait 2 minutes.
    The 18:30 leaves earlier but misses the last ferry.
    """

  with_tool(() => {
    expect run_command("cards - -w 30", input: input) == printed(expected)
  })
}

test "expand warns of each earlier bus that misses the last ferry" with scenarios {
  input = timetable_text(
    "first 23:00; every 10 until 24:30",
    "first 23:30; every 30 until 24:30",
    "ride 10; walk 3; margin 2; ride 60 from 23:20 until 24:00",
  )
  expected = """
    Bus to Ferry
    ============
    Wait at most 10 minutes (ride 10, walk 3, safety margin 2).
    From the 23:20 to the 23:50 bus, the ride takes 60 minutes.

                Bus          Get off      End of walk            Ferry  Wait
              23:10            23:20            23:23            23:30     7
              23:20  0:20 (next day)  0:23 (next day)  0:30 (next day)     7
    0:10 (next day)  0:20 (next day)  0:23 (next day)  0:30 (next day)     7

    Last connection: the 0:10 (next day) bus, for the 0:30 (next day) ferry.
    You wait 7 minutes. The 23:30, the 23:40 and the 23:50 leave earlier but
    miss the last ferry.
    """

  with_tool(() => {
    expect run_command("expand -", input: input) == printed(expected)
  })
}

test "cycles ends a stretch where the ride's minutes change, unless it's too late" with scenarios {
  input = timetable_text(
    "first 6:00; every 10 until 9:00",
    "first 6:05; every 30 until 9:05",
    "ride 14; walk 4; margin 2; ride 22 from 7:00 until 7:30; ride 22 from 7:30 until 8:00; "
      + "ride 60 from 8:10 until 8:20; ride 50 from 8:20 until 8:30",
  )

  expected = """
    Bus to Ferry
    ============
    6:00 to 6:50: Bus every 10 minutes, Ferry every 30, ride 14
      The cycle is 30 minutes (3 departures). Waits: 17, 7, 27.
    7:00 to 7:50: Bus every 10 minutes, Ferry every 30, ride 22
      The cycle is 30 minutes (3 departures). Waits: 9, 29, 19.
    8:00: Bus every 10 minutes, Ferry every 30, ride 14
      The cycle is 30 minutes (3 departures), but the service changes before
      it repeats. Waits: 17.
    8:10 to 8:20: too late for Ferry
    8:30 to 8:40: Bus every 10 minutes, Ferry every 30, ride 14
      The cycle is 30 minutes (3 departures), but the service changes before
      it repeats. Waits: 17, 7.
    8:50 to 9:00: too late for Ferry
    """

  with_tool(() => {
    expect run_command("cycles -", input: input) == printed(expected)
  })
}

test "every command refuses a bad period, and periods with no plain ride" with scenarios {
  command = each("cards", "expand", "cycles", "departures")
  (terms, message) = each(
    (
      "ride 14; walk 4; margin 2; ride 22 from 8:00 until 9:30; ride 19 from 7:00 until 8:01",
      "14: this period overlaps the one on line 13",
    ),
    (
      "ride 14; walk 4; margin 2; ride 9 from 0:00 until 1:00",
      "13: Bus has no departure in this period (past midnight, 0:30 is 24:30)",
    ),
    (
      "walk 4; margin 2; ride 22 from 0:00 until 47:59",
      "9: a `ride` line is missing below this one (a period doesn't replace it)",
    ),
  )

  input =
    timetable_text("first 6:00; every 30 until 24:30", "first 6:35; every 30 until 25:05", terms)
  with_tool(() => {
    expect run_command("{command} -", input: input) == refused(1, "-:{message}")
  })
}

// The connection's last line is line 12.
fn night_service() -> Text {
  timetable_text(
    "first 5:00; every 30 until 25:30",
    "first 5:20; every 30 until 25:50",
    "ride 10; walk 3; margin 2",
  )
}

test "every command refuses a period that has a night bus only by the watch" with scenarios {
  command = each("cards", "expand", "cycles", "departures")
  message = "-:13: Bus leaves at 0:00 (next day), which isn't in this period or any other "
    + "(write times past midnight as 24:00 or later, or begin this period at its first departure)"
  with_tool(() => {
    expect run_command("{command} -", input: "{night_service()}\nride 25 from 0:00 until 6:00")
      == refused(1, message)
  })
}

test "such a period is good once the night buses have their own, or it begins later"
    with scenarios {
  input = "{night_service()}\nride 25 from 0:00 until 6:00\nride 25 from 24:00 until 26:00"
  expected = """
    Bus to Ferry
    ============
    Wait at most 10 minutes (ride 10, walk 3, safety margin 2).
    From the 5:00 to the 5:30 bus, the ride takes 25 minutes.
    From the 0:00 (next day) to the 1:30 (next day) bus, the ride takes 25
    minutes.

    * Take any bus from the 6:00 to the 23:30.

    Last connection: the 1:00 (next day) bus, for the 1:50 (next day) ferry.
    You wait 22 minutes, which is over the limit.
    """

  with_tool(() => {
    expect run_command("cards -", input: input) == printed(expected)
    expect run_command(
      "cards -",
      input: "{night_service()}\nride 25 from 5:00 until 6:00",
    ).exit_code == 0
  })
}
