// `cards` and `expand` with --hours.
import server/scenarios { run_command }
import /src/testing/samples { timetable_text }
import ./tool { harbour, printed, small, with_tool }

const coast = """
  route Coast Train
    vehicle train
    first 6:12
    every 40 until 24:15
  connect Bus 12 -> Coast Train
    ride 8
    walk 2
    margin 2
  """

test "--hours keeps the rules that fall in them, and the day's last connection" with scenarios {
  expected = """
    Bus 12 to Harbour Ferry
    =======================
    This card is for leaving at or after 16:00 and before 23:00.
    Wait at most 10 minutes (ride 14, walk 4, safety margin 2).

    * Take the 16:15 or every second bus after it, up to the 18:45.
        This repeats every 30 minutes: leave at :15 or :45 past the hour.

    Last connection: the 22:30 bus, for the 23:15 ferry. You wait 27
    minutes, which is over the limit.
    """

  with_tool(() => {
    expect run_command("cards - --hours 16:00-23:00", input: harbour) == printed(expected)
  })
}

test "--hours starts a rule on its first good bus in them" with scenarios {
  expected = """
    Bus 12 to Harbour Ferry
    =======================
    This card is for leaving at or after 10:10 and before 0:00 (next day).
    Wait at most 10 minutes (ride 14, walk 4, safety margin 2).

    * Take the 10:10 or every third bus after it, up to the 15:40.
        This repeats every 30 minutes: leave at :10 or :40 past the hour.
        Exception: don't take the 12:10. You'd wait 37 minutes for the 13:05
        ferry.
    * Take the 16:15 or every second bus after it, up to the 18:45.
        This repeats every 30 minutes: leave at :15 or :45 past the hour.

    Last connection: the 22:30 bus, for the 23:15 ferry. You wait 27
    minutes, which is over the limit.
    """

  with_tool(() => {
    expect run_command("cards - --hours 10:10-24:00", input: harbour) == printed(expected)
  })
}

test "expand --hours lists just their rows, and just their periods" with scenarios {
  input = "{harbour}\nride 22 from 7:00 until 9:30\nride 22 from 16:00 until 18:30"
  expected = """
    Bus 12 to Harbour Ferry
    =======================
    This card is for leaving at or after 17:01 and before 23:00.
    Wait at most 10 minutes (ride 14, walk 4, safety margin 2).
    From the 16:00 to the 18:15 bus, the ride takes 22 minutes.

    Bus 12  Get off  End of walk  Harbour Ferry  Wait
     17:30    17:52        17:56          18:05     9
     18:00    18:22        18:26          18:35     9
     18:45    18:59        19:03          19:05     2

    Last connection: the 22:30 bus, for the 23:15 ferry. You wait 27
    minutes, which is over the limit.
    """

  with_tool(() => {
    expect run_command("expand - --hours 17:01-23:00", input: input) == printed(expected)
  })
}

test "--hours applies to each card, even if nothing in them meets the limit" with scenarios {
  expected = """
    Bus 12 to Harbour Ferry
    =======================
    This card is for leaving at or after 19:00 and before 23:45.
    Wait at most 10 minutes (ride 14, walk 4, safety margin 2).

    No bus meets that waiting limit.

    Last connection: the 22:30 bus, for the 23:15 ferry. You wait 27
    minutes, which is over the limit.

    Bus 12 to Coast Train
    =====================
    This card is for leaving at or after 19:00 and before 23:45.
    Wait at most 10 minutes (ride 8, walk 2, safety margin 2).

    * Take the 20:00 or the 22:00.

    Last connection: the 23:30 bus, for the 0:12 (next day) train. You wait
    32 minutes, which is over the limit.
    """

  with_tool(() => {
    expect run_command("cards - --hours 19:00-23:45", input: "{harbour}\n{coast}")
      == printed(expected)
  })
}

test "--hours works together with --to and --max-wait" with scenarios {
  expected = """
    Bus 12 to Harbour Ferry
    =======================
    This card is for leaving at or after 21:00 and before 23:00.
    Wait at most 30 minutes (ride 14, walk 4, safety margin 2).

    * Take the 21:30 or the 22:30.

    Last connection: the 22:30 bus, for the 23:15 ferry. You wait 27
    minutes.
    """

  with_tool(() => {
    expect run_command(
      "cards - --to 'harbour ferry' --max-wait 30 --hours 21:00-23:00",
      input: "{harbour}\n{coast}",
    ) == printed(expected)
  })
}

test "hours in which nothing leaves aren't an error" with scenarios {
  with_tool(() => {
    result = run_command("{each("cards", "expand")} small -w 12 --from bus --hours 3:00-4:00")
    expect result.exit_code == 0 and result.stdout.contains("\nNo bus leaves in those hours.\n")
  })
}

test "such hours get a hint if a night bus is in them by the watch" with scenarios {
  input = timetable_text(
    "first 22:00; every 30 until 25:30",
    "first 22:20; every 30 until 25:50",
    "ride 10; walk 3; margin 2",
  )
  hinted = """
    Bus to Ferry
    ============
    This card is for leaving at or after 0:00 and before 2:00.
    Wait at most 10 minutes (ride 10, walk 3, safety margin 2).

    No bus leaves in those hours. Write times past midnight as 24:00 or
    later.

    Last connection: the 1:30 (next day) bus, for the 1:50 (next day) ferry.
    You wait 7 minutes.
    """

  plain = """
    Bus to Ferry
    ============
    This card is for leaving at or after 1:31 and before 22:00.
    Wait at most 10 minutes (ride 10, walk 3, safety margin 2).

    No bus leaves in those hours.

    Last connection: the 1:30 (next day) bus, for the 1:50 (next day) ferry.
    You wait 7 minutes.
    """

  command = each("cards", "expand")
  with_tool(() => {
    expect run_command("{command} - --hours 0:00-2:00", input: input) == printed(hinted)
    expect run_command("{command} - --hours 1:31-22:00", input: input) == printed(plain)
  })
}

test "such hours name the route's own vehicle, and blame no limit" with scenarios {
  with_tool(() => {
    expect run_command("cards - -w 0 --hours 3:00-4:00", input: small.replace("bus", "tram")).stdout
      .contains("\n\nNo tram leaves in those hours.\n\n")
  })
}
