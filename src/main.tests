// These tests run the real main on a simulated machine.
import server/scenarios { CommandResult, run_command, start_command }
import ./testing/samples { each_hour, one_by_one, timetable_text }

const small = """
  route Bus
    vehicle bus
    first 9:00
    every 10 until 10:50
  route Ferry
    vehicle ferry
    first 9:30
    every 30 until 11:00
  connect Bus -> Ferry
    ride 14
    walk 4
    margin 3
  """

fn with_tool(scene: fn()) {
  scenarios.run(main, autostart: false, files: [("small", small)], scene)
}

fn printed(text: Str) -> CommandResult { CommandResult { stdout: "{text}\n" } }

fn refused(exit_code: u8, message: Str) -> CommandResult {
  CommandResult { exit_code, stderr: "connections: {message}\n" }
}

test "departures lists each route, from a file or standard input" with scenarios {
  expected = """
    Bus
    ===
    9:00, 9:10, 9:20, 9:30, 9:40, 9:50, 10:00, 10:10, 10:20, 10:30, 10:40,
    10:50

    Ferry
    =====
    9:30, 10:00, 10:30, 11:00
    """

  with_tool(() => {
    expect run_command("departures small") == printed(expected)
    expect run_command("departures -", input: small) == printed(expected)
  })
}

test "cycles gives each stretch's cycle and waits" with scenarios {
  expected = """
    Bus to Ferry
    ============
    9:00 to 10:30: Bus every 10 minutes, Ferry every 30
      The cycle is 30 minutes (3 departures). Waits: 12, 32, 22.
    10:40 to 10:50: too late for Ferry
    """

  short = """
    Bus to Ferry
    ============
    8:50: outside the regular service
      Waits: 37.
    9:00 to 10:30: Bus every 10 minutes, Ferry every 25
      The cycle is 50 minutes (5 departures). Waits: 27, 17, 7, 22, 12.
    """

  with_tool(() => {
    expect run_command("cycles small") == printed(expected)
    other = small.replace("9:00", "8:50").replace("10:50", "10:30").replace("9:30", "9:45")
    expect run_command("cycles -", input: other.replace("every 30", "every 25")) == printed(short)
    expect run_command("cycles -", input: small.replace("every 30", "every 45")).stdout
      .contains("90 minutes (9 departures). Waits: 12, 47, 37,")
    expect run_command("cycles -", input: small.replace("every 30", "every 29")).stdout
      .contains("290 minutes (29 departures), but the service changes")
  })
}

test "cards prints the advice and the last connection" with scenarios {
  expected = """
    Bus to Ferry
    ============
    Wait at most 12 minutes (ride 14, walk 4, safety margin 3).

    * Take the 9:00 or every third bus after it, up to the 10:30.
        This repeats every 30 minutes: leave at :00 or :30 past the hour.

    Last connection: the 10:30 bus, for the 11:00 ferry. You wait 12
    minutes.
    """

  with_tool(() => {
    expect run_command("cards small --max-wait 12") == printed(expected)
    expect run_command("cards small") == run_command("cards small -w 10")
    expect run_command("cards small --max-wait={each("-1", "2880", "soon")}").exit_code == 2
  })
}

test "expand lists each departure on the card" with scenarios {
  expected = """
    Bus to Ferry
    ============
    Wait at most 12 minutes (ride 14, walk 4, safety margin 3).

      Bus  Get off  End of walk  Ferry  Wait
     9:00     9:14         9:18   9:30    12
     9:30     9:44         9:48  10:00    12
    10:00    10:14        10:18  10:30    12
    10:30    10:44        10:48  11:00    12

    Last connection: the 10:30 bus, for the 11:00 ferry. You wait 12
    minutes.
    """

  with_tool(() => {
    expect run_command("expand small -w 12") == printed(expected)
    expect run_command("expand small -w 11").stdout.contains("\nNo bus meets that waiting limit.\n")
  })
}

test "--from and --to choose connections, whatever their case" with scenarios {
  command = each("cards", "expand", "cycles")
  both = small + "\nconnect Ferry -> Bus\nride 20\nwalk 4\nmargin 3"
  with_tool(() => {
    there = run_command("{command} - --from bus", input: both)
    back = run_command("{command} - --to BUS", input: both)
    expect there == run_command("{command} small")
    expect back.stdout.starts_with("Ferry to Bus\n")
    expect run_command("{command} -", input: both).stdout == "{there.stdout}\n{back.stdout}"
    expect run_command("{command} - --from Bus --to Bus", input: both)
      == refused(2, "no such connection. - has: Bus to Ferry; Ferry to Bus")
    expect run_command("{command} -", input: "") == refused(1, "- has no `connect` line")
  })
}

test "--from and --to find a route by its name as the file spaces it" with scenarios {
  name = "Night{each("  ", "\t", "\u{a0}", "\u{202f}", "\u{3000}")}Line"
  (option, route) = each(("--from", "Bus"), ("--to", "Ferry"))
  input = small.replace(route, name)
  with_tool(() => {
    chosen = run_command("cards - {option} '{name}'", input: input)
    expect chosen == run_command("cards -", input: input) and chosen.exit_code == 0
  })
}

test "a bad timetable exits with 1, and a missing one with 2" with scenarios {
  with_tool(() => {
    expect run_command("departures -", input: "\nroute")
      == refused(1, "-:2: the route needs a name")
    expect run_command("departures x") == refused(2, "\"x\": no such file or folder")
  })
}

test "no command prints anything if any part of the timetable is wrong" with scenarios {
  command = each("cards -", "expand -", "cycles -", "departures -", "cards - --from Bus --to Ferry")
  with_tool(() => {
    expect run_command(command, input: small + "\nconnect Ferry -> Bus\nride 20\nmargin 3")
      == refused(1, "-:13: a `walk` line is missing below this one")
  })
}

test "every command refuses a bad period, and periods with no plain ride" with scenarios {
  command = each("cards", "expand", "cycles", "departures")
  (terms, message) = each(
    (
      "ride 14; walk 4; margin 2; ride 22 from 8:00 until 9:30; ride 19 from 7:00 until 8:01",
      "14: this period overlaps the one on line 13",
    ),
    (
      "ride 14; walk 4; margin 2; ride 9 from 0:00 until 1:00",
      "13: Bus has no departure in this period (past midnight, 0:30 is 24:30)",
    ),
    (
      "walk 4; margin 2; ride 22 from 0:00 until 47:59",
      "9: a `ride` line is missing below this one (a period doesn't replace it)",
    ),
  )

  input =
    timetable_text("first 6:00; every 30 until 24:30", "first 6:35; every 30 until 25:05", terms)
  with_tool(() => {
    expect run_command("{command} -", input: input) == refused(1, "-:{message}")
  })
}

// The connection's last line is line 12.
fn night_service() -> Text {
  timetable_text(
    "first 5:00; every 30 until 25:30",
    "first 5:20; every 30 until 25:50",
    "ride 10; walk 3; margin 2",
  )
}

test "every command refuses a period that has a night bus only by the watch" with scenarios {
  command = each("cards", "expand", "cycles", "departures")
  message = "-:13: Bus leaves at 0:00 (next day), which isn't in this period or any other "
    + "(write times past midnight as 24:00 or later, or begin this period at its first departure)"
  with_tool(() => {
    expect run_command("{command} -", input: "{night_service()}\nride 25 from 0:00 until 6:00")
      == refused(1, message)
  })
}

test "such a period is good once the night buses have their own, or it begins later"
    with scenarios {
  input = "{night_service()}\nride 25 from 0:00 until 6:00\nride 25 from 24:00 until 26:00"
  expected = """
    Bus to Ferry
    ============
    Wait at most 10 minutes (ride 10, walk 3, safety margin 2).
    From the 5:00 to the 5:30 bus, the ride takes 25 minutes.
    From the 0:00 (next day) to the 1:30 (next day) bus, the ride takes 25
    minutes.

    * Take any bus from the 6:00 to the 23:30.

    Last connection: the 1:00 (next day) bus, for the 1:50 (next day) ferry.
    You wait 22 minutes, which is over the limit.
    """

  with_tool(() => {
    expect run_command("cards -", input: input) == printed(expected)
    expect run_command(
      "cards -",
      input: "{night_service()}\nride 25 from 5:00 until 6:00",
    ).exit_code == 0
  })
}

test "a reader that goes away ends the tool with 141" with scenarios {
  with_tool(() => {
    process = start_command("departures small")
    process.close_output()
    expect process.wait_for_exit(1m) == 141
  })
}

test "cycles ends a stretch where the ride's minutes change, unless it's too late" with scenarios {
  input = timetable_text(
    "first 6:00; every 10 until 9:00",
    "first 6:05; every 30 until 9:05",
    "ride 14; walk 4; margin 2; ride 22 from 7:00 until 7:30; ride 22 from 7:30 until 8:00; "
      + "ride 60 from 8:10 until 8:20; ride 50 from 8:20 until 8:30",
  )

  expected = """
    Bus to Ferry
    ============
    6:00 to 6:50: Bus every 10 minutes, Ferry every 30, ride 14
      The cycle is 30 minutes (3 departures). Waits: 17, 7, 27.
    7:00 to 7:50: Bus every 10 minutes, Ferry every 30, ride 22
      The cycle is 30 minutes (3 departures). Waits: 9, 29, 19.
    8:00: Bus every 10 minutes, Ferry every 30, ride 14
      The cycle is 30 minutes (3 departures), but the service changes before
      it repeats. Waits: 17.
    8:10 to 8:20: too late for Ferry
    8:30 to 8:40: Bus every 10 minutes, Ferry every 30, ride 14
      The cycle is 30 minutes (3 departures), but the service changes before
      it repeats. Waits: 17, 7.
    8:50 to 9:00: too late for Ferry
    """

  with_tool(() => {
    expect run_command("cycles -", input: input) == printed(expected)
  })
}

test "cards names a period, and advises by each bus's own ride" with scenarios {
  input = timetable_text(
    "first 7:00; every 10 until 12:00",
    "first 7:05; every 30 until 12:05",
    "ride 14; walk 4; margin 2; ride 22 from 7:00 until 9:00",
  )
  expected = """
    Bus to Ferry
    ============
    Wait at most 10 minutes (ride 14, walk 4, safety margin 2).
    From the 7:00 to the 8:50 bus, the ride takes 22 minutes.

    * Take the 7:00 or every third bus after it, up to the 8:30.
        This repeats every 30 minutes: leave at :00 or :30 past the hour.
    * Take the 9:10 or every third bus after it, up to the 11:40.
        This repeats every 30 minutes: leave at :10 or :40 past the hour.

    Last connection: the 11:40 bus, for the 12:05 ferry. You wait 7 minutes.
    """

  with_tool(() => {
    expect run_command("cards -", input: input) == printed(expected)
  })
}

test "expand names the periods in time order, and shows each bus's own ride" with scenarios {
  input = timetable_text(
    "first 6:30; every 30 until 9:30",
    "first 7:00; every 30 until 10:00",
    "ride 1 from 9:00 until 9:01; ride 25 from 8:00 until 8:45; ride 24 from 7:00 until 8:00; "
      + "ride 20; walk 4; margin 2",
  )
  expected = """
    Bus to Ferry
    ============
    Wait at most 40 minutes (ride 20, walk 4, safety margin 2).
    From the 7:00 to the 7:30 bus, the ride takes 24 minutes.
    From the 8:00 to the 8:30 bus, the ride takes 25 minutes.
    On the 9:00 bus, the ride takes 1 minute.

     Bus  Get off  End of walk  Ferry  Wait
    6:30     6:50         6:54   7:00     6
    7:00     7:24         7:28   7:30     2
    7:30     7:54         7:58   8:00     2
    8:00     8:25         8:29   9:00    31
    8:30     8:55         8:59   9:30    31
    9:00     9:01         9:05   9:30    25
    9:30     9:50         9:54  10:00     6

    Last connection: the 9:30 bus, for the 10:00 ferry. You wait 6 minutes.
    """

  with_tool(() => {
    expect run_command("expand - -w 40", input: input) == printed(expected)
  })
}

test "cards skips, and warns of, a bus that misses the last ferry" with scenarios {
  input = timetable_text(
    "first 18:00; every 5 until 19:00",
    "first 19:02",
    "ride 12; walk 3; margin 2; ride 30 from 18:00 until 18:35",
  )
  expected = """
    Bus to Ferry
    ============
    Wait at most 30 minutes (ride 12, walk 3, safety margin 2).
    From the 18:00 to the 18:30 bus, the ride takes 30 minutes.

    * Take any bus from the 18:00 to the 18:45.
        Exception: don't take the 18:30. It misses the last ferry.

    Last connection: the 18:45 bus, for the 19:02 ferry. You wait 2 minutes.
    The 18:30 leaves earlier but misses the last ferry.
    """

  with_tool(() => {
    expect run_command("cards - -w 30", input: input) == printed(expected)
  })
}

test "expand warns of each earlier bus that misses the last ferry" with scenarios {
  input = timetable_text(
    "first 23:00; every 10 until 24:30",
    "first 23:30; every 30 until 24:30",
    "ride 10; walk 3; margin 2; ride 60 from 23:20 until 24:00",
  )
  expected = """
    Bus to Ferry
    ============
    Wait at most 10 minutes (ride 10, walk 3, safety margin 2).
    From the 23:20 to the 23:50 bus, the ride takes 60 minutes.

                Bus          Get off      End of walk            Ferry  Wait
              23:10            23:20            23:23            23:30     7
              23:20  0:20 (next day)  0:23 (next day)  0:30 (next day)     7
    0:10 (next day)  0:20 (next day)  0:23 (next day)  0:30 (next day)     7

    Last connection: the 0:10 (next day) bus, for the 0:30 (next day) ferry.
    You wait 7 minutes. The 23:30, the 23:40 and the 23:50 leave earlier but
    miss the last ferry.
    """

  with_tool(() => {
    expect run_command("expand -", input: input) == printed(expected)
  })
}

test "cards gives one rule for advice that's the same each hour" with scenarios {
  input = timetable_text(
    "first 6:00; every 10 until 22:00",
    one_by_one(each_hour(6, 22, [10, 35])),
    "ride 14; walk 4; margin 2",
  )
  expected = """
    Bus to Ferry
    ============
    Wait at most 10 minutes (ride 14, walk 4, safety margin 2).

    * Take the 6:10, the 6:50 or every sixth bus after each of them, up to
      the 21:50.
        This repeats every 60 minutes: leave at :10 or :50 past the hour.

    Last connection: the 22:00 bus, for the 22:35 ferry. You wait 17
    minutes, which is over the limit.
    """

  with_tool(() => {
    expect run_command("cards -", input: input) == printed(expected)
  })
}

test "cards gives an hourly rule, and not a shorter one with an exception each hour"
    with scenarios {
  input = timetable_text(
    "first 6:40; every 10 until 9:00",
    one_by_one(each_hour(7, 9, [5, 25])),
    "ride 14; walk 4; margin 2",
  )
  expected = """
    Bus to Ferry
    ============
    Wait at most 10 minutes (ride 14, walk 4, safety margin 2).

    * Take the 6:40, the 7:00 or every sixth bus after each of them, up to
      the 9:00.
        This repeats every 60 minutes: leave at :00 or :40 past the hour.

    Last connection: the 9:00 bus, for the 9:25 ferry. You wait 7 minutes.
    """

  with_tool(() => {
    expect run_command("cards -", input: input) == printed(expected)
  })
}

const harbour = """
  route Bus 12
    vehicle bus
    first 6:00
    every 20 until 9:00
    every 10 until 16:00
    every 15 until 19:00
    every 30 until 23:30
  route Harbour Ferry
    vehicle ferry
    first 6:35
    every 30 until 12:05
    then 13:05
    every 30 until 19:05
    every 60 until 22:05
    then 23:15
  connect Bus 12 -> Harbour Ferry
    ride 14
    walk 4
    margin 2
  """

const coast = """
  route Coast Train
    vehicle train
    first 6:12
    every 40 until 24:15
  connect Bus 12 -> Coast Train
    ride 8
    walk 2
    margin 2
  """

test "--hours keeps the rules that fall in them, and the day's last connection" with scenarios {
  expected = """
    Bus 12 to Harbour Ferry
    =======================
    This card is for leaving at or after 16:00 and before 23:00.
    Wait at most 10 minutes (ride 14, walk 4, safety margin 2).

    * Take the 16:15 or every second bus after it, up to the 18:45.
        This repeats every 30 minutes: leave at :15 or :45 past the hour.

    Last connection: the 22:30 bus, for the 23:15 ferry. You wait 27
    minutes, which is over the limit.
    """

  with_tool(() => {
    expect run_command("cards - --hours 16:00-23:00", input: harbour) == printed(expected)
  })
}

test "--hours starts a rule on its first good bus in them" with scenarios {
  expected = """
    Bus 12 to Harbour Ferry
    =======================
    This card is for leaving at or after 10:10 and before 0:00 (next day).
    Wait at most 10 minutes (ride 14, walk 4, safety margin 2).

    * Take the 10:10 or every third bus after it, up to the 15:40.
        This repeats every 30 minutes: leave at :10 or :40 past the hour.
        Exception: don't take the 12:10. You'd wait 37 minutes for the 13:05
        ferry.
    * Take the 16:15 or every second bus after it, up to the 18:45.
        This repeats every 30 minutes: leave at :15 or :45 past the hour.

    Last connection: the 22:30 bus, for the 23:15 ferry. You wait 27
    minutes, which is over the limit.
    """

  with_tool(() => {
    expect run_command("cards - --hours 10:10-24:00", input: harbour) == printed(expected)
  })
}

test "expand --hours lists just their rows, and just their periods" with scenarios {
  input = "{harbour}\nride 22 from 7:00 until 9:30\nride 22 from 16:00 until 18:30"
  expected = """
    Bus 12 to Harbour Ferry
    =======================
    This card is for leaving at or after 17:01 and before 23:00.
    Wait at most 10 minutes (ride 14, walk 4, safety margin 2).
    From the 16:00 to the 18:15 bus, the ride takes 22 minutes.

    Bus 12  Get off  End of walk  Harbour Ferry  Wait
     17:30    17:52        17:56          18:05     9
     18:00    18:22        18:26          18:35     9
     18:45    18:59        19:03          19:05     2

    Last connection: the 22:30 bus, for the 23:15 ferry. You wait 27
    minutes, which is over the limit.
    """

  with_tool(() => {
    expect run_command("expand - --hours 17:01-23:00", input: input) == printed(expected)
  })
}

test "--hours applies to each card, even if nothing in them meets the limit" with scenarios {
  expected = """
    Bus 12 to Harbour Ferry
    =======================
    This card is for leaving at or after 19:00 and before 23:45.
    Wait at most 10 minutes (ride 14, walk 4, safety margin 2).

    No bus meets that waiting limit.

    Last connection: the 22:30 bus, for the 23:15 ferry. You wait 27
    minutes, which is over the limit.

    Bus 12 to Coast Train
    =====================
    This card is for leaving at or after 19:00 and before 23:45.
    Wait at most 10 minutes (ride 8, walk 2, safety margin 2).

    * Take the 20:00 or the 22:00.

    Last connection: the 23:30 bus, for the 0:12 (next day) train. You wait
    32 minutes, which is over the limit.
    """

  with_tool(() => {
    expect run_command("cards - --hours 19:00-23:45", input: "{harbour}\n{coast}")
      == printed(expected)
  })
}

test "--hours works together with --to and --max-wait" with scenarios {
  expected = """
    Bus 12 to Harbour Ferry
    =======================
    This card is for leaving at or after 21:00 and before 23:00.
    Wait at most 30 minutes (ride 14, walk 4, safety margin 2).

    * Take the 21:30 or the 22:30.

    Last connection: the 22:30 bus, for the 23:15 ferry. You wait 27
    minutes.
    """

  with_tool(() => {
    expect run_command(
      "cards - --to 'harbour ferry' --max-wait 30 --hours 21:00-23:00",
      input: "{harbour}\n{coast}",
    ) == printed(expected)
  })
}

test "hours in which nothing leaves aren't an error" with scenarios {
  with_tool(() => {
    result = run_command("{each("cards", "expand")} small -w 12 --from bus --hours 3:00-4:00")
    expect result.exit_code == 0 and result.stdout.contains("\nNo bus leaves in those hours.\n")
  })
}

test "such hours get a hint if a night bus is in them by the watch" with scenarios {
  input = timetable_text(
    "first 22:00; every 30 until 25:30",
    "first 22:20; every 30 until 25:50",
    "ride 10; walk 3; margin 2",
  )
  hinted = """
    Bus to Ferry
    ============
    This card is for leaving at or after 0:00 and before 2:00.
    Wait at most 10 minutes (ride 10, walk 3, safety margin 2).

    No bus leaves in those hours. Write times past midnight as 24:00 or
    later.

    Last connection: the 1:30 (next day) bus, for the 1:50 (next day) ferry.
    You wait 7 minutes.
    """

  plain = """
    Bus to Ferry
    ============
    This card is for leaving at or after 1:31 and before 22:00.
    Wait at most 10 minutes (ride 10, walk 3, safety margin 2).

    No bus leaves in those hours.

    Last connection: the 1:30 (next day) bus, for the 1:50 (next day) ferry.
    You wait 7 minutes.
    """

  command = each("cards", "expand")
  with_tool(() => {
    expect run_command("{command} - --hours 0:00-2:00", input: input) == printed(hinted)
    expect run_command("{command} - --hours 1:31-22:00", input: input) == printed(plain)
  })
}

test "such hours name the route's own vehicle, and blame no limit" with scenarios {
  with_tool(() => {
    expect run_command("cards - -w 0 --hours 3:00-4:00", input: small.replace("bus", "tram")).stdout
      .contains("\n\nNo tram leaves in those hours.\n\n")
  })
}

test "bad hours exit with 2, and the message names --hours" with scenarios {
  command = each("cards", "expand")
  hours = each("22:00-0:30", "7:00", "7:00-7:00", "7:00-48:00", "'7:00 - 9:30'", "-9:30", "''", "")
  with_tool(() => {
    result = run_command("{command} - --hours {hours}", input: harbour)
    expect result.exit_code == 2 and result.stdout == "" and result.stderr.contains("--hours")
  })
}

test "hours with unquoted spaces get the same message, and a second file doesn't" with scenarios {
  hours =
    each("--hours 7:00 - 9:30", "--hours 7:00 -9:30", "--hours 7:00- 9:30", "--hours=7:00 9:30")
  with_tool(() => {
    expect run_command("cards small {hours}") == run_command("cards small --hours 7:00")
    expect run_command("expand {hours} small") == run_command("expand small --hours 7:00")
    expect run_command("cards small other --hours 7:00-9:30").stderr.contains("too many arguments")
  })
}

test "only cards and expand take --hours, and their help says so" with scenarios {
  with_tool(() => {
    result = run_command("{each("cycles", "departures")} - --hours 7:00-9:30", input: harbour)
    expect result.exit_code == 2 and result.stdout == ""
    expect run_command("{each("cards", "expand")} --help").stdout.contains("--hours TIME-TIME")
  })
}

test "an option that's given twice exits with 2, and the message names it" with scenarios {
  command = each("cards", "expand")
  (options, name) = each(
    ("--hours 7:00-9:30 --hours 16:00-18:00", "--hours"),
    ("--hours=9:00-10:00 --to Ferry --hours 9:00-10:00", "--hours"),
    ("--hours x --hours 16:00-18:00", "--hours"),
    ("--max-wait 5 --max-wait 5", "--max-wait"),
    ("--max-wait 5 -w 12", "--max-wait"),
    ("-w5 --max-wait=12", "--max-wait"),
    ("-w 5 -w 5", "--max-wait"),
    ("--from Bus --from Bus", "--from"),
    ("--to Tram --to Ferry", "--to"),
  )

  with_tool(() => {
    result = run_command("{command} small {options}")
    expect result.exit_code == 2 and result.stdout == ""
    expect result.stderr.contains("{name} was given twice")
  })
}

test "cycles refuses a repeated option too" with scenarios {
  (name, route) = each(("--from", "Bus"), ("--to", "Ferry"))
  with_tool(() => {
    result = run_command("cycles small {name} {route} {name} {route}")
    expect result.exit_code == 2 and result.stdout == ""
    expect result.stderr.contains("{name} was given twice")
  })
}

test "departures shows a change of interval between two departures, and a time past midnight"
    with scenarios {
  input = """
    # Sunday
    route Bus #12
      first 7:00
      every 60 until 7:30
      every 10 until 8:30
      then 24:10

    route Ferry
      first 9:00
    """

  expected = """
    Bus #12
    =======
    7:00, 8:00, 8:10, 8:20, 8:30, 0:10 (next day)

    Ferry
    =====
    9:00
    """

  with_tool(() => {
    expect run_command("departures -", input: input) == printed(expected)
  })
}

test "cycles gives the buses before, during and after the ferry's service" with scenarios {
  input = timetable_text(
    "first 8:30; every 10 until 11:00",
    "first 9:45; every 25 until 11:00",
    "ride 14; walk 4; margin 3",
  )
  expected = """
    Bus to Ferry
    ============
    8:30 to 8:50: outside the regular service
      Waits: 57, 47, 37.
    9:00 to 10:30: Bus every 10 minutes, Ferry every 25
      The cycle is 50 minutes (5 departures). Waits: 27, 17, 7, 22, 12.
    10:40 to 11:00: too late for Ferry
    """

  with_tool(() => {
    expect run_command("cycles -", input: input) == printed(expected)
  })
}

test "cards names the buses to avoid, if that's shorter" with scenarios {
  input = timetable_text(
    "first 9:00; every 10 until 15:00",
    "first 9:30; every 60 until 15:30",
    "ride 14; walk 4; margin 2",
  )
  expected = """
    Bus to Ferry
    ============
    Wait at most 45 minutes (ride 14, walk 4, safety margin 2).

    * Take any bus from the 9:00 to the 15:00, but not the 9:20 or every
      sixth bus after it.
        This repeats every 60 minutes: avoid :20 past the hour.

    Last connection: the 15:00 bus, for the 15:30 ferry. You wait 12
    minutes.
    """

  with_tool(() => {
    expect run_command("cards - -w 45", input: input) == printed(expected)
  })
}

test "cards gives no minutes to avoid if the only bus at one of them is good" with scenarios {
  input = timetable_text(
    "first 9:00; every 5 until 10:30",
    "first 9:30; every 20 until 9:50; then 9:55; then 10:10; every 20 until 10:50",
    "ride 14; walk 4; margin 2",
  )
  expected = """
    Bus to Ferry
    ============
    Wait at most 12 minutes (ride 14, walk 4, safety margin 2).

    * Take any bus from the 9:00 to the 10:30, but not the 9:15 or every
      fourth bus after it.
        This repeats every 20 minutes.
        Exception: you can also take the 9:35.

    Last connection: the 10:30 bus, for the 10:50 ferry. You wait 2 minutes.
    """

  with_tool(() => {
    expect run_command("cards - -w 12", input: input) == printed(expected)
  })
}

test "cards says why it recommends nothing, and calls a route with no vehicle a departure"
    with scenarios {
  input = """
    route Bus
      vehicle bus
      first 23:50
    route Ferry
      first 24:40
    connect Bus -> Ferry
      ride 14
      walk 4
      margin 2
    connect Ferry -> Bus
      ride 20
      walk 4
      margin 1
    """

  expected = """
    Bus to Ferry
    ============
    Wait at most 1 minute (ride 14, walk 4, safety margin 2).

    No bus meets that waiting limit, which is less than the safety margin.

    Last connection: the 23:50 bus, for the 0:40 (next day) departure. You
    wait 32 minutes, which is over the limit.

    Ferry to Bus
    ============
    Wait at most 1 minute (ride 20, walk 4, safety margin 1).

    No departure meets that waiting limit.

    Last connection: none. Every departure is too late for the last bus.
    """

  with_tool(() => {
    expect run_command("cards - --max-wait 1", input: input) == printed(expected)
  })
}

test "a part of the day that would lose its service is refused with its line" with scenarios {
  input = timetable_text(
    "first 6:00; every 60 until 22:10; every 10 until 22:50",
    "first 6:30; every 60 until 23:30",
    "ride 14; walk 4; margin 2",
  )
  message = "-:5: nothing would leave from 22:10 to 22:50, because of the interval before it "
    + "(end that part on its last departure, and begin this one with `then`)"
  with_tool(() => {
    expect run_command("cards -", input: input) == refused(1, message)
  })
}

test "hours with unquoted spaces are blamed, whatever else is wrong with the values"
    with scenarios {
  message = "--hours must be an earlier and a later time from 0:00 to 47:59, with no spaces, "
    + "as in 7:00-9:30 or 22:00-24:30 (see --help)"
  with_tool(() => {
    expect run_command("cards small {each("", "-w soon ")}--hours 7:00 - 9:30")
      == refused(2, message)
  })
}

test "a route that no connection leaves from exits with 2, and the message lists them"
    with scenarios {
  with_tool(() => {
    expect run_command("expand small --from Tram")
      == refused(2, "no such connection. small has: Bus to Ferry")
  })
}
