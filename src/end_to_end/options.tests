// Choosing connections, and command lines that are refused.
import server/scenarios { run_command }
import ./tool { harbour, refused, small, with_tool }

test "--from and --to choose connections, whatever their case" with scenarios {
  command = each("cards", "expand", "cycles")
  both = small + "\nconnect Ferry -> Bus\nride 20\nwalk 4\nmargin 3"
  with_tool(() => {
    there = run_command("{command} - --from bus", input: both)
    back = run_command("{command} - --to BUS", input: both)
    expect there == run_command("{command} small")
    expect back.stdout.starts_with("Ferry to Bus\n")
    expect run_command("{command} -", input: both).stdout == "{there.stdout}\n{back.stdout}"
    expect run_command("{command} - --from Bus --to Bus", input: both)
      == refused(2, "no such connection. - has: Bus to Ferry; Ferry to Bus")
    expect run_command("{command} -", input: "") == refused(1, "- has no `connect` line")
  })
}

test "--from and --to find a route by its name as the file spaces it" with scenarios {
  name = "Night{each("  ", "\t", "\u{a0}", "\u{202f}", "\u{3000}")}Line"
  (option, route) = each(("--from", "Bus"), ("--to", "Ferry"))
  input = small.replace(route, name)
  with_tool(() => {
    chosen = run_command("cards - {option} '{name}'", input: input)
    expect chosen == run_command("cards -", input: input) and chosen.exit_code == 0
  })
}

test "a route that no connection leaves from exits with 2, and the message lists them"
    with scenarios {
  with_tool(() => {
    expect run_command("expand small --from Tram")
      == refused(2, "no such connection. small has: Bus to Ferry")
  })
}

test "only cards and expand take --hours, and their help says so" with scenarios {
  with_tool(() => {
    result = run_command("{each("cycles", "departures")} - --hours 7:00-9:30", input: harbour)
    expect result.exit_code == 2 and result.stdout == ""
    expect run_command("{each("cards", "expand")} --help").stdout.contains("--hours TIME-TIME")
  })
}

test "bad hours exit with 2, and the message names --hours" with scenarios {
  command = each("cards", "expand")
  hours = each("22:00-0:30", "7:00", "7:00-7:00", "7:00-48:00", "'7:00 - 9:30'", "-9:30", "''", "")
  with_tool(() => {
    result = run_command("{command} - --hours {hours}", input: harbour)
    expect result.exit_code == 2 and result.stdout == "" and result.stderr.contains("--hours")
  })
}

test "hours with unquoted spaces get the same message, and a second file doesn't" with scenarios {
  hours =
    each("--hours 7:00 - 9:30", "--hours 7:00 -9:30", "--hours 7:00- 9:30", "--hours=7:00 9:30")
  with_tool(() => {
    expect run_command("cards small {hours}") == run_command("cards small --hours 7:00")
    expect run_command("expand {hours} small") == run_command("expand small --hours 7:00")
    expect run_command("cards small other --hours 7:00-9:30").stderr.contains("too many arguments")
  })
}

test "hours with unquoted spaces are blamed, whatever else is wrong with the values"
    with scenarios {
  message = "--hours must be an earlier and a later time from 0:00 to 47:59, with no spaces, "
    + "as in 7:00-9:30 or 22:00-24:30 (see --help)"
  with_tool(() => {
    expect run_command("cards small {each("", "-w soon ")}--hours 7:00 - 9:30")
      == refused(2, message)
  })
}

test "an option that's given twice exits with 2, and the message names it" with scenarios {
  command = each("cards", "expand")
  (options, name) = each(
    ("--hours 7:00-9:30 --hours 16:00-18:00", "--hours"),
    ("--hours=9:00-10:00 --to Ferry --hours 9:00-10:00", "--hours"),
    ("--hours x --hours 16:00-18:00", "--hours"),
    ("--max-wait 5 --max-wait 5", "--max-wait"),
    ("--max-wait 5 -w 12", "--max-wait"),
    ("-w5 --max-wait=12", "--max-wait"),
    ("-w 5 -w 5", "--max-wait"),
    ("--from Bus --from Bus", "--from"),
    ("--to Tram --to Ferry", "--to"),
  )

  with_tool(() => {
    result = run_command("{command} small {options}")
    expect result.exit_code == 2 and result.stdout == ""
    expect result.stderr.contains("{name} was given twice")
  })
}

test "cycles refuses a repeated option too" with scenarios {
  (name, route) = each(("--from", "Bus"), ("--to", "Ferry"))
  with_tool(() => {
    result = run_command("cycles small {name} {route} {name} {route}")
    expect result.exit_code == 2 and result.stdout == ""
    expect result.stderr.contains("{name} was given twice")
  })
}
