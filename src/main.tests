// How the tool fails. What each command prints is tested in end_to_end/.
import server/scenarios { run_command, start_command }
import ./end_to_end/tool { refused, small, with_tool }
import ./testing/samples { timetable_text }

test "a bad timetable exits with 1, and a missing one with 2" with scenarios {
  with_tool(() => {
    expect run_command("departures -", input: "\nroute")
      == refused(1, "-:2: the route needs a name")
    expect run_command("departures x") == refused(2, "\"x\": no such file or folder")
  })
}

test "no command prints anything if any part of the timetable is wrong" with scenarios {
  command = each("cards -", "expand -", "cycles -", "departures -", "cards - --from Bus --to Ferry")
  with_tool(() => {
    expect run_command(command, input: small + "\nconnect Ferry -> Bus\nride 20\nmargin 3")
      == refused(1, "-:13: a `walk` line is missing below this one")
  })
}

test "a part of the day that would lose its service is refused with its line" with scenarios {
  input = timetable_text(
    "first 6:00; every 60 until 22:10; every 10 until 22:50",
    "first 6:30; every 60 until 23:30",
    "ride 14; walk 4; margin 2",
  )
  message = "-:5: nothing would leave from 22:10 to 22:50, because of the interval before it "
    + "(end that part on its last departure, and begin this one with `then`)"
  with_tool(() => {
    expect run_command("cards -", input: input) == refused(1, message)
  })
}

test "a reader that goes away ends the tool with 141" with scenarios {
  with_tool(() => {
    process = start_command("departures small")
    process.close_output()
    expect process.wait_for_exit(1m) == 141
  })
}
