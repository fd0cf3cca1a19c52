// The tests in this folder run the real main on a simulated machine, which has `small` as a file.
import server/scenarios { CommandResult }
import /src/main

pub const small = """
  route Bus
    vehicle bus
    first 9:00
    every 10 until 10:50
  route Ferry
    vehicle ferry
    first 9:30
    every 30 until 11:00
  connect Bus -> Ferry
    ride 14
    walk 4
    margin 3
  """

pub const harbour = """
  route Bus 12
    vehicle bus
    first 6:00
    every 20 until 9:00
    every 10 until 16:00
    every 15 until 19:00
    every 30 until 23:30
  route Harbour Ferry
    vehicle ferry
    first 6:35
    every 30 until 12:05
    then 13:05
    every 30 until 19:05
    every 60 until 22:05
    then 23:15
  connect Bus 12 -> Harbour Ferry
    ride 14
    walk 4
    margin 2
  """

pub fn with_tool(scene: fn()) {
  scenarios.run(main.main, autostart: false, files: [("small", small)], scene)
}

pub fn printed(text: Str) -> CommandResult { CommandResult { stdout: "{text}\n" } }

pub fn refused(exit_code: u8, message: Str) -> CommandResult {
  CommandResult { exit_code, stderr: "connections: {message}\n" }
}
