// The example in README.md runs as it's shown.
import server/scenarios { run_command }
import ./tool { with_tool }

const readme: [u8] = embed "../../README.md"
const example: [u8] = embed "../../examples/harbour.txt"

fn indented(text: Str) -> Text {
  text.lines().map(line => if line.is_empty() { "\n" } else { "    {line}\n" }).join("")
}

test "README.md shows examples/harbour.txt, and the card that it gives" with scenarios {
  timetable = example.utf8_lossy()
  expect readme.contains(indented(timetable))
  with_tool(() => {
    card = run_command("cards - --to 'Harbour Ferry'", input: timetable).stdout
    command = "$ out/connections cards examples/harbour.txt --to \"Harbour Ferry\""
    expect not card.is_empty() and readme.contains(indented("{command}\n{card}"))
  })
}
