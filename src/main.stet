// Runs a command. This is the only module that reads a file or prints a page.
must not panic

import cli
import io
import system
import unicode
import ./card { Card }
import ./command_line { CardOptions, Choice, Command }
import ./condense
import ./pages
import ./reports
import ./request { Request }
import ./timetable { Timetable }
import ./transfer { Transfer }

type Failure { exit_code: u8, message: Text }

fn read_timetable(file: cli.FileOrDash) -> Timetable {
  bytes = io.reader_or_stdin(file.path()).read_all() catch e {
    fail Failure { exit_code: 2, message: "{e}" }
  }

  timetable.parse(bytes) catch e {
    fail Failure { exit_code: 1, message: "{file.text()}:{e.line}: {e.message}" }
  }
}

fn read_transfers(file: cli.FileOrDash, choice: Choice) -> List<Transfer> {
  all = read_timetable(file).transfers
  if all.is_empty() {
    fail Failure { exit_code: 1, message: "{file.text()} has no `connect` line" }
  }

  chosen = all.filter(
    transfer => is_wanted(transfer.feeder.name, choice.from)
      and is_wanted(transfer.onward.name, choice.to)
  )
  if chosen.is_empty() {
    titles = all.map(transfer => transfer.title()).join("; ")
    fail Failure { exit_code: 2, message: "no such connection. {file.text()} has: {titles}" }
  }

  chosen
}

// A timetable's names have had their spacing tidied, so the wanted one needs the same.
fn is_wanted(name: Str, wanted: Text?) -> Bool {
  words = unicode.words(wanted else return true)
  unicode.name_key(name) == unicode.name_key(words.join(" "))
}

fn read_cards(file: cli.FileOrDash, options: CardOptions) -> List<Card> {
  var cards = List<Card>()
  for transfer in take read_transfers(file, options.choice) {
    cards.push(condense.card_for(Request(transfer, options.max_wait, options.hours)))
  }

  cards
}

fn run(command: Command) {
  // No advice is printed from a timetable that was refused.
  claim before io.with_stdout(_) { timetable.parse returned _ }
  claim never uses Stdout except [io.with_stdout]

  texts = match command {
    :cards(file, options) => read_cards(file, options).map(card => pages.card_text(card))
    :expand(file, options) => read_cards(file, options).map(card => pages.expanded_text(card))
    :cycles(file, choice) => read_transfers(file, choice).map(transfer => reports.cycles(transfer))
    :departures(file) => read_timetable(file).routes.map((_, route) => reports.departures(route))
  }

  io.with_stdout(add => add(texts.join("\n"))) catch e {
    fail Failure { exit_code: 3, message: "the output is incomplete: {e}" }
  }
}

fn main() -> u8 {
  command = command_line.read() catch e { return cli.report(e) }
  run(command) catch failure {
    return io.report(failure.exit_code, "connections: {system.unquoted_line(failure.message)}")
  }

  0
}
