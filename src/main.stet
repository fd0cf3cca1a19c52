// The command line. This is the only module that reads or prints anything.
must not panic

import cli
import io
import system
import unicode
import ./card { Card }
import ./clock { Hours, Minutes }
import ./condense
import ./pages
import ./reports
import ./request { Request }
import ./timetable { Timetable }
import ./transfer { Transfer }

// Turns a timetable into advice on connections that a passenger can remember.
type Command =
  | cards(file: cli.FileOrDash, CardOptions)   // print a card for each connection
  | expand(file: cli.FileOrDash, CardOptions)  // list each departure that the cards recommend
  | cycles(file: cli.FileOrDash, Choice)       // show how the waits repeat in each part of the day
  | departures(file: cli.FileOrDash)           // list each route's departures

data CardOptions {
  max_wait: Minutes = 10,  // the longest wait to recommend, counting the safety margin
  hours: Hours?,           // only departures in this part of the day, such as 7:00-9:30
  choice: Choice,
}

data Choice {
  from: Text?,  // only connections from this route
  to: Text?,    // only connections to this route
}

Command is cli.Cli

CardOptions is cli.Cli {
  max_wait as "-w --max-wait MINUTES", hours as "--hours TIME-TIME"
}

Choice is cli.Cli { from as "--from ROUTE", to as "--to ROUTE" }

type Failure { exit_code: u8, message: Text }

fn read_timetable(file: cli.FileOrDash) -> Timetable {
  bytes = io.reader_or_stdin(file.path()).read_all() catch e {
    fail Failure { exit_code: 2, message: "{e}" }
  }

  timetable.parse(bytes) catch e {
    fail Failure { exit_code: 1, message: "{file.text()}:{e.line}: {e.message}" }
  }
}

fn read_transfers(file: cli.FileOrDash, choice: Choice) -> List<Transfer> {
  all = read_timetable(file).transfers
  if all.is_empty() {
    fail Failure { exit_code: 1, message: "{file.text()} has no `connect` line" }
  }

  chosen = all.filter(
    transfer => is_wanted(transfer.feeder.name, choice.from)
      and is_wanted(transfer.onward.name, choice.to)
  )
  if chosen.is_empty() {
    titles = all.map(transfer => transfer.title()).join("; ")
    fail Failure { exit_code: 2, message: "no such connection. {file.text()} has: {titles}" }
  }

  chosen
}

// A timetable's names have had their spacing tidied, so the wanted one needs the same.
fn is_wanted(name: Str, wanted: Text?) -> Bool {
  words = unicode.words(wanted else return true)
  unicode.name_key(name) == unicode.name_key(words.join(" "))
}

fn read_cards(file: cli.FileOrDash, options: CardOptions) -> List<Card> {
  read_transfers(file, options.choice)
    .map(transfer => condense.card_for(Request(transfer, options.max_wait, options.hours)))
}

fn run(command: Command) {
  // No advice is printed from a timetable that was refused.
  claim before io.with_stdout(_) { timetable.parse returned _ }
  claim never uses Stdout except [io.with_stdout]

  texts = match command {
    :cards(file, options) => read_cards(file, options).map(card => pages.card_text(card))
    :expand(file, options) => read_cards(file, options).map(card => pages.expanded_text(card))
    :cycles(file, choice) => read_transfers(file, choice).map(transfer => reports.cycles(transfer))
    :departures(file) => read_timetable(file).routes.map((_, route) => reports.departures(route))
  }

  io.with_stdout(add => add(texts.join("\n"))) catch e {
    fail Failure { exit_code: 3, message: "the output is incomplete: {e}" }
  }
}

fn has_bad_hours() -> Bool {
  args = Env.args()
  for at, arg in args {
    if arg == "--" { break }
    if arg == "--hours" and args.get(at + 1) is some(value) and Hours.read(value) is none {
      return true
    }

    if arg.strip_prefix("--hours=") is some(value) and Hours.read(value) is none { return true }
  }

  false
}

fn main() -> u8 {
  command = cli.read<Command>("connections", reject_repeats: true) catch e {
    // The shell splits `--hours 7:00 - 9:30`, and cli would blame FILE for the words left over.
    if e.reason is :too_many and has_bad_hours() {
      return cli.report(
        cli.invalid("connections", "--hours {system.unquoted_line(clock.hours_form)}")
      )
    }

    return cli.report(e)
  }

  run(command) catch failure {
    return io.report(failure.exit_code, "connections: {system.unquoted_line(failure.message)}")
  }

  0
}
