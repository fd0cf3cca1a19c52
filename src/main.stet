// The command line. This is the only module that reads or prints anything.
import cli
import io
import system
import ./card { Card }
import ./clock { Minutes }
import ./condense
import ./reports
import ./timetable { Timetable }
import ./wording

// Turns a timetable into advice on connections that a passenger can remember.
type Command =
  | cards(file: cli.FileOrDash, Limit)   // print a card for each connection
  | expand(file: cli.FileOrDash, Limit)  // list each departure that the cards recommend
  | cycles(file: cli.FileOrDash)         // show how the waits repeat in each part of the day
  | departures(file: cli.FileOrDash)     // list each route's departures

data Limit {
  max_wait: Minutes = 10,  // the longest wait to recommend, counting the safety margin
}

Command is cli.Cli
Limit is cli.Cli { max_wait as "-w --max-wait MINUTES" }

type Failure { exit_code: u8, message: Text }

fn read_timetable(file: cli.FileOrDash) -> Timetable {
  bytes = io.reader_or_stdin(file.path()).read_all() catch e {
    fail Failure { exit_code: 2, message: "{e}" }
  }

  timetable.parse(bytes) catch e {
    fail Failure { exit_code: 1, message: "{file.text()}:{e.line}: {e.message}" }
  }
}

fn read_cards(file: cli.FileOrDash, limit: Limit) -> List<Card> {
  read_timetable(file).transfers.map(transfer => condense.card_for(transfer, limit.max_wait))
}

fn run(command: Command) {
  pages = match command {
    :cards(file, limit) => read_cards(file, limit).map(card => wording.card_text(card))
    :expand(file, limit) => read_cards(file, limit).map(card => wording.expanded_text(card))
    :cycles(file) => read_timetable(file).transfers.map(transfer => reports.cycles(transfer))
    :departures(file) => read_timetable(file).routes.map((_, route) => reports.departures(route))
  }

  io.with_stdout(add => add(pages.join("\n"))) catch e {
    fail Failure { exit_code: 3, message: "the output is incomplete: {e}" }
  }
}

fn main() -> u8 {
  command = cli.read<Command>("connections") catch e { return cli.report(e) }
  run(command) catch failure {
    return io.report(failure.exit_code, "connections: {system.unquoted_line(failure.message)}")
  }

  0
}
