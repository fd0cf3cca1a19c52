// The commands and their options. The comments on Command and its options are the text of --help.
import cli
import ./clock { Hours, Minutes }

// Turns a timetable into advice on connections that a passenger can remember.
pub type Command =
  | cards(file: cli.FileOrDash, CardOptions)   // print a card for each connection
  | expand(file: cli.FileOrDash, CardOptions)  // list each departure that the cards recommend
  | cycles(file: cli.FileOrDash, Choice)       // show how the waits repeat in each part of the day
  | departures(file: cli.FileOrDash)           // list each route's departures

pub data CardOptions {
  max_wait: Minutes = 10,  // the longest wait to recommend, counting the safety margin
  hours: Hours?,           // only departures in this part of the day, such as 7:00-9:30
  choice: Choice,
}

pub data Choice {
  from: Text?,  // only connections from this route
  to: Text?,    // only connections to this route
}

pub Command is cli.Cli

pub CardOptions is cli.Cli {
  max_wait as "-w --max-wait MINUTES", hours as "--hours TIME-TIME"
}

pub Choice is cli.Cli { from as "--from ROUTE", to as "--to ROUTE" }

pub fn read() -> Command {
  cli.read<Command>("connections", reject_repeats: true) catch e {
    if e.reason is :too_many and error_in_hours() is some(cause) { fail cause }
    fail e
  }
}

// A command line of `cards` or `expand` with any number of words, of which only --hours is checked.
data AnyWords { words: List<Text>, max_wait: Text?, hours: Hours?, choice: Choice }

AnyWords is cli.Cli { words as "WORD", max_wait as "-w --max-wait" }

// The shell splits `--hours 7:00 - 9:30`, and cli blames FILE for the words left over before it
// looks at any value. This returns what it would have said of the hours.
fn error_in_hours() -> cli.Error? {
  args = Env.args()
  _ = cli.parse<AnyWords>("connections", args.map(arg => arg[..])) catch e {
    return if e.name == "--hours" { e } else { none }
  }

  none
}
