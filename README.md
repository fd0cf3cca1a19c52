# Repeating Connection Cards

At a transit information desk, people ask which bus to take so that they won't wait long for the
ferry. `connections` is a command that reads a timetable, works out how the waits between two routes
repeat, and prints a card with advice that a passenger can remember.

## Making a card

A timetable is a text file. It says when each route runs, and how long it takes to get from one to
another. This one is examples/harbour.txt:

    # Each route's times are at the stop where the passenger gets on.

    route Bus 12
      vehicle bus
      first 6:00
      every 20 until 9:00
      every 10 until 16:00
      every 15 until 19:00
      every 30 until 23:30

    route Harbour Ferry
      vehicle ferry
      first 6:35
      every 30 until 12:05
      # The crew has lunch, so there's no 12:35.
      then 13:05
      every 30 until 19:05
      every 60 until 22:05
      then 23:15

    route Coast Train
      vehicle train
      first 6:12
      every 40 until 24:15

    connect Bus 12 -> Harbour Ferry
      ride 14
      walk 4
      margin 2

    connect Bus 12 -> Coast Train
      ride 8
      walk 2
      margin 2

The first `connect` says that a passenger rides the bus for 14 minutes, walks for 4, and has to be at
the ferry at least 2 minutes early. Build the program, and ask for that connection's card:

    $ stet release -o out/connections
    $ out/connections cards examples/harbour.txt --to "Harbour Ferry"
    Bus 12 to Harbour Ferry
    =======================
    Wait at most 10 minutes (ride 14, walk 4, safety margin 2).

    * Take the 6:40 or every third bus after it, up to the 8:40.
        This repeats every 60 minutes: leave at :40 past the hour.
    * Take the 9:10 or every third bus after it, up to the 15:40.
        This repeats every 30 minutes: leave at :10 or :40 past the hour.
        Exception: don't take the 12:10. You'd wait 37 minutes for the 13:05
        ferry.
    * Take the 16:15 or every second bus after it, up to the 18:45.
        This repeats every 30 minutes: leave at :15 or :45 past the hour.

    Last connection: the 22:30 bus, for the 23:15 ferry. You wait 27
    minutes, which is over the limit.

The card recommends exactly the buses that leave the whole walk and the safety margin, and after which
the wait is within the limit. A wait runs from the end of the walk to the onward departure, so it
includes the margin. The last connection of the day is always stated by itself.

## Commands and options

| Command | What it prints |
|-|-|
| `cards FILE` | It prints a card for each connection. |
| `expand FILE` | It lists each departure that the cards recommend, with its times and its wait. |
| `cycles FILE` | It shows the cycle and the pattern of waits in each stretch of the day. |
| `departures FILE` | It lists each route's departures, to check against the printed timetable. |

FILE may be `-`, for standard input.

- `--max-wait MINUTES`, or `-w`, sets the waiting limit for `cards` and `expand`. It's 10 by default.
- `--hours 7:00-9:30` limits `cards` and `expand` to a part of the day, as described below.
- `--from ROUTE` and `--to ROUTE` choose connections by route, for all but `departures`.

Giving an option twice is a bad command line, even with the same value.

The program exits with 1 for a mistake in the timetable, 2 for a bad command line or a file that can't
be read, 3 if output was lost, and 141 if a pipe's reader went away.

## Writing a timetable

A line that starts with `#` is a comment, and indenting is optional.

- `route` names a route, and `first` gives its first departure. A route's times are at the stop where
  the passenger gets on. Each has to be later than the one before, so write times past midnight as
  24:00 to 47:59.
- `every` gives the interval in minutes for a part of the day. The gap after a departure is the
  interval of the part that it leaves in. Nothing leaves after the last `until`. It's a mistake if a
  part lasts as long as its own interval, but the gap before it is so long that nothing leaves in it.
- `then` starts the service afresh, after a break. With no `every` below it, it's a single departure.
- `vehicle` is the card's word for a departure, and is optional.
- `connect` names the first route of a connection, and then the onward one. Its `ride`, `walk` and
  `margin` are whole minutes, and all three are required.

### Rides that change with the time of day

Beside its one plain `ride`, a connection may have any number of *periods*, anywhere among its lines:

    connect Bus 12 -> Harbour Ferry
      ride 14
      ride 22 from 7:00 until 9:30
      ride 22 from 16:00 until 18:30
      walk 4
      margin 2

Periods go by when a departure of the first route leaves, and not by when it arrives. One that leaves
at or after `from`, and before `until`, takes that ride, whether it's longer or shorter than the plain
one. So here the 9:20 takes 22 minutes, and the 9:30 takes 14.

Periods may touch. It's a mistake if one is written in any other form, if its `until` isn't later than
its `from`, if it overlaps another, or if the first route has no departure in it, as when 0:30 was
meant as 24:30.

`cards` and `expand` give each period a line below the waiting limit. `cycles` ends each stretch's
heading with its ride, unless the stretch is too late for the onward route. A later bus can arrive
before an earlier one, so the last connection's paragraph warns of each earlier one that doesn't work,
whatever the limit:

    The 18:30 leaves earlier but misses the last ferry.

### Departures after midnight

A departure of the first route is a *night* one if it's at 24:00 or later, and less than 24 hours after
that route's first. Its *watch time* is the time that a watch would show, so the 24:30 has the watch
time 0:30.

It's a mistake if a night departure is in no period while its watch time is in one, since the file
can't say which ride was meant. So with a bus from 5:00 until 25:30, `ride 25 from 0:00 until 6:00` is
refused. Add `ride 25 from 24:00 until 26:00` if the night buses are slow too, or begin the period at
5:00 if they aren't.

## A card for part of the day

With `--hours 7:00-9:30`, a card covers only the departures of the first route that leave at or after
7:00, and before 9:30. It says so above its waiting limit, and leaves out the line of any period that
has no departure in the hours. The departures are grouped as if the route had no others, so a few that
are part of a rule on the whole day's card may be listed one by one. The last connection and its
warning are still the whole day's.

The two times are written as in a timetable, with a hyphen and no spaces, and the second has to be
later. Hours don't wrap, so a card that runs past midnight is `--hours 22:00-24:30`, and
`--hours 0:00-6:00` never covers the 24:30.

If the first route has no departure in the hours, the card says "No bus leaves in those hours",
whatever the limit. If they hold the watch time of a night departure, it goes on to say how to write
times past midnight.

## When a card gives a rule

A *rule* is advice such as "the 9:10 or every third bus after it". Departures that are in no rule are
listed one by one.

Where the first route is evenly spaced and its good departures repeat each hour, a card uses a rule if
that's easier to remember than a list, however the onward route is spaced. A first route that's itself
uneven, such as one at :00, :07, :15 and :22, may still give a list. So may one whose interval doesn't
divide an hour, such as 40 minutes, since its departures aren't the same each hour.

## What's proved, and what's only tested

The proofs hold for every timetable, waiting limit and choice of hours, with each departure taking the
ride in force when it leaves. They're about the answers that the program works out, and not about how
it prints them. To check it all, run `stet prove --thorough` and `stet test --thorough --scripts`.

### Proved

- **An accepted timetable is just what its lines say.** Only blank lines and comments are skipped.
  Every other line gives its route or connection just the name, vehicle, time, minutes or period that
  it says, and there are no other routes, connections or periods. Nothing goes to standard output from
  a file that's refused.
- **A route's departures are exactly those that its lines give.** They're in order, and none falls
  before the service starts, in a break or after it ends.
- **A card recommends exactly the departures that meet the waiting limit** and leave in its hours, if
  it has any. Expanding it gives each of them once, in order. Each trip leaves the whole walk and the
  safety margin, and catches the earliest onward departure that it safely can. No exception is outside
  the hours.
- **A card has the last connection whenever any departure of the day works,** in its hours or not. It
  leaves the walk and the margin, it catches the earliest onward departure that it safely can, and no
  later one works. Each earlier departure either connects or is in the card's warning, and never both.
  None in the warning is recommended.
- **The cycles are true.** Each departure is in one stretch of the day, with its true ride and wait, or
  else is truly too late. In a stretch that has a cycle, departures are evenly spaced, and two have the
  same wait just when they're a whole number of cycles apart. A cycle is found wherever each route has
  three evenly spaced departures around the trip.
- **No command can crash,** on any input, unless it runs out of memory.

### Proved, because the program checks it each time

- **Every file's parts and periods are checked.** A part of the day that lasts as long as its interval
  has a departure. Each period has a departure, overlaps no other, and doesn't hold the watch time of a
  night departure that's in no period. A file that fails the check is refused.
- **Every rule is checked as its card is made.** Rules don't overlap, and each begins and ends on a
  recommended departure, in the hours. One that counts buses covers only evenly spaced ones. A rule
  that fails the check is left out and its departures are listed, so the card is longer but not wrong.
  A test checks that this doesn't happen on generated days.
- **A rule's minutes past the hour are checked on every card.** It has no minute to take at which all
  its departures are bad, and none to avoid at which they're all good.

### Only tested

- **All that's printed is only tested.** That includes a card's words and how its advice is grouped,
  which periods get a line, the reason that an empty card gives, the last connection having its own
  paragraph, and what `expand`, `cycles` and `departures` show. The tests read pages back, and compare
  them with a minute-by-minute model of a generated day. One follows each card as a passenger would,
  both by counting buses and by the clock, and has to end up with exactly the good ones.
- **Some of reading a timetable is only tested.** Tests check that lines are split into keywords and
  values, with none repeated or reordered, and that a good file is accepted. They also check that each
  kind of mistake is refused at the right line, such as an `until` that's earlier than the one above
  it. They write whole timetables in many layouts, and read them back or spoil one line.
- **The choice of rules is only tested.** Tests check that a rule's advice repeats no sooner than it
  says, that each departure that it names comes round again, and that `--hours` groups its departures
  as if there were no others. They check that a card is no harder to remember than an hourly rule,
  where one fits. Beyond that, only examples show that cards come out short.
- **The length of a stretch is only tested.** In `cycles`, it lasts for as long as both intervals and
  the ride do.
- **The command line is only tested.** That covers reading the options, choosing which connections to
  show, and the exit codes.
- **Speed is only tested.** A script runs the fullest possible day, with and without periods and hours.

## Finding your way in the code

A run goes through the modules in src/ in this order:

1. command_line.stet reads the options, and main.stet runs the command.
2. timetable.stet reads the file, with its parts in timetable/. schedule.stet works out each route's
   departures, and transfer.stet works out each trip and its wait.
3. condense.stet proposes the easiest rules for a request (request.stet). card.stet checks them, and
   adds the exceptions and the last connection. cycle.stet finds the cycles.
4. advice.stet groups a card's advice, wording.stet puts it into sentences, and pages.stet lays them
   out. reports.stet prints the cycles and the departures.

A module's tests are beside it. Those in src/end_to_end/ run whole commands, src/testing/ has the slow
model and the generators that tests share, and the scripts in test/ run the built program.
