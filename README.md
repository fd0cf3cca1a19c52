# Repeating Connection Cards

`connections` works out how the waits between two routes repeat, and condenses them into a card that
a passenger can remember. Build it with `stet release -o out/connections`.

    $ out/connections cards examples/harbour.txt --to "Harbour Ferry" --max-wait 10
    Bus 12 to Harbour Ferry
    =======================
    Wait at most 10 minutes (ride 14, walk 4, safety margin 2).

    * Take the 6:40 or every third bus after it, up to the 8:40.
        This repeats every 60 minutes: leave at :40 past the hour.
    * Take the 9:10 or every third bus after it, up to the 15:40.
        This repeats every 30 minutes: leave at :10 or :40 past the hour.
        Exception: don't take the 12:10. You'd wait 37 minutes for the 13:05
        ferry.
    * Take the 16:15 or every second bus after it, up to the 18:45.
        This repeats every 30 minutes: leave at :15 or :45 past the hour.

    Last connection: the 22:30 bus, for the 23:15 ferry. You wait 27
    minutes, which is over the limit.

| Command | Prints |
|-|-|
| `cards FILE` | a card for each connection |
| `expand FILE` | each departure that the cards recommend, with its times and its wait |
| `cycles FILE` | the cycle and the pattern of waits in each stretch of the day |
| `departures FILE` | each route's departures, to check against the printed timetable |

`--max-wait` sets the waiting limit for `cards` and `expand`, and is 10 minutes by default. A wait
runs from the end of the walk to the onward departure, so it includes the safety margin. `--from` and
`--to` choose connections by route, for all but `departures`. FILE may be `-`, for standard input.

`--hours 7:00-9:30` makes `cards` and `expand` cover only the departures of the first route that leave
at or after 7:00, and before 9:30. Each card says so above its waiting limit. The two times are written
as in a timetable, with a hyphen and no spaces, and the second has to be later, so a card that runs
past midnight is `--hours 22:00-24:30`. The last connection and its warning are still the whole day's.

It exits with 1 for a mistake in the timetable, 2 for a bad command line or a file that can't be
read, 3 if output was lost, and 141 if a pipe's reader went away.

## The timetable

    # A line that starts with # is a comment. Indenting is optional.
    route Bus 12
      vehicle bus
      first 6:00
      every 20 until 9:00
      every 10 until 23:30

    route Harbour Ferry
      vehicle ferry
      first 6:35
      every 30 until 22:05
      then 24:15

    connect Bus 12 -> Harbour Ferry
      ride 14
      walk 4
      margin 2

- A route's times are at the stop where the passenger gets on. Each has to be later than the one
  before, so write times past midnight as 24:00 to 47:59.
- `every` gives the interval in minutes for a part of the day. The gap after a departure is the
  interval of the part that it leaves in. Nothing leaves after the last `until`. It's a mistake if a
  part lasts as long as its own interval, but the gap before it is so long that nothing leaves in it.
- `then` starts the service afresh, after a break. With no `every` below it, it's a single departure.
- `vehicle` is the card's word for a departure, and is optional.
- `ride`, `walk` and `margin` are whole minutes, and all three are required.

### Rides that change with the time of day

Beside its one plain `ride`, a connection may have any number of periods, anywhere among its lines:

    connect Bus 12 -> Harbour Ferry
      ride 14
      ride 22 from 7:00 until 9:30
      ride 22 from 16:00 until 18:30
      walk 4
      margin 2

Periods go by when a departure of the first route **leaves**, and not by when it arrives. One that
leaves at or after `from`, and before `until`, takes that ride, whether it's longer or shorter than the
plain one. So here the 9:20 takes 22 minutes, and the 9:30 takes 14.

Periods may touch. It's a mistake if one is written in any other form, if its `until` isn't later than
its `from`, if it overlaps another, or if the first route has no departure in it, as when 0:30 was
meant as 24:30.

`cards` and `expand` give each period a line below the waiting limit, unless none of its departures is
in `--hours`. `cycles` ends each stretch's heading with its ride, unless the stretch is too late. A
later bus can arrive before an earlier one, so the last connection's paragraph warns of each earlier
one that doesn't work, whatever the limit:

    The 18:30 leaves earlier but misses the last ferry.

## What's proved, and what's tested

These are proved for every timetable, waiting limit and choice of hours, with each departure taking the
ride in force when it leaves. The last column says where each proof stops.

| About | Proved | Only tested |
|-|-|-|
| Reading | In an accepted file, only blank lines and comments are skipped. Every other line gives its route or connection just the name, vehicle, time, minutes or period that it says, and there are no other routes, connections or periods. Each period has a departure and overlaps no other, which is checked on every file. Nothing goes to standard output from a file with a mistake in one of its lines. | Splitting each line into its keyword and the rest, once and in order, which is where these proofs start. That a good file is accepted, and that a refusal names the right line. |
| Departures | A route's departures are exactly those that its `first`, `every` and `then` lines give. They're in order, and none falls before the service starts, in a break or after it ends. A part of the day that lasts as long as its interval has a departure, which is checked on every file. | The printed list. |
| Cards | Each trip in an expanded card is between real departures, leaves the whole walk and the safety margin, catches the earliest departure that it safely can, has a wait within the limit, and leaves in the card's hours, if it has any. No departure in those hours that meets the limit is left out, repeated or out of order. A card's rules don't overlap, they begin and end on good departures, and those that count departures cover evenly spaced ones. No rule begins, ends or has an exception outside the hours. | The card's words, including the hours' line and which periods have one, and the rows of `expand`. That departures in the hours are grouped as if there were no others. That a rule's advice repeats no sooner than it says, and that each departure it names comes round again. That cards come out short has examples but no model. |
| The last connection | Every card has one whenever any departure of the day works, in its hours or not. It leaves the walk and the margin, it catches the earliest departure that it safely can, and no later one works. Each earlier departure either connects or is in the card's warning, and never both. None in the warning is recommended. | Its words and the warning's, and that it's printed apart from the rest. |
| Cycles | Each departure is in one stretch of the day, with its true ride and wait, or else is truly too late. In a stretch that has a cycle, departures are evenly spaced, and two have the same wait just when they're a whole number of cycles apart. A cycle is found wherever each route has three evenly spaced departures around the trip. | What `cycles` prints. That a stretch lasts for as long as both intervals and the ride do. |
| Crashes | No command can panic, on any input. That doesn't cover running out of memory. | Time, on the fullest possible day, with and without periods and hours. |

The options, including how `--hours` is read, and the exit codes, are only tested too.

Choosing a card's rules is only proved not to panic. Each rule is checked as the card is made, and
one that couldn't be worded truly is left out, which makes the card longer but not wrong. A test
checks that this doesn't happen on generated days.

The tests of printed pages read them back, and compare them with a minute-by-minute model of a
generated day. One follows each card as a passenger would, both by counting buses and by the clock,
and has to end up with exactly the good ones. Others write whole timetables in many layouts, and read
them back or spoil one line.
