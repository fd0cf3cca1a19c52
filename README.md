# Repeating Connection Cards

`connections` works out how the waits between two routes repeat, and condenses them into a card that
a passenger can remember. Build it with `stet release -o out/connections`.

    $ out/connections cards examples/harbour.txt --to "Harbour Ferry" --max-wait 10
    Bus 12 to Harbour Ferry
    =======================
    Wait at most 10 minutes (ride 14, walk 4, safety margin 2).

    * Take the 6:40 or every third bus after it, up to the 8:40.
        This repeats every 60 minutes: leave at :40 past the hour.
    * Take the 9:10 or every third bus after it, up to the 15:40.
        This repeats every 30 minutes: leave at :10 or :40 past the hour.
        Exception: don't take the 12:10. You'd wait 37 minutes for the 13:05
        ferry.
    * Take the 16:15 or every second bus after it, up to the 18:45.
        This repeats every 30 minutes: leave at :15 or :45 past the hour.

    Last connection: the 22:30 bus, for the 23:15 ferry. You wait 27
    minutes, which is over the limit.

| Command | Prints |
|-|-|
| `cards FILE` | a card for each connection |
| `expand FILE` | each departure that the cards recommend, with its times and its wait |
| `cycles FILE` | the cycle and the pattern of waits in each stretch of the day |
| `departures FILE` | each route's departures, to check against the printed timetable |

`--max-wait` sets the waiting limit for `cards` and `expand`, and is 10 minutes by default. A wait
runs from the end of the walk to the onward departure, so it includes the safety margin. `--from` and
`--to` choose connections by route, for all but `departures`. FILE may be `-`, for standard input.
Giving an option twice is a bad command line, even with the same value.

`--hours 7:00-9:30` makes `cards` and `expand` cover only the departures of the first route that leave
at or after 7:00, and before 9:30. Each card says so above its waiting limit. The two times are written
as in a timetable, with a hyphen and no spaces, and the second has to be later, so a card that runs
past midnight is `--hours 22:00-24:30`. The last connection and its warning are still the whole day's.

Hours don't wrap, so `--hours 0:00-6:00` never covers the 24:30. If the first route has no departure in
them, the card says "No bus leaves in those hours", whatever the limit. If they hold the watch time of a
night departure (see below), it goes on to say how to write times past midnight.

Where the first route is evenly spaced and its good departures repeat each hour, a card uses a rule if
that's easier to remember than a list, however the onward route is spaced. A first route that's itself
uneven, such as one at :00, :07, :15 and :22, may still give a list. So may one whose interval doesn't
divide an hour, such as 40 minutes, since its departures aren't the same each hour.

It exits with 1 for a mistake in the timetable, 2 for a bad command line or a file that can't be
read, 3 if output was lost, and 141 if a pipe's reader went away.

## The timetable

    # A line that starts with # is a comment. Indenting is optional.
    route Bus 12
      vehicle bus
      first 6:00
      every 20 until 9:00
      every 10 until 23:30

    route Harbour Ferry
      vehicle ferry
      first 6:35
      every 30 until 22:05
      then 24:15

    connect Bus 12 -> Harbour Ferry
      ride 14
      walk 4
      margin 2

- A route's times are at the stop where the passenger gets on. Each has to be later than the one
  before, so write times past midnight as 24:00 to 47:59.
- `every` gives the interval in minutes for a part of the day. The gap after a departure is the
  interval of the part that it leaves in. Nothing leaves after the last `until`. It's a mistake if a
  part lasts as long as its own interval, but the gap before it is so long that nothing leaves in it.
- `then` starts the service afresh, after a break. With no `every` below it, it's a single departure.
- `vehicle` is the card's word for a departure, and is optional.
- `ride`, `walk` and `margin` are whole minutes, and all three are required.

### Rides that change with the time of day

Beside its one plain `ride`, a connection may have any number of periods, anywhere among its lines:

    connect Bus 12 -> Harbour Ferry
      ride 14
      ride 22 from 7:00 until 9:30
      ride 22 from 16:00 until 18:30
      walk 4
      margin 2

Periods go by when a departure of the first route **leaves**, and not by when it arrives. One that
leaves at or after `from`, and before `until`, takes that ride, whether it's longer or shorter than the
plain one. So here the 9:20 takes 22 minutes, and the 9:30 takes 14.

Periods may touch. It's a mistake if one is written in any other form, if its `until` isn't later than
its `from`, if it overlaps another, or if the first route has no departure in it, as when 0:30 was
meant as 24:30.

A departure of the first route is a *night* one if it's at 24:00 or later, and less than 24 hours after
that route's first. Its *watch time* is 24 hours earlier. It's a mistake if a night departure is in no
period while its watch time is in one, since the file can't say which ride was meant. So with a bus
from 5:00 until 25:30, `ride 25 from 0:00 until 6:00` is refused. Add `ride 25 from 24:00 until 26:00`
if the night buses are slow too, or begin the period at 5:00 if they aren't.

`cards` and `expand` give each period a line below the waiting limit, unless none of its departures is
in `--hours`. `cycles` ends each stretch's heading with its ride, unless the stretch is too late. A
later bus can arrive before an earlier one, so the last connection's paragraph warns of each earlier
one that doesn't work, whatever the limit:

    The 18:30 leaves earlier but misses the last ferry.

## What's proved, and what's tested

The proofs hold for every timetable, waiting limit and choice of hours, with each departure taking the
ride in force when it leaves. They're about the answers that the program works out. **Printing those
answers is only tested**: a card's words, which periods get a line, the reason that an empty card gives,
the last connection having its own paragraph, and what `expand`, `cycles` and `departures` show. So are
reading the options, choosing which connections to show, and the exit codes.

| About | Proved | Only tested |
|-|-|-|
| Reading | In an accepted file, only blank lines and comments are skipped. Every other line gives its route or connection just the name, vehicle, time, minutes or period that it says, and there are no other routes, connections or periods. Each period has a departure, overlaps no other, and doesn't hold the watch time of a night departure that's in no period, which is checked on every file. Nothing goes to standard output from a file that's refused. | Splitting the lines into keywords and values, with none repeated or reordered. That a good file is accepted. That every kind of mistake is refused, such as an `until` that's earlier than the one above it, and that the refusal names the right line. |
| Departures | A route's departures are exactly those that its `first`, `every` and `then` lines give. They're in order, and none falls before the service starts, in a break or after it ends. A part of the day that lasts as long as its interval has a departure, which is checked on every file. | |
| Cards | A card recommends exactly the departures that meet the waiting limit and leave in its hours, if it has any. Expanding it gives each of them once, in order. Each trip leaves the whole walk and the safety margin, and catches the earliest onward departure that it safely can. | |
| A card's rules | Rules don't overlap, and each begins and ends on a recommended departure. One that counts buses, as in "every third bus", covers only evenly spaced ones. No rule begins, ends or has an exception outside the hours. | That a rule's advice repeats no sooner than it says, and that each departure that it names comes round again. That `--hours` groups its departures as if there were no others. That a card is no harder to remember than an hourly rule, where one fits. Otherwise, that cards come out short is tested only on examples. |
| The last connection | Every card has one whenever any departure of the day works, in its hours or not. It leaves the walk and the margin, it catches the earliest onward departure that it safely can, and no later one works. Each earlier departure either connects or is in the card's warning, and never both. None in the warning is recommended. | |
| Cycles | Each departure is in one stretch of the day, with its true ride and wait, or else is truly too late. In a stretch that has a cycle, departures are evenly spaced, and two have the same wait just when they're a whole number of cycles apart. A cycle is found wherever each route has three evenly spaced departures around the trip. | That a stretch lasts for as long as both intervals and the ride do. |
| Crashes | No command can crash, on any input, unless it runs out of memory. | Speed, on the fullest possible day, with and without periods and hours. |

What's proved of a card's rules holds because each is checked as the card is made. One that fails the
check is left out and its departures are listed one by one, so the card is longer but not wrong. A test
checks that this doesn't happen on generated days.

A rule's minutes past the hour are checked on every card too. That's proved to leave none to take at
which all the rule's departures are bad, and none to avoid at which they're all good.

The tests of printed pages read them back, and compare them with a minute-by-minute model of a
generated day. One follows each card as a passenger would, both by counting buses and by the clock,
and has to end up with exactly the good ones. Others write whole timetables in many layouts, and read
them back or spoil one line.
