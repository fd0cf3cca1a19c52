# Notes

## Rules that must always hold
1. A connection that I'm told to take leaves me my whole walk and the safety margin.
2. A card gives exactly the departures within my waiting limit: none that keeps me longer, and no
   good one left out.
3. I'm always told the last connection of the day that works, apart from the rest, and no later one
   works. Any departure before it either connects or is named in the card's warning, and never both.
4. The waits really do repeat after the cycle that `cycles` tells me, and no sooner. So does a rule's
   advice, after the minutes that its card gives.
5. A timetable that can't be understood is refused, with its line, and no advice is guessed from it.
6. Every recommendation, time, wait and cycle is true for the ride in force when my departure leaves.
7. `--hours` narrows a card's advice to exactly the good departures that leave in the hours, and no
   rule begins, ends or has an exception outside them. The last connection and its warning are the
   whole day's.
8. A rule never names a minute past the hour, to take or to avoid, that its exceptions overturn every
   time.

## Other rules

### Reading a timetable
- A timetable is one day's service, and doesn't wrap: a late bus never meets the next morning's first
  ferry. Times past midnight are printed as `0:20 (next day)`.
- If no departure falls on the boundary between two parts of the day, the interval changes after the
  next one. So after a 7:00, `every 60 until 7:30` and `every 10 until 9:00` give 8:00, 8:10 and so on.
- A `connect` may be given twice, or from a route to itself. Each gets its own card. A file with no
  `connect` line is a mistake for every command but `departures`.
- Any run of spaces in a name counts as one. Otherwise `connect` needs a route's name exactly, while
  `--from` and `--to` ignore case. If they match no connection, the command lists those that there
  are and exits with 2.
- A line ends with LF or CR LF. Any other line break inside one, such as a lone CR, is a mistake, even
  in a comment, since what follows it would look like a line and not be read as one.
- `#` only begins a comment at the start of a line. Later on it's part of a name or a vehicle, as in
  `Bus #12`, and after a number or a time it's a mistake.
- A `ride` line with more than one word after `ride` is read as a period, so a badly written one is
  refused at its own line. A period that holds the watch time of a night departure is refused only if
  the connection's periods have no other mistake, and of several such, the first in the file is.

### Cards
- A passenger takes the earliest onward departure that leaves the margin. One that leaves inside the
  margin counts as missed, and the wait runs to the next. A limit below the margin recommends nothing.
- A card with nothing to recommend, or no workable connection, says so and isn't an error.
- The last connection needn't meet the waiting limit, and the card says when its wait is over it. It's
  also in the advice if it meets the limit and leaves in the card's hours. So "No bus meets that
  waiting limit" may stand above a good last connection outside them.
- A pattern becomes a rule only if each departure that it names comes round again with no exception,
  and it's easier to remember than a list. It may only nearly repeat, since the advice is still exact.
  A bus every 10 minutes and a ferry every 29 can give "every third bus", which "repeats every 30
  minutes" for as long as the rule lasts, while `cycles` says that the waits take 290.
- A rule that counts buses counts those that it says to skip. Only "any bus" runs on through a change
  in the bus's frequency, but any rule may run on through a change of ride. If a rule skips a departure
  that misses the last onward one, its note says that in place of a wait.
- If a rule's exceptions overturn one of its minutes past the hour every time, it gives none of those
  minutes, and says only how often it repeats.
- Each period has its own line, in time order, even if its minutes are the same as the plain ride's or
  the next period's. The line names its first and last departures, or its only one, even those outside
  `--hours`. Only its departures decide whether `--hours` leaves it out, and not its own times or the
  last connection.

### Cycles
- There's no cycle in uneven departures, such as :20 and :40 past each hour. Their waits are listed as
  outside the regular service. The gap before a `then` is a break, unless it's the same as the gap
  before or after it.
- A stretch ends where the ride's minutes differ from one departure to the next, and not just because
  a period does. A "too late" stretch isn't split by a change of ride, and may be followed by
  departures that work.
