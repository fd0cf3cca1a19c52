# Notes

## Open questions
- **Does the safety margin count as waiting?** Taken as yes, since the passenger spends it standing
  at the stop. So a limit below the margin recommends nothing.
- **When does an interval change, if no departure falls on the boundary?** Taken as after the next
  departure: the gap after a departure is the interval of the part of the day that it leaves in.
  So after a 7:00, `every 60 until 7:30` and `every 10 until 9:00` give 8:00, 8:10 and so on. The
  alternative is a departure on each boundary, here 7:30, 7:40, 7:50 too. A file is refused if a
  whole part would lose its service this way, and the alternative would accept it.
- **Must the last workable connection meet the waiting limit?** Taken as no. It only has to leave
  the walk and the margin, and the card says when its wait is over the limit.
- **Should `cycles` find a cycle in uneven departures, such as :20 and :40 past each hour?** Taken as
  no, since the spec gives each route an interval. It lists their waits as outside the regular
  service. The alternative is to search the waits themselves for a cycle.
- **May a card use a pattern that only nearly repeats?** Taken as yes, since its advice is still exact.
  A bus every 10 minutes and a ferry every 29 can give "every third bus", which "repeats every 30
  minutes" for as long as the rule lasts, while `cycles` says that the waits take 290. The alternative
  is to allow only the waits' own cycle, which would turn such rules into lists.
- **Is a `connect` that's given twice, or from a route to itself, a mistake?** Taken as no, since two
  could be for a quick and a slow walker. Each gets a card, with the same title. The alternative is to
  refuse them.

## Rules that must always hold
1. A connection that I'm told to take leaves me my whole walk and the safety margin.
2. A card gives exactly the departures within my waiting limit: none that keeps me longer, and no
   good one left out.
3. I'm always told the last connection that works, apart from the rest, and no later one works.
4. The waits really do repeat after the cycle that `cycles` tells me, and no sooner. So does a rule's
   advice, after the minutes that its card gives.
5. A timetable that can't be understood is refused, with its line, and no advice is guessed from it.

## Other rules
- A passenger takes the earliest onward departure that leaves the margin. One that leaves inside the
  margin counts as missed, and the wait runs to the next.
- A timetable is one day's service, and doesn't wrap: a late bus never meets the next morning's first
  ferry. Times past midnight are printed as `0:20 (next day)`.
- In `cycles`, the gap before a `then` is a break, unless it's the same as the gap before or after it.
- A card's rules don't overlap. One that counts buses covers only evenly spaced ones, and counts
  those that it says to skip. Only "any bus" runs on through a change in the bus's frequency.
- A pattern becomes a rule only if each departure that it names comes round again with no
  exception, and it's easier to remember than a list.
- The last connection is also in the card's advice, if it meets the limit.
- A card with nothing to recommend, or no workable connection, says so and isn't an error.
- Any run of spaces in a name counts as one. Otherwise `connect` needs a route's name exactly, while
  `--from` and `--to` ignore case. If they match no connection, the command lists those that there
  are and exits with 2.
- A line ends with LF or CR LF. Any other line break inside one, such as a lone CR, is a mistake, even
  in a comment, since what follows it would look like a line and not be read as one.
- `#` only begins a comment at the start of a line. Later on it's part of a name or a vehicle, as in
  `Bus #12`, and after a number or a time it's a mistake.
- A file with no `connect` line is a mistake for every command but `departures`.
