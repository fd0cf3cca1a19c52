# Notes

## Open questions
- **Does the safety margin count as waiting?** Taken as yes, since the passenger spends it standing
  at the stop. So a limit below the margin recommends nothing.
- **When does an interval change, if no departure falls on the boundary?** Taken as after the next
  departure: the gap after a departure is the interval of the part of the day that it leaves in.
- **Must the last workable connection meet the waiting limit?** Taken as no. It only has to leave
  the walk and the margin, and the card says when its wait is over the limit.

## Rules that must always hold
1. A connection that I'm told to take leaves me my whole walk and the safety margin.
2. A card gives exactly the departures within my waiting limit: none that keeps me longer, and no
   good one left out.
3. I'm always told the last connection that works, apart from the rest, and no later one works.
4. The waits really do repeat after the cycle that I'm told, and no sooner.
5. A timetable that can't be understood is refused, with its line, and no advice is guessed from it.
