# Reviews

## 2027-01-07, at 370d7bc (after `--hours`)
**No bug found.**

### What I tried
- 20,000 random timetables, with breaks, times past midnight, ride periods, limits and hours that
  begin or end on a departure. All four commands agreed with a separate model, which followed each
  card's words by counting buses, by its minutes and by its times past the hour. The 275 with a part
  of the day that lost its service were refused.
- Badly written `--hours` and `--max-wait`, and `--hours` on the commands that don't take it.
- CR LF, a byte order mark, tabs, no-break spaces, UTF-16, names in other scripts or that look like
  keywords, a heading commented out, the same file twice, a link, a card as input, and a full disk.
- The fullest day took at most 1.1 s, with a high limit or scattered periods. 3,000 routes with 10,000
  connections took at most 2.2 s and about 450 MB.

### For the owner to decide
These follow the ticket or NOTES.md, or aren't ruled out by them, but could hurt a user. Worst first.

1. **Hours after midnight, written as on a watch, find no bus.** With a good bus every 30 minutes from
   22:00 until 25:30, `--hours 0:00-2:00` says "No bus meets that waiting limit" and exits with 0.
   `--hours 24:00-26:00` recommends four, which it shows as 0:00 to 1:30 (next day). A ride period with
   the same slip is refused with a hint. Should the card say when nothing leaves in its hours at all?
2. **The last connection may take a ride that the card doesn't give.** Add
   `ride 38 from 22:00 until 23:00` to the ferry connection in examples/harbour.txt, and use
   `--hours 7:00-9:30`. The card gives only "ride 14", and ends "the 22:30 bus, for the 23:15 ferry.
   You wait 3 minutes." That's true, but the card's own figures leave 27 minutes. Should that period's
   line stay?
3. **A second `--hours` silently replaces the first.** `--hours 7:00-9:30 --hours 16:00-18:00` gives a
   commuter only the evening, though the card does state its hours. `--hours x --hours 16:00-18:00` is
   accepted too, and a second `--to` also replaces the first. Should a repeat be refused?
4. **A night bus never meets the first morning ferry.** With a bus every 30 minutes from 23:00 until
   29:00, a ferry every 30 from 5:00 until 23:30, ride 10, walk 3 and margin 2, the last connection is
   the 23:00. The 4:30 (next day) would catch the next morning's 5:00. Is a warning wanted?
5. **An interval that changes between two departures can shift all the later ones.** `first 7:00`,
   `every 60 until 7:30` and `every 20 until 9:30` give 8:00, 8:20 and so on to 9:20. If 7:30, 7:50 and
   so on were meant, the card names buses that don't run. b15a532 records this rule as settled.
6. **A comment after a vehicle is printed.** `vehicle bus # the red one` gives "Take the 6:40 or every
   third bus # the red one after it". Should a `#` with a space on each side be refused?
