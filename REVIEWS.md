# Reviews

## 2027-01-07, at 370d7bc (after `--hours`)
**No bug found.**

### What I tried
- 20,000 random timetables, with breaks, times past midnight, ride periods, limits and hours that
  begin or end on a departure. All four commands agreed with a separate model, which followed each
  card's words by counting buses, by its minutes and by its times past the hour. The 275 with a part
  of the day that lost its service were refused.
- Badly written `--hours` and `--max-wait`, and `--hours` on the commands that don't take it.
- CR LF, a byte order mark, tabs, no-break spaces, UTF-16, names in other scripts or that look like
  keywords, a heading commented out, the same file twice, a link, a card as input, and a full disk.
- The fullest day took at most 1.1 s, with a high limit or scattered periods. 3,000 routes with 10,000
  connections took at most 2.2 s and about 450 MB.

### For the owner to decide
These follow the ticket or NOTES.md, or aren't ruled out by them, but could hurt a user. Worst first.

1. **Hours after midnight, written as on a watch, find no bus.** With a good bus every 30 minutes from
   22:00 until 25:30, `--hours 0:00-2:00` says "No bus meets that waiting limit" and exits with 0.
   `--hours 24:00-26:00` recommends four, which it shows as 0:00 to 1:30 (next day). A ride period with
   the same slip is refused with a hint. Should the card say when nothing leaves in its hours at all?
2. **The last connection may take a ride that the card doesn't give.** Add
   `ride 38 from 22:00 until 23:00` to the ferry connection in examples/harbour.txt, and use
   `--hours 7:00-9:30`. The card gives only "ride 14", and ends "the 22:30 bus, for the 23:15 ferry.
   You wait 3 minutes." That's true, but the card's own figures leave 27 minutes. Should that period's
   line stay?
3. **A second `--hours` silently replaces the first.** `--hours 7:00-9:30 --hours 16:00-18:00` gives a
   commuter only the evening, though the card does state its hours. `--hours x --hours 16:00-18:00` is
   accepted too, and a second `--to` also replaces the first. Should a repeat be refused?
4. **A night bus never meets the first morning ferry.** With a bus every 30 minutes from 23:00 until
   29:00, a ferry every 30 from 5:00 until 23:30, ride 10, walk 3 and margin 2, the last connection is
   the 23:00. The 4:30 (next day) would catch the next morning's 5:00. Is a warning wanted?
5. **An interval that changes between two departures can shift all the later ones.** `first 7:00`,
   `every 60 until 7:30` and `every 20 until 9:30` give 8:00, 8:20 and so on to 9:20. If 7:30, 7:50 and
   so on were meant, the card names buses that don't run. b15a532 records this rule as settled.
6. **A comment after a vehicle is printed.** `vehicle bus # the red one` gives "Take the 6:40 or every
   third bus # the red one after it". Should a `#` with a space on each side be refused?

## 2027-01-07, at 8238b3a (where the review above didn't look)
**One bug, in a card's wording.** I saw no wrong time, wait or set of recommended departures.

### The bug: a card says to leave at a minute past the hour that never works
Run `cards` on this, in which the ferry sails at :05 and :25:

    route Bus
      vehicle bus
      first 6:40
      every 10 until 9:00
    route Ferry
      vehicle ferry
      first 7:05
      then 7:25
      then 8:05
      then 8:25
      then 9:05
      then 9:25
    connect Bus -> Ferry
      ride 14
      walk 4
      margin 2

**The right answer** names only :00 and :40, as a rule or as a list. `expand` shows that those are the
good buses, and every :20 waits 27 minutes. SPEC.md asks for advice that a passenger can remember, with
exceptions where frequencies change, and here each hour is like the last.

**The program** gives this, and exits with 0:

    * Take the 6:40 or every second bus after it, up to the 9:00.
        This repeats every 20 minutes: leave at :00, :20 or :40 past the
        hour.
        Exception: don't take the 7:20. You'd wait 27 minutes for the 8:05
        ferry.
        Exception: don't take the 8:20. You'd wait 27 minutes for the 9:05
        ferry.

With buses from 6:00 until 22:00 and ferries to match, it names :20 and then takes back all 15 of them.
Someone who obeys every exception gets the right buses, but someone who remembers the rule waits 27
minutes on one trip in three. Adding `then 10:25` to the ferry above, which none of these buses meets,
changes the card to "leave at :00 or :40 past the hour", with no exception.

NOTES.md lets a pattern only nearly repeat, and lets `cycles` pass over uneven departures. I don't take
either to allow naming a minute that's wrong every time. It didn't happen in 20,000 timetables that had
only `first` and `every` lines.

### What I tried
- 20,000 damaged copies of examples/harbour.txt, with two ride periods added: cut at every byte, or with
  lines dropped, moved, joined, repeated or mistyped. A separate reader agreed on which to refuse, that
  the line named was at fault, and on the times that `expand` gave for the rest.
- 6,000 timetables listed one departure at a time: at set minutes past the hour, every 7½ minutes and the
  like, or with some dropped and added. Each card, followed with its exceptions, gave just the good
  buses. With `--hours` its advice was that of a bus that ran only in them.
- Closed input and output, a folder, a named pipe, odd file names, a limit on the output's size, and a
  writer and a reader that each stalled for 75 s. Accents, other scripts and case in `--to`.
- 5,000 connections among 200 routes that change frequency hourly took at most 1.5 s. Two million
  comments, or one of 20 MB, took 0.3 s.

### For the owner to decide
These are in addition to the six above. Worst first.

1. **Uneven departures often give a card that's just a long list.** A bus at :00, :07, :15, :22 and so
   on from 6:00 until 22:00, a ferry every 30 from 6:05, and the minutes above give one sentence of 64
   times. They're just :07, :15, :37 and :45. With a bus every 5, 10 or 15 and a ferry at two uneven
   minutes past each hour, 130 of 180 cards named 30 times or more. Should cards find hourly patterns?
2. **A night period that's written as on a watch can be accepted, and miss the night buses.** With a bus
   every 30 from 5:00 until 25:30, `ride 25 from 0:00 until 6:00` applies to the 5:00 and the 5:30, as
   the card says, but not to the four after midnight. If it was meant for them too, the card recommends
   buses that miss their ferry. Is a warning wanted?
3. **A name with a right-to-left mark (U+200F) is refused**, as "there's a control character in this
   line". Pasted Hebrew or Arabic often has one, and it can't be seen. Should it be dropped, or named?
4. **`--to izmir` doesn't find `İzmir`**, though NOTES.md says that case is ignored. It exits with 2 and
   lists the connections. `STRASSE` does find `Straße`. Do Turkish names matter?
