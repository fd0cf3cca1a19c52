# Repeating Connection Cards

`connections` works out how the waits between two routes repeat, and condenses them into a card that
a passenger can remember. Build it with `stet release -o out/connections`.

    $ out/connections cards examples/harbour.txt --to "Harbour Ferry" --max-wait 10
    Bus 12 to Harbour Ferry
    =======================
    Wait at most 10 minutes (ride 14, walk 4, safety margin 2).

    * Take the 6:40 or every third bus after it, up to the 8:40.
        This repeats every 60 minutes: leave at :40 past the hour.
    * Take the 9:10 or every third bus after it, up to the 15:40.
        This repeats every 30 minutes: leave at :10 or :40 past the hour.
        Exception: don't take the 12:10. You'd wait 37 minutes for the 13:05
        ferry.
    * Take the 16:15 or every second bus after it, up to the 18:45.
        This repeats every 30 minutes: leave at :15 or :45 past the hour.

    Last connection: the 22:30 bus, for the 23:15 ferry. You wait 27
    minutes, which is over the limit.

| Command | Prints |
|-|-|
| `cards FILE` | a card for each connection |
| `expand FILE` | each departure that the cards recommend, with its times and its wait |
| `cycles FILE` | the cycle and the pattern of waits in each stretch of the day |
| `departures FILE` | each route's departures, to check against the printed timetable |

`--max-wait` sets the waiting limit for `cards` and `expand`, and is 10 minutes by default. A wait
runs from the end of the walk to the onward departure, so it includes the safety margin. `--from` and
`--to` choose connections by route, for all but `departures`. FILE may be `-`, for standard input.

It exits with 1 for a mistake in the timetable, 2 for a bad command line or a file that can't be
read, and 3 if output was lost.

## The timetable

    # A line that starts with # is a comment. Indenting is optional.
    route Bus 12
      vehicle bus
      first 6:00
      every 20 until 9:00
      every 10 until 23:30

    route Harbour Ferry
      vehicle ferry
      first 6:35
      every 30 until 22:05
      then 24:15

    connect Bus 12 -> Harbour Ferry
      ride 14
      walk 4
      margin 2

- A route's times are at the stop where the passenger gets on. Each has to be later than the one
  before, so write times past midnight as 24:00 to 47:59.
- `every` gives the interval in minutes for a part of the day. The gap after a departure is the
  interval of the part that it leaves in. Nothing leaves after the last `until`.
- `then` starts the service afresh, after a break. With no `every` below it, it's a single departure.
- `vehicle` is the card's word for a departure, and is optional.
- `ride`, `walk` and `margin` are whole minutes, and all three are required.

## What's proved, and what's tested

Given each route's departures, these are proved for every timetable and waiting limit:
- Each trip in an expanded card is between real departures, leaves the whole walk and the safety
  margin, and has a wait within the limit. No departure that meets the limit is left out.
- A card's last connection leaves the walk and the margin too, and no later departure does. A card
  has one whenever any departure works.
- The cycle of two intervals is the fewest departures that bring the routes into the same step again.

These are only tested, mostly against a minute-by-minute model on generated days:
- Reading the file, and turning intervals into departures.
- The printed words. A test follows each card's text as a passenger would, both by counting buses and
  by the clock, and has to end up with exactly the good ones.
- Dividing the day into stretches, and that the waits in each repeat at its cycle and no sooner.
- That cards come out short, which has examples but no model.
