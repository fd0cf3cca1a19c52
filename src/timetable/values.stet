// Reads the times and the minutes in a line.
part of timetable

fn Line.time(self, word: Str) -> Time {
  clock.parse(word) else fail @mistake("expected a time from 0:00 to 47:59, but found `{word}`")
}

fn Line.time_after(self, earlier: Time, word: Str) -> Time {
  time = @time(word)
  if time <= earlier {
    fail @mistake("{word} isn't later than {clock.show(earlier)} (past midnight, 0:10 is 24:10)")
  }

  time
}

fn Line.interval(self, word: Str) -> Interval {
  if word.parse_digits(10) is some(minutes) and Interval.of(minutes) is some(interval) {
    return interval
  }

  fail @mistake("expected minutes from 1 to {clock.last_minute}, but found `{word}`")
}

fn Line.minutes(self, word: Str) -> Minutes {
  if word.parse_digits(10) is some(number) and Minutes.of(number) is some(minutes) {
    return minutes
  }

  fail @not_minutes(word)
}

fn Line.not_minutes(self, found: Str) -> Mistake {
  @mistake("expected minutes from 0 to {clock.last_minute}, but found `{found}`")
}
