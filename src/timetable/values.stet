// Reads the times and the minutes in a line.
part of timetable

fn Line.time(self, word: Str) -> Time {
  clock.parse(word) else fail @mistake("expected a time from 0:00 to 47:59, but found `{word}`")
}

fn Line.time_after(self, earlier: Time, word: Str) -> Time {
  time = @time(word)
  if time <= earlier {
    fail @mistake("{word} isn't later than {clock.show(earlier)} (past midnight, 0:10 is 24:10)")
  }

  time
}

fn Line.minutes(self, word: Str, least: Minutes = 0) -> Minutes {
  number = word.parse_digits(10) else fail @not_minutes(word, least)
  if not (least <= number <= clock.last_minute) { fail @not_minutes(word, least) }
  number
}

fn Line.not_minutes(self, found: Str, least: Minutes = 0) -> Mistake {
  @mistake("expected minutes from {least} to {clock.last_minute}, but found `{found}`")
}
