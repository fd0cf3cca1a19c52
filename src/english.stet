// Lists, numbers and capitals in English. Nothing here knows about timetables.

pub fn one_of(choices: [Text]) -> Text {
  proved require choices.size > 0

  listed(choices, "or")
}

pub fn all_of(items: [Text]) -> Text {
  proved require items.size > 0

  listed(items, "and")
}

fn listed(items: [Text], conjunction: Str) -> Text {
  proved require items.size > 0

  last = items.size - 1
  if last == 0 { items[0] } else { "{items[..last].join(", ")} {conjunction} {items[last]}" }
}

const small_ordinals: List<Text> = [
  "first", "second", "third", "fourth", "fifth", "sixth", "seventh", "eighth", "ninth", "tenth",
]

pub fn ordinal(number: Size) -> Text {
  if small_ordinals.get(number - 1) is some(word) { return word }
  suffix = match (number / 10 % 10, number % 10) {
    (1, _) => "th"
    (_, 1) => "st"
    (_, 2) => "nd"
    (_, 3) => "rd"
    else => "th"
  }

  "{number}{suffix}"
}

pub fn capitalized(sentence: Str) -> Text {
  initial = sentence.first_bytes(1)
  "{initial.upper_ascii()}{sentence.trim_prefix(initial)}"
}

expect capitalized("the 9:10 is late") == "The 9:10 is late"
expect one_of(["a"]) == "a"
expect one_of(["a", "b"]) == "a or b"
expect all_of(["a", "b", "c"]) == "a, b and c"

test "ordinals" {
  expect [2, 10, 11, 12, 13, 21, 22, 23, 30, 111].map(number => ordinal(number)).join(" ")
    == "second tenth 11th 12th 13th 21st 22nd 23rd 30th 111th"
}
