// Picks sentences, times and numbers out of printed pages, for the tests that read them back.

pub fn sentences(card: Str) -> List<Text> {
  unwrapped = card.words().list().join(" ").replace("* ", "")
  unwrapped.trim_suffix(".").split_text(". ").map(sentence => "{sentence}")
}

pub fn times_in(sentence: Str) -> List<Int> {
  words = sentence.replace(" (next day)", "+").replace(",", "").words().map(word => "{word}")
  words.filter_map(word => {
    (hour, minute) = word.trim_suffix("+").cut(':')
    day = if word.ends_with("+") { 1440 } else { 0 }
    day + (try hour.to_int()) * 60 + (try (try minute).to_int())
  })
}

fn word_after(marker: Str, sentence: Str) -> Text {
  rest = sentence.cut_text("{marker} ").1 else panic("no `{marker}` in: {sentence}")
  "{rest.cut(' ').0}"
}

pub fn number_after(marker: Str, sentence: Str) -> Int {
  word = word_after(marker, sentence).replace(",", "")
  spelled = "zeroth first second third fourth fifth sixth seventh eighth ninth tenth".words().list()
  spelled.find(word) else word.trim_chars(ascii_set("stndrh")).to_int() else panic("{word}?")
}
