// The claims about documents take `same_words` as it is, so these tests are all that check it.
test same_words {
  "Hansa Tee GmbH", " HANSA  tee\tgmbh\n" => true
  "Müller", "MÜLLER"                      => true
  "Müller", "Muller"                      => false
  "Hansa Tee", "HansaTee"                 => false
  "Hansa Tee", "Tee Hansa"                => false
  "Hansa Tee", "Hansa Tee GmbH"           => false
  "Pte Ltd", "Pte. Ltd."                  => false
  "KG", "KGS"                             => false
  "M²", "M³"                              => false
}

// Text that's pasted from a PDF or typed on a Chinese keyboard has other spaces than ASCII's.
test "any kind of space parts two words" {
  space = each("\u{a0}", "\u{202f}", "\u{2009}", "\u{3000}", "\u{2028}", " \u{a0}")
  expect same_words("Metric tons", "METRIC{space}TONS")
  expect Measure("TEA", "Metric tons") == Measure("TEA", "METRIC{space}TONS")
}

type Word = tea | tee | t | ea | kg | kg2
data Typed { word: Word, is_in_capitals: Bool, is_spaced: Bool }

fn written(words: [Typed]) -> Text {
  words
    .map(each => {
      word: Text = if each.is_in_capitals { each.word.name.upper_ascii() } else { each.word.name }
      if each.is_spaced { " {word}\n" } else { word }
    })
    .join(" ")
}

type Phrase = List<Typed> where it.size <= 3

test "two phrases or units are the same just when they have the same words" (a: Phrase, b: Phrase) {
  is_same = a.map(each => each.word) == b.map(each => each.word)
  expect same_words(written(a), written(b)) == is_same
  expect (Measure("TEA", written(a)) == Measure("TEA", written(b))) == is_same
  expect same_words(written(a), a.map(each => each.word.name).join(" "))
}

test decimal_places {
  "USD" => 2
  "JPY" => 0
  "VND" => 0
  "KWD" => 3
}
