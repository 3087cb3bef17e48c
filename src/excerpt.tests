fn shown(message: Str, word: Str) -> Text {
  cut = of("Ann", message, ["absent", Text(word)])
  "{if cut.is_start_cut { "…" } else { "" }}{cut.text}{if cut.is_end_cut { "…" } else { "" }}"
}

test "a message of up to 120 characters is shown whole" {
  message = each(" Zürich\n", "{"é".repeat(114)}Zürich", "Zürich{"é".repeat(114)}")
  expect shown(message, "zurich") == message
}

test "a longer one is cut around the word, and what one side can't use goes to the other" {
  (long, half, most) = ("é".repeat(1_997), "é".repeat(57), "é".repeat(113))
  expect shown("{long}Zürich{long}", "zurich") == "…{half}Zürich{half}…"
  expect shown("(Zürich{long}", "zurich") == "(Zürich{most}…"
  expect shown("{long}Zürich)", "zurich") == "…{most}Zürich)"
}

test "a word that's too long to fit is shown from its start" {
  word = "x{"e".repeat(each(119, 120, 499))}"
  expect shown("See X{"É".repeat(499)}.", word) == "…X{"É".repeat(119)}…"
}

// Folding makes some of these longer and some shorter, and joins or drops the accents.
table Piece | text: Str {
  plain     | "s"
  capital   | "İ"
  sharp_s   | "ß"
  ligature  | "ﬃ"
  sigma     | "Σ"
  cyrillic  | "и"
  short_i   | "Й"
  breve     | "\u{306}"
  acute     | "\u{301}"
  vowel     | "\u{64e}"
  emoji     | "😀"
  space     | " "
  filler    | "Some words that take up nearly half of an excerpt. "
}

test "any word that a message has is in its excerpt" (pieces: List<Piece>) {
  message = pieces.map(it => it.text).join("")
  letters = text_search.fold(message).char_list()
  for at in 0..letters.size {
    for size in 1..=min(3, letters.size - at) {
      word = letters[at..at + size].map(it => "{it}").join("")
      cut = of("Ann", message, [copy word])
      expect message.contains(cut.text) and cut.text.char_count() == min(120, message.char_count())
      expect text_search.fold(cut.text).contains(word)
    }
  }
}
