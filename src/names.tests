import sim

test "only a visible letter or digit makes a name" {
  for name in ["a", "7", "時計", "ж", "٣", "\u{3164}a", "?!x"] {
    expect has_visible_letter_or_digit(name)
  }

  // The four Hangul fillers are letters, but invisible ones.
  for name in [
    "",
    "???",
    "\u{ad}",
    "\u{2800}",
    "\u{301}",
    "🕰",
    "\u{115f}\u{1160}\u{3164}\u{ffa0}",
  ] {
    expect not has_visible_letter_or_digit(name)
  }
}

// Each row has the ways to type one letter. No two rows are the same letter, though some look it.
const letters: List<List<Text>> = [
  ["e", "E"],
  ["ë", "Ë", "e\u{308}", "E\u{308}"],
  ["ệ", "Ệ", "e\u{323}\u{302}", "e\u{302}\u{323}", "Ê\u{323}"],
  ["е", "Е"],  // Cyrillic
  ["ß", "ẞ", "SS", "ss"],
  ["σ", "ς", "Σ"],
  ["한", "\u{1112}\u{1161}\u{11ab}"],
  ["o", "O"],
  ["0"],
  ["?"],
]

const gaps: List<Text> = [
  "",
  "",
  " ",
  "\u{a0}",
  "\u{3000}",
  "\u{ad}",
  "\u{34f}",
  "\u{200b}",
  "\u{200d}",
  "\u{3164}",
  "\u{fe0f}",
  "\u{e0041}",
]

type Letter = Int where 0 <= it < 10

// Types each letter in any of its ways, with any gaps between its characters.
fn type_out(word: [Letter]) -> Text {
  var typed = sim.one_of(gaps)
  for letter in word {
    for c in sim.one_of(letters[letter]).chars { typed.add("{c}{sim.one_of(gaps)}") }
  }

  typed
}

test "two names are the same just if they have the same letters, however they're typed" (
  word: List<Letter>,
  ending: Letter,
  other_ending: Letter,
) {
  (a, b) = (type_out(word + [ending]), type_out(word + [other_ending]))
  expect are_same(a, b) == (ending == other_ending)
  expect are_same(a, type_out(word + [ending]))
}
