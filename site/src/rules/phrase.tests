import ./grid { Area }
import ./samples { any_phrase, odd_phrases }

fn picture(phrase: Phrase) -> List<Text> {
  cells = phrase.grooves.map(groove => groove.cell)
  List.filled_by(phrase.height, y => {
    List.filled_by(phrase.width, x => if cells.has(Cell(x, y)) { "#" } else { "." }).join("")
  })
}

test "letters stand one tile apart" {
  phrase = Phrase("hi!")
  expect picture(phrase) == [
    "#...#.###..#",
    "#...#..#...#",
    "#...#..#...#",
    "#####..#...#",
    "#...#..#...#",
    "#...#..#....",
    "#...#.###..#",
  ]
  expect [0, 1, 2].map(letter => phrase.grooves.count(it => it.letter == letter)) == [17, 11, 6]
}

test "case, accents, curly marks and spare spaces are tidied away" {
  expect spell("  Zoë’s   café ❤️ ")
    == Spelling { text: "ZOE'S CAFE ♥", unknown: [], is_cut_short: false }
}

test "what can't be carved is reported" {
  expect spell("a%b%я") == Spelling { text: "AB", unknown: ['%', 'я'], is_cut_short: false }
  expect not spell("x".repeat(32)).is_cut_short
  expect spell("x".repeat(33)) == Spelling { text: "X".repeat(32), unknown: [], is_cut_short: true }
}

test "≠ isn't written as its opposite" {
  expect spell(each("yam ≠ spud", "yam =\u{338} spud"))
    == Spelling { text: "YAM SPUD", unknown: ['≠'], is_cut_short: false }
}

// Each pair is a mark that isn't in the alphabet, and one that's read the same way.
const stand_ins: List<Text> = ["‘'", "’'", "“\"", "”\"", "–-", "—-", "…...", "❤♥", "♡♥"]

// Returns what a letter has to be written as, whatever its case and accents.
fn required_spelling(character: Char) -> Text? {
  base = try unicode.nfd(unicode.lower("{character}")).chars.list().first()
  if base is 'a'..='z' { return "{base}".upper_ascii() }
  for pair in "øO łL đD ðD ħH æAE œOE þTH ßSS".words() {
    if pair.strip_prefix("{base}") is some(written) { return written }
  }

  none
}

// Types the character between two letters, and judges what the page would write and say.
fn is_spelled_honestly(character: Char) -> Bool {
  spelling = spell("Q{character}Q")
  written = spelling.text[1..spelling.text.size - 1]
  if character.is_space() { return written == " " and spelling.unknown.is_empty() }
  if required_spelling(character) is some(required) {
    return written == required and spelling.unknown.is_empty()
  }

  is_accent_or_unseen = unicode.is_default_ignorable(character)
    or unicode.category(character) is :nonspacing_mark | :enclosing_mark | :control
  if written.is_empty() { return spelling.unknown.is_empty() == is_accent_or_unseen }
  is_its_letter =
    unicode.is_letter(character) and unicode.nfkd(unicode.upper("{character}")).starts_with(written)
  spelling.unknown.is_empty()
    and (written == "{character}" or is_its_letter or stand_ins.has("{character}{written}"))
}

test "each character in Unicode is written as it reads, or named if a reader would miss it" {
  set_time_limit(120s)
  characters = List.filled_by(0x110000, code => code).filter_map(code => Char.of(code))
  assigned = characters.filter(it => unicode.category(it) != :unassigned)
  wrong = assigned.filter(it => not is_spelled_honestly(it))
  expect wrong.map(it => Int(it).hex(4)).join(" ") == ""
}

test "no accent that's typed after a letter changes how it's written" {
  for letter in "AaZzØøŁłĐđÐðĦħÆæŒœÞþẞß".chars {
    text = required_spelling(letter) else panic("it has no spelling")
    for code in 0x300..=0x36f {
      accent = Char.of(code) else panic("it isn't a character")
      expect spell("{letter}{accent}") == Spelling { text, unknown: [], is_cut_short: false }
    }
  }
}

test "lines break between words, and only a very long word is split" {
  expect Phrase("hot spud").lines == ["HOT SPUD"]
  expect Phrase("best spuds forever").lines == ["BEST SPUDS", "FOREVER"]
  expect Phrase("congratulations").lines == ["CONGRATULATIONS"]
  expect Phrase("abcdefghijklmnopqr").lines == ["ABCDEFGHIJKLMNOPQR"]
  expect Phrase("abcdefghijklmnopqrstuv").lines == ["ABCDEFGHIJK", "LMNOPQRSTUV"]
  expect Phrase(" ").grooves.is_empty()
}

fn expect_letters_apart(phrase: Phrase) {
  letter_at = Map.of(phrase.grooves, it => (it.cell, it.letter))
  expect letter_at.size == phrase.grooves.size
  for cell, letter in letter_at {
    expect 0 <= cell.x < phrase.width and 0 <= cell.y < phrase.height
    around = Area { left: cell.x, top: cell.y, right: cell.x, bottom: cell.y }.grown(1).cells()
    expect around.filter_map(it => letter_at.get(it)).all(it => it == letter)
  }
}

test "whatever is typed, no two letters touch" (typed: Text) { expect_letters_apart(Phrase(typed)) }

test "nor do they in a phrase that can all be carved" (seed: u32) {
  expect_letters_apart(Phrase(any_phrase(seed)))
}
