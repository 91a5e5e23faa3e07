// Reads the words back from a finished race, knowing only where its tiles lie and the alphabet.
import ./alphabet
import ./grid { Cell }
import ./ration { Rivals }
import ./samples { any_phrase, heap, odd_phrases, stage }
import ./setup { Setup, Spot }

fn lines_written_in(setup: Setup) -> List<Text> {
  staged = stage(setup)
  panel = staged.cellar.panel
  steps = staged.race.plants.flat_map(plant => plant.root + plant.lettering + plant.climb)
  tiles = steps.map(step => step.to).filter(cell => panel.has(cell))
  expect tiles.all(cell => panel.grown(-2).has(cell))

  // A line is 7 tiles tall, and any tile in the 2 rows below it is read along with it.
  var lines = List<Text>()
  for top in panel.top + 2..panel.bottom by 9 {
    line = tiles.filter(it => top <= it.y < top + 9).map(it => Cell(it.x, it.y - top))
    lines.push(read_line(line.sorted_by(it => it.x)))
  }

  lines
}

// An empty column ends a letter, and four end a word.
fn read_line(tiles: [Cell]) -> Text {
  var line = "", letter = List<Cell>()
  for tile in tiles {
    gap = tile.x - (letter.last() else tile).x - 1
    if gap >= 1 { line.add(read_letter(replace(edit letter, []))) }
    if gap >= 4 { line.add(" ") }
    letter.push(tile)
  }

  line + read_letter(letter)
}

fn read_letter(tiles: [Cell]) -> Text {
  for character in "ABCDEFGHIJKLMNOPQRSTUVWXYZ0123456789!?.,':-+=/()&#@♥".chars {
    glyph = alphabet.glyph(character) else panic("it isn't in the alphabet")
    if glyph.cells.size == tiles.size and shape(glyph.cells) == shape(tiles) {
      return "{character}"
    }
  }

  "<unreadable>"
}

fn shape(cells: [Cell]) -> Set<Cell> {
  left = cells.map(it => it.x).min() else 0
  Set.of(cells.map(it => Cell(it.x - left, it.y)))
}

data Piece { row: Int, text: Text }

// Lines break at spaces, or once inside a word of over 20 characters. A " looks just like two 's.
fn expect_legible(setup: Setup) {
  var found = List<Piece>()
  for row, line in lines_written_in(setup) {
    for text in line.split(' ') { found.push(Piece { row, text }) }
  }

  for word in setup.phrase.words() {
    expect not found.is_empty()
    var written = found.remove(0)
    if word.char_count() > 20 {
      expect found.first()?.row == written.row + 1
      written.text.add(found.remove(0).text)
    }

    expect written.text == word.replace("\"", "''")
  }

  expect found.is_empty()
}

test "the finished tiles read as the words that were typed" (
  seed: u32,
  rivals: Rivals,
  spot: Spot,
) {
  set_time_limit(120s)
  expect_legible(heap(any_phrase(seed), rivals, spot))
}

test "so they do for the oddest phrases" {
  expect_legible(heap(odd_phrases[each(0..odd_phrases.size)], 5, Spot { x: 999, y: 999 }))
}

test "and for a word of any length, alone or among others" {
  set_time_limit(120s)
  word = "IT'S-A-GREAT-GREAT-GRANDMOTHER!!"[..each(1..=32)]
  sentence = "MY {word} IS 90"
  expect_legible(heap(each(word, sentence.first_bytes(32)), 2, Spot { x: 0, y: 0 }))
}

test "every character can be read back, however it's typed" {
  (typed, expected) = each(
    ("abcdefg hijklm nopqrst uvwxyz", "ABCDEFG HIJKLM NOPQRST UVWXYZ"),
    ("0123456789 !?.,'\" :-+=/()&#@♥", "0123456789 !?.,''' :-+=/()&#@♥"),
    ("“Straße”—déjà\u{a0}vu… 🥔 ♡", "''STRASSE''-DEJA VU... ♥"),
  )
  expect lines_written_in(heap(typed, 2, Spot { x: 0, y: 0 })).join(" ") == expected
}

test "a long word of narrow marks gets no space that wasn't typed" {
  typed = each("YES!!!!!!!!!!!!!!!!", "WAIT............. WHAT", ".".repeat(17) + " .........")
  expect_legible(heap(each("", "....") + typed, 2, Spot { x: 0, y: 0 }))
}

test "long words are read back from the lines that they belong on" {
  (typed, expected) = each(
    ("Congratulations!!", "CONGRATULATIONS!!"),
    ("Happy 90th great-grandmother", "HAPPY | 90TH | GREAT-GRANDMOTHER"),
    ("Supercalifragilistic", "SUPERCALIFRAGILISTIC"),
    ("Supercalifragilistic!", "SUPERCALIF | RAGILISTIC!"),
  )
  expect lines_written_in(Setup { ..Setup.opening(), phrase: typed }).join(" | ") == expected
}

test "friends' names are read back with no letter missing" {
  (typed, expected) = each(
    ("Søren & Łukasz", "SOREN & LUKASZ"),
    ("Đorđe, Þór, cœur, Ǽ", "DORDE, THOR, COEUR, AE"),
    ("Søren Ж", "SOREN"),
  )
  expect lines_written_in(Setup { ..Setup.opening(), phrase: typed }).join(" ") == expected
}

test "a word of æ is measured by its As and Es" {
  (count, expected) = each(
    (10, "AEAEAEAEAEAEAEAEAEAE"),
    (11, "AEAEAEAEAEA | EAEAEAEAEAE"),
    (17, "AEAEAEAEAEAEAEAE | AEAEAEAEAEAEAEAE"),
  )
  setup = Setup { ..Setup.opening(), phrase: "æ".repeat(count) }
  expect lines_written_in(setup).join(" | ") == expected
}
