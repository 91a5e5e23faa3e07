// Turns what someone typed into lines of grooves.
import unicode
import ./alphabet { Glyph, letter_height }
import ./grid { Cell }

pub const max_characters = 32

const longest_word = 16
const letter_gap = 1
const line_gap = 2

// One tile's worth of a letter's stroke. `letter` is a position in the phrase's `letters`.
pub data Groove { cell: Cell, letter: Int }

pub type Phrase {
  pub readonly text: Text,
  pub readonly lines: List<Text>,
  // The characters that have grooves, in reading order.
  pub readonly letters: List<Char>,
  pub readonly grooves: List<Groove>,
  pub readonly width: Int,
  pub readonly height: Int,
}
  claim @height >= letter_height

// What can be carved of some typed text, and what had to be left out.
pub data Spelling { text: Text, unknown: List<Char>, is_cut_short: Bool }

pub fn spell(typed: Str) -> Spelling {
  var known = "", unknown = List<Char>()
  for character in typed.chars {
    plain = plain_form(character)
    if plain.chars.list().all(part => alphabet.glyph(part) is not none) {
      known.add(plain)
    } else if not unknown.has(character) {
      unknown.push(character)
    }
  }

  tidy = known.words().list().join(" ")
  text = first_characters(tidy, max_characters)
  Spelling { text: text.trim(), unknown, is_cut_short: text != tidy }
}

pub fn first_characters(text: Str, count: Size) -> Text {
  characters = text.chars.list()
  text_of(characters[..min(count, characters.size)])
}

fn text_of(characters: [Char]) -> Text { characters.map(character => "{character}").join("") }

// Returns the capital without its accents, or the plain mark that a fancy one stands for.
fn plain_form(character: Char) -> Text {
  match character {
    '‘' | '’' => "'"
    '“' | '”' => "\""
    '–' | '—' => "-"
    '…' => "..."
    '❤' | '♡' => "♥"
    '\t' | '\n' | '\u{a0}' => " "
    else => {
      parts = unicode.nfd(unicode.upper("{character}")).chars.list()
      text_of(parts.filter(part => unicode.char_width(part) > 0))
    }
  }
}

// Lays the text out in centered lines, with the top left corner of the whole at (0, 0).
pub fn Phrase.new(typed: Str) -> Phrase {
  text = spell(typed).text
  lines = best_lines(text)
  width = widest(lines)
  var letters = List<Char>(), grooves = List<Groove>()
  for row, line in lines {
    var corner = Cell((width - line_width(line)) / 2, row * (letter_height + line_gap))
    for character in line.chars {
      glyph = known_glyph(character)
      for cell in glyph.cells {
        grooves.push(Groove { cell: corner.plus(cell), letter: letters.size })
      }

      if character != ' ' { letters.push(character) }
      corner.x += glyph.width + letter_gap
    }
  }

  height = max(lines.size, 1) * (letter_height + line_gap) - line_gap
  Phrase { text, lines, letters, grooves, width, height }
}

// The cellar grows to hold the phrase, so the letters look largest when it needs to grow least.
// A cellar that's tall enough for one line is about 58 tiles wide inside, and each further line
// adds 12. Ties go to the narrowest wrapping, which has the most even lines.
fn best_lines(text: Str) -> List<Text> {
  words = text.words().list().flat_map(word => break_word(word))
  wrappings = List.filled_by(20, step => wrap(words, step * 6)).filter(it => reads_as(it, text))
  wrappings.min_by(lines => max(widest(lines), 46 + 12 * lines.size)) else [text]
}

// A wide wrapping can put both halves of a broken word on one line, with a space between them.
fn reads_as(lines: [Text], text: Str) -> Bool {
  var rest = text
  for line in lines { rest = (rest.strip_prefix(line) else return false).trim() }
  rest.is_empty()
}

fn break_word(word: Str) -> List<Text> {
  characters = word.chars.list()
  if characters.size <= longest_word { return [word] }
  half = characters.size / 2
  [text_of(characters[..half]), text_of(characters[half..])]
}

fn wrap(words: [Text], width: Int) -> List<Text> {
  var lines = List<Text>()
  for word in words {
    if lines.last() is some(line) and line_width("{line} {word}") <= width {
      lines[lines.size - 1].add(" {word}")
    } else {
      lines.push(word)
    }
  }

  lines
}

fn widest(lines: [Text]) -> Int { lines.map(line => line_width(line)).max() else 0 }

fn line_width(line: Str) -> Int {
  line.chars.list().sum(character => known_glyph(character).width + letter_gap) - letter_gap
}

fn known_glyph(character: Char) -> Glyph {
  alphabet.glyph(character) else panic("spell leaves only characters that have a glyph")
}
