// Turns what someone typed into lines of grooves.
import unicode
import ./alphabet { Glyph, letter_height }
import ./grid { Cell }

pub const max_characters = 32
pub const longest_word = 20

const letter_gap = 1
const line_gap = 2

// One tile's worth of a letter's stroke. `letter` is a position in the phrase's `letters`.
pub data Groove { cell: Cell, letter: Int }

// A character, and the top left corner of the place where it's carved.
pub type Letter {
  pub readonly character: Char,
  pub readonly glyph: Glyph,
  pub readonly corner: Cell,
}
  claim alphabet.glyph(@character) == @glyph and not @glyph.cells.is_empty()

pub spec fn Letter.has_stroke_at(self, x: Int, y: Int) -> Bool {
  any cell in @glyph.cells { x == @corner.x + cell.x and y == @corner.y + cell.y }
}

// The other is further along the line or on a later one, with a clear column or row in between.
pub spec fn Letter.comes_before(self, other: Letter) -> Bool {
  (@corner.y == other.corner.y and @corner.x + @glyph.width < other.corner.x)
    or @corner.y + letter_height < other.corner.y
}

spec fn are_in_reading_order(letters: [Letter]) -> Bool {
  every later in 0..letters.size {
    every earlier in 0..later { letters[earlier].comes_before(letters[later]) }
  }
}

// Every stroke of every letter has its grooves, and there are no others.
spec fn are_carved(letters: [Letter], grooves: [Groove]) -> Bool {
  (every i, letter in letters {
    every cell in letter.glyph.cells {
      any it in grooves {
        it.letter == i
          and it.cell.x == letter.corner.x + cell.x
          and it.cell.y == letter.corner.y + cell.y
      }
    }
  })
    and every it in grooves {
      0 <= it.letter < letters.size and letters[it.letter].has_stroke_at(it.cell.x, it.cell.y)
    }
}

spec fn is_mark(code: Int) -> Bool { code is not (9 | 10 | 12 | 13 | 32) }

// The text's code points, less ASCII's white space.
pub spec fn without_spaces(text: [u8]) -> List<Int> { utf8_chars(text).filter(is_mark) }

pub type Phrase {
  pub readonly text: Text,
  pub readonly lines: List<Text>,
  pub readonly letters: List<Letter>,
  pub readonly grooves: List<Groove>,
  pub readonly width: Int,
  pub readonly height: Int,
}
  claim @height >= letter_height
  // Every character of the text has a letter, in order, and every letter has its grooves.
  claim @letters.map(it => Int(it.character)) == without_spaces(@text)
  claim are_in_reading_order(@letters) and are_carved(@letters, @grooves)
  claim every it in @grooves { 0 <= it.cell.x < @width and 0 <= it.cell.y < @height }

// What can be carved of some typed text, and what had to be left out.
pub data Spelling { text: Text, unknown: List<Char>, is_cut_short: Bool }

pub fn Spelling.has_broken_word(self) -> Bool {
  claim result == any word in @text.words().list() { word.char_count() > 20 }

  @text.words().list().any(word => break_word(word).size > 1)
}

pub fn spell(typed: Str) -> Spelling {
  var known = "", unknown = List<Char>()
  for character in unicode.nfc(typed).chars {
    plain = plain_form(character)
    if plain.chars.list().all(part => alphabet.glyph(part) is not none) {
      known.add(plain)
    } else if not unknown.has(character) {
      unknown.push(character)
    }
  }

  tidy = known.words().list().join(" ")
  text = first_characters(tidy, max_characters)
  Spelling { text: text.trim(), unknown, is_cut_short: text != tidy }
}

pub fn first_characters(text: Str, count: Size) -> Text {
  characters = text.chars.list()
  text_of(characters[..min(count, characters.size)])
}

fn text_of(characters: [Char]) -> Text { characters.map(character => "{character}").join("") }

// Returns the capital without its accents, or the plain mark that a fancy one stands for.
fn plain_form(character: Char) -> Text {
  match character {
    '‘' | '’' => "'"
    '“' | '”' => "\""
    '–' | '—' => "-"
    '…' => "..."
    '❤' | '♡' => "♥"
    // To Unicode this is = with an accent.
    '≠' => "≠"
    _ if character.is_space() => " "
    else => {
      parts = unicode.nfd("{character}").chars.list()
      capital = unicode.upper(text_of(parts.filter(part => not is_dropped_quietly(part))))
      respelling(capital) else capital
    }
  }
}

// To Unicode these are letters of their own, with no plainer parts.
table respelling(capital: Str) -> Text? {
  "Ø"        => "O"
  "Ł"        => "L"
  "Đ" or "Ð" => "D"
  "Ħ"        => "H"
  "Æ"        => "AE"
  "Œ"        => "OE"
  "Þ"        => "TH"
  "ẞ"        => "SS"
  else       => none
}

// Nobody needs to be told of an accent, or of a character that can't be seen.
fn is_dropped_quietly(character: Char) -> Bool {
  unicode.category(character) is :nonspacing_mark | :enclosing_mark | :control
    or unicode.is_default_ignorable(character)
}

// Lays the text out in centered lines, with the top left corner of the whole at (0, 0).
pub fn Phrase.new(typed: Str) -> Phrase {
  claim result.text == spell(typed).text

  // Lines break only between words, or between the halves of a long one.
  spec words = result.text.words().list()
  claim result.lines.join(" ") == words.flat_map(word => break_word(word)).join(" ")
  claim spell(typed).has_broken_word() or result.lines.join(" ") == words.join(" ")

  text = spell(typed).text
  lines = best_lines(text)
  width = widest(lines)
  height = max(lines.size, 1) * (letter_height + line_gap) - line_gap
  letters = set_out(lines, width)
  Phrase { text, lines, grooves: carve(letters), letters, width, height }
}

fn set_out(lines: [Text], width: Int) -> List<Letter> {
  proved require every line in lines { span(line) <= width }
  claim result.map(it => Int(it.character)) == lines.flat_map(line => without_spaces(line))
  claim are_in_reading_order(result)
  claim every it in result {
    0 <= it.corner.x <= width - it.glyph.width
      and 0 <= it.corner.y <= (lines.size - 1) * (letter_height + line_gap)
  }

  var letters = List<Letter>()
  for row, line in lines {
    letters += set_line(
      line,
      Cell((width - line_width(line)) / 2, row * (letter_height + line_gap)),
    )
  }

  letters
}

fn set_line(line: Str, start: Cell) -> List<Letter> {
  claim result.map(it => Int(it.character)) == without_spaces(line)
  claim are_in_reading_order(result)
  claim every it in result {
    it.corner.y == start.y and start.x <= it.corner.x <= start.x + span(line) - it.glyph.width
  }

  characters = line.chars.list()
  var letters = List<Letter>(), x = start.x
  for i, character in characters {
    invariant x == start.x + characters[..i].sum(advance) and x >= start.x
    invariant every it in letters {
      it.corner.y == start.y and start.x <= it.corner.x <= x - letter_gap - it.glyph.width
    }

    glyph = known_glyph(character)
    if character != ' ' {
      letters.push(Letter { character, glyph, corner: Cell(x, start.y) })
    }

    x += glyph.width + letter_gap
  }

  letters
}

fn carve(letters: [Letter]) -> List<Groove> {
  claim are_carved(letters, result)

  var grooves = List<Groove>()
  for i, letter in letters {
    grooves += letter.glyph.cells.map(cell => Groove { cell: letter.corner.plus(cell), letter: i })
  }

  grooves
}

// The cellar grows to hold the phrase, so the letters look largest when it needs to grow least.
// A cellar that's tall enough for one line is about 58 tiles wide inside, and each further line
// adds 12. Ties go to the narrowest wrapping, which has the most even lines.
fn best_lines(text: Str) -> List<Text> {
  claim result.flat_map(line => without_spaces(line)) == without_spaces(text)
  claim result.join(" ") == text.words().list().flat_map(word => break_word(word)).join(" ")

  words = text.words().list().flat_map(word => break_word(word))
  wrappings = List.filled_by(20, step => wrap(words, step * 6)).filter(it => reads_as(it, text))
  wrappings.min_by(lines => max(widest(lines), 46 + 12 * lines.size))
    else panic("one word to a line always reads the same")
}

// A wide wrapping can put both halves of a broken word on one line, with a space between them.
fn reads_as(lines: [Text], text: Str) -> Bool {
  claim if result {
    lines.flat_map(line => without_spaces(line)) == without_spaces(text)
  }

  var rest = text
  for i, line in lines {
    invariant lines[..i].flat_map(it => without_spaces(it)) + without_spaces(rest)
      == without_spaces(text)

    after = rest.strip_prefix(line) else return false
    proof utf8_chars_trimmed(after, is_mark)
    rest = after.trim()
  }

  rest.is_empty()
}

fn break_word(word: Str) -> List<Text> {
  claim if word.char_count() <= 20 { result == [word] } else { result.size == 2 }

  characters = word.chars.list()
  if characters.size <= longest_word { return [word] }
  half = characters.size / 2
  [text_of(characters[..half]), text_of(characters[half..])]
}

fn wrap(words: [Text], width: Int) -> List<Text> {
  claim result.join(" ") == words.join(" ")

  var lines = List<Text>()
  for i, word in words {
    invariant lines.join(" ") == words[..i].join(" ") and lines.is_empty() == (i == 0)

    if lines.last() is some(line) and line_width("{line} {word}") <= width {
      lines[lines.size - 1].add(" {word}")
    } else {
      lines.push(word)
    }
  }

  lines
}

fn widest(lines: [Text]) -> Int { lines.map(line => line_width(line)).max() else 0 }

// `span` is `line_width` for proofs, which can't rely on code that might panic.
spec fn span(line: Str) -> Int { line.chars.list().sum(advance) - letter_gap }
spec fn advance(character: Char) -> Int { (alphabet.glyph(character)?.width else 0) + letter_gap }

fn line_width(line: Str) -> Int {
  claim result == span(line)

  line.chars.list().sum(character => known_glyph(character).width + letter_gap) - letter_gap
}

fn known_glyph(character: Char) -> Glyph {
  alphabet.glyph(character) else panic("spell leaves only characters that have a glyph")
}
