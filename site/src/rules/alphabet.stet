// The cellar's alphabet. Its strokes are one tile wide, so a single tile can cut a rival off.
import ./grid { Cell }

pub const letter_height = 7

// The chart is read while the page is built, so a glyph that strays from its box stops the build.
pub data Glyph { width: Int, cells: List<Cell> }
  where width > 0 and cells.all(cell => 0 <= cell.x < width and 0 <= cell.y < letter_height)

// Each block of the chart has a row of characters, and their pictures below them.
const chart: Str = embed "alphabet.txt"
const glyphs: Map<Char, Glyph> = read_chart(chart)

const only_space_is_blank: Bool = glyphs.all((character, it) => if it.cells.is_empty() {
  character == ' '
} else {
  character > ' '
})

pub fn glyph(character: Char) -> Glyph? {
  claim if result is some(it) {
    if it.cells.is_empty() { character == ' ' } else { character > ' ' }
  }

  prove only_space_is_blank
  glyphs.get(character)
}

fn read_chart(text: Str) -> Map<Char, Glyph> {
  var found = Map<Char, Glyph>()
  found[' '] = Glyph { width: 3, cells: [] }
  for block in text.split_text("\n\n") {
    rows = block.lines().map(line => line.words().list())
    for column, heading in rows[0] {
      for character in heading.chars {
        found[character] = read_glyph(rows[1..].map(row => row[column]))
      }
    }
  }

  found
}

fn read_glyph(rows: [Str]) -> Glyph {
  var cells = List<Cell>()
  for y, row in rows {
    for x, mark in row.bytes {
      if mark == '#' { cells.push(Cell(x, y)) }
    }
  }

  Glyph { width: rows[0].size, cells }
}
