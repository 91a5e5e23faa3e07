// The cellar's alphabet. Its strokes are one tile wide, so a single tile can cut a rival off.
import ./grid { Cell }

pub const letter_height = 7

pub data Glyph { width: Int, cells: List<Cell> }

// Each block of the chart has a row of characters, and their pictures below them.
const chart: Str = embed "alphabet.txt"
const glyphs: Map<Char, Glyph> = read_chart(chart)

pub fn glyph(character: Char) -> Glyph? { glyphs.get(character) }

fn read_chart(text: Str) -> Map<Char, Glyph> {
  var found = Map<Char, Glyph>()
  found[' '] = Glyph { width: 3, cells: [] }
  for block in text.split_text("\n\n") {
    rows = block.lines().map(line => line.words().list())
    for column, heading in rows[0] {
      for character in heading.chars {
        found[character] = read_glyph(rows[1..].map(row => row[column]))
      }
    }
  }

  found
}

fn read_glyph(rows: [Str]) -> Glyph {
  var cells = List<Cell>()
  for y, row in rows {
    for x, mark in row.bytes {
      if mark == '#' { cells.push(Cell(x, y)) }
    }
  }

  Glyph { width: rows[0].size, cells }
}
