// The label below a potato. It usually fills the bottom of the potato's bed, and its text shrinks
// to fit. On a small screen, tag_layout gives it a larger size and finds room for it.
import unicode
import ../rules/grid { Area }
import ../rules/placement { Entrant }
import ./shape { Point, Shape, Tint, grout, in_units }
import ./tints

// The font is monospaced, so a name's width is known without measuring it. style.css gives the
// page's tags the same one.
pub const font = "ui-monospace, Menlo, Consolas, monospace"

// `area` is in the drawing's units. It holds the board, with a border's width to spare all round.
// The name is set at `percent` of its natural width. If it has a `set_width`, it's drawn at just
// that, whatever the font.
pub data NameTag { area: Area, font_size: Int, percent: Int, set_width: Int?, tint: Tint }

pub fn NameTag.new(entrant: Entrant, name: Str) -> NameTag {
  font_size = size_to_fit(name, in_units(entrant.tag_area()).width() - 36, 34)
  NameTag { ..of_size(entrant, name, font_size, 100), set_width: none }
}

// A larger tag grows up and outward from the bottom of the bed.
pub fn of_size(entrant: Entrant, name: Str, font_size: Int, percent: Int) -> NameTag {
  // A character outside ASCII may come from another font, and be taller or far wider.
  is_unusual = name.bytes.any(it => it > 127)
  room = in_units(entrant.tag_area())
  letters = text_width(name, font_size) * percent / 100
  width = letters + max(32, font_size / 2) + 2 * border(font_size)
  height = max(48, font_size * (if is_unusual { 140 } else { 125 }) / 100) + 2 * border(font_size)
  (left, bottom) = (room.left + room.width() / 2 - width / 2, room.bottom - 2)
  area = Area { left, top: bottom + 1 - height, right: left + width - 1, bottom }

  set_width = if percent < 100 or is_unusual { some(letters) } else { none }
  NameTag { area, font_size, percent, set_width, tint: tints.sprout(entrant.variety) }
}

fn border(font_size: Int) -> Int { max(2, font_size / 17) }

pub fn NameTag.board(self) -> Shape {
  board = @area.grown(-border(@font_size))
  Shape {
    path: "M{board.left} {board.top}h{board.width()}v{board.height()}h{-board.width()}z",
    fill: grout,
    stroke: @tint,
    width: border(@font_size),
  }
}

pub fn NameTag.baseline(self) -> Point {
  Point(F64(@area.middle().x), F64(@area.middle().y + @font_size / 3))
}

pub fn size_to_fit(text: Str, room: Int, largest: Int) -> Int {
  min(largest, room * 100 / max(text_width(text, 100), 1))
}

fn text_width(text: Str, font_size: Int) -> Int {
  unicode.display_width(text) * font_size * 61 / 100
}
