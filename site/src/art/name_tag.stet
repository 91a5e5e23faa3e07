// The label below a potato. It fills the bottom of the potato's bed, and its text shrinks to fit.
import unicode
import ../rules/placement { Entrant }
import ./shape { Point, Shape, Tint, grout, unit }
import ./tints

// The font is monospaced, so a name's width is known without measuring it. style.css gives the
// page's tags the same one.
pub const font = "ui-monospace, Menlo, Consolas, monospace"

pub data NameTag { board: Shape, baseline: Point, font_size: Int, tint: Tint }

pub fn NameTag.new(entrant: Entrant, name: Str) -> NameTag {
  area = entrant.tag_area()
  (x, y) = ((area.left + area.right + 1) * unit / 2, area.top * unit + 8)
  font_size = size_to_fit(name, area.width() * unit - 36, 34)
  width = text_width(name, font_size) + 32
  tint = tints.sprout(entrant.variety)
  board = Shape {
    path: "M{x - width / 2} {y}h{width}v48h{-width}z",
    fill: grout,
    stroke: tint,
    width: 2,
  }

  NameTag { board, baseline: Point(F64(x), F64(y + 24 + font_size / 3)), font_size, tint }
}

pub fn size_to_fit(text: Str, room: Int, largest: Int) -> Int {
  min(largest, room * 100 / max(text_width(text, 100), 1))
}

fn text_width(text: Str, font_size: Int) -> Int {
  unicode.display_width(text) * font_size * 61 / 100
}
