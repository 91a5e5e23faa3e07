// The pictures are plain data, so that the page and the poster draw exactly the same things.
import colors { Color }
import ../rules/grid { Area, Cell }

// The side of a cell, in the drawing's units.
pub const unit = 20

pub data Point { x: F64, y: F64 }

pub fn Point.new(x: F64, y: F64) -> Point { Point { x, y } }

pub fn center_of(cell: Cell) -> Point {
  Point(F64(cell.x * unit + unit / 2), F64(cell.y * unit + unit / 2))
}

// The same rectangle, counted in the drawing's units and not in cells.
pub fn in_units(cells: Area) -> Area {
  Area {
    left: cells.left * unit,
    top: cells.top * unit,
    right: (cells.right + 1) * unit - 1,
    bottom: (cells.bottom + 1) * unit - 1,
  }
}

pub fn Point.cell(self) -> Cell { Cell(cells_in(@x), cells_in(@y)) }

fn cells_in(length: F64) -> Int { (length / F64(unit)).floor().to_int_clamped(-9999, 9999) }

pub fn Point.plus(self, offset: Point) -> Point { Point(@x + offset.x, @y + offset.y) }

pub fn Point.toward(self, goal: Point, share: F64) -> Point {
  Point(blend(@x, goal.x, share), blend(@y, goal.y, share))
}

pub fn Point.svg(self) -> Text { "{@x.round()} {@y.round()}" }

pub fn blend(from: F64, to: F64, share: F64) -> F64 { from + (to - from) * share }

pub data Pose { point: Point, angle: F64, scale: F64 }

pub fn Pose.svg(self) -> Text {
  "translate({@point.svg()}) rotate({@angle.round()}) scale({@scale.to_fixed(2)})"
}

// A color in a form that's easy to shade.
pub data Tint { hue: Int, saturation: Int, lightness: Int }

pub fn Tint.new(hue: Int, saturation: Int, lightness: Int) -> Tint {
  Tint { hue, saturation, lightness }
}

pub fn Tint.lighter(self, amount: Int) -> Tint { Tint { ..self, lightness: @lightness + amount } }

pub fn Tint.color(self) -> Color {
  colors.parse("hsl({@hue} {@saturation}% {@lightness}%)")
    else panic("any three numbers make a color")
}

pub const grout = Tint(255, 25, 4)

// A path that's filled, outlined, or both.
pub data Shape { path: Text, fill: Tint? = none, stroke: Tint? = none, width: Int = 0 }

pub fn filled(path: Str, color: Tint) -> Shape { Shape { path, fill: color } }

pub fn line(path: Str, color: Tint, width: Int) -> Shape { Shape { path, stroke: color, width } }

pub fn paint(tint: Tint?) -> Color { tint?.color() else colors.rgb(0, 0, 0).with_alpha(0) }
