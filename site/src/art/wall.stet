// The mosaic that never moves: bricks, soil, the keyhole and its light, and the empty grooves.
import ../rules/cellar { Cellar, sill }
import ../rules/grid { Cell }
import ./shape { Tint, Shape, filled, grout, unit }

// An o is the golden plate, and a # is daylight.
const keyhole: List<Text> = [
  "...ooooo...",
  "..oo###oo..",
  ".oo#####oo.",
  "oo#######oo",
  "oo#######oo",
  "ooo#####ooo",
  ".ooo###ooo.",
  ".ooo###ooo.",
  ".oo#####oo.",
  ".oo#####oo.",
  "..ooooooo..",
]

const keyhole_reach = 5

pub fn keyhole_center(cellar: Cellar) -> Cell { Cell(cellar.middle(), sill - keyhole_reach) }

// Tiles of one color share a path, which turns thousands of them into about a hundred shapes.
pub fn tiles(cellar: Cellar) -> List<Shape> {
  var paths = Map<Tint, Text>()
  paths[grout] = "M0 0h{cellar.width * unit}v{cellar.height * unit}H0z"
  for y in 0..cellar.height {
    for x in 0..cellar.width {
      paths.get_or_insert(color_at(cellar, Cell(x, y)), "").add(hand_cut(Cell(x, y)))
    }
  }

  paths.map((color, path) => filled(path, color))
}

pub fn grooves(cellar: Cellar) -> Shape {
  squares = cellar.grooves.map(it => "M{it.cell.x * unit + 2} {it.cell.y * unit + 2}h16v16h-16z")
  Shape { path: squares.join(""), fill: Tint(258, 16, 21), stroke: Tint(262, 16, 33), width: 2 }
}

// A square whose corners are each a little off.
fn hand_cut(cell: Cell) -> Text {
  (left, top) = (cell.x * unit + cell.noise(1, 3), cell.y * unit + cell.noise(2, 3))
  (tilt, lean) = (cell.noise(3, 3) - 1, cell.noise(4, 3) - 1)
  "M{left} {top}l17 {tilt} {lean} 17-17 {cell.noise(5, 3) - 1}z"
}

fn color_at(cellar: Cellar, cell: Cell) -> Tint {
  speckle = cell.noise(6, 3)
  center = keyhole_center(cellar)
  from_keyhole = Cell(cell.x - center.x, cell.y - center.y)
  if keyhole_color(from_keyhole) is some(color) { return color.lighter(speckle * 3) }
  if not cellar.inside().has(cell) {
    return if (cell.x + cell.y) % 2 == 0 { Tint(22, 34, 20 + speckle) } else { Tint(250, 18, 12) }
  }

  if cellar.panel.has(cell) { return Tint(252, 24, 8 + speckle / 2) }
  if cell.y > soil_line(cellar, cell.x) { return soil_color(cell) }
  light_color(from_keyhole, speckle) else brick_color(cell).lighter(speckle)
}

fn keyhole_color(offset: Cell) -> Tint? {
  row = try keyhole.get(offset.y + keyhole_reach)
  match try row.bytes.get(offset.x + keyhole_reach) {
    'o' => Tint(39, 85, 36 - offset.y)
    '#' => Tint(52, 100, 88)
    else => none
  }
}

// The light makes a halo around the keyhole, and a beam that fades as it falls.
fn light_color(offset: Cell, speckle: Int) -> Tint? {
  halo = 7 - offset.squared_distance_to(Cell(0, 0)) / 13
  beam = if offset.y > 4 {
    min(9 - offset.y / 3, (offset.y * 3 / 4 + 2 - offset.x.abs()) * 2)
  } else {
    0
  }

  glow = max(halo, beam) - speckle
  if glow <= 0 { return none }
  Tint(18 + glow * 3, 10 + glow * 5, 14 + glow * 3 / 2)
}

fn brick_color(cell: Cell) -> Tint {
  course = (cell.y + 3) / 4
  along = cell.x + course % 2 * 5
  if cell.y % 4 == 0 or along % 10 == 0 { return Tint(245, 22, 9) }
  brick = Cell(along / 10, course)
  Tint(228 + brick.noise(7, 3) * 14, 22, 13 + brick.noise(8, 4))
}

fn soil_line(cellar: Cellar, x: Int) -> Int {
  cellar.panel.bottom + 2 + (x / 3 % 8 - 4).abs() / 2 + Cell(x / 2, 0).noise(9, 2)
}

fn soil_color(cell: Cell) -> Tint {
  is_pebble = cell.noise(10, 37) == 0
  if is_pebble {
    Tint(30, 10, 19)
  } else {
    Tint(14 + cell.noise(11, 2) * 10, 26, 11 + cell.noise(12, 4))
  }
}
