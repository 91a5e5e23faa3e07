// The plan of the cellar. From the top, it has the keyhole, a shaft of light with a lane for each
// potato, the panel with the phrase, and a floor that has room for all the potatoes in a row.
import ./body { Body, tag_height }
import ./grid { Area, Cell }
import ./phrase { Groove, Phrase }
import ./ration { Rivals, climb_length }
import ./variety { Variety }

// The keyhole's lowest row, which a sprout has to touch, and how far that goes from the middle.
pub const sill = 12
const sill_reach = 3

// How far the outer lanes are from the middle, at each step of the climb.
const lane_spread = [12, 12, 12, 11, 10, 9, 8, 7, 6, 5, 4, 4, 3, 3]
const middle_lane_sway = [0, 1, 1, 0, -1, -1, -1, 0, 1, 1, 0, 0, 0, 0]
const shaft_reach = 14
pub const panel_margin = 2

pub type Cellar {
  pub readonly width: Int,
  pub readonly height: Int,
  pub readonly rivals: Rivals,
  // The phrase and a margin around it. No tile may lie here except in a groove.
  pub readonly panel: Area,
  pub readonly grooves: List<Groove>,
  pub readonly letters: List<Char>,
  // There's a body for each variety, in the table's order.
  pub readonly bodies: List<Body>,
}
  // The climb just fits between the panel and the keyhole.
  claim @panel.top == sill + 1 + climb_length and @panel.top <= @panel.bottom
  // The panel gives the grooves a margin, and is clear of the border.
  claim every it in @grooves {
    @panel.left + panel_margin <= it.cell.x <= @panel.right - panel_margin
      and @panel.top + panel_margin <= it.cell.y <= @panel.bottom - panel_margin
  }
  claim 0 < @panel.left and @panel.right < @width - 1 and @panel.bottom < @height - 1
  // The floor has room for a row of potatoes, whatever their varieties.
  claim @bodies.size == Variety.all.size
  claim every body in @bodies {
    across = body.bounds.right - body.bounds.left + 1
    down = body.bounds.bottom - body.bounds.top + 1
    across * @rivals <= @width - 2 and @panel.bottom + 1 + down + tag_height <= @height - 2
  }

pub fn Cellar.new(phrase: Phrase, rivals: Rivals) -> Cellar {
  claim result.rivals == rivals and result.grooves.size == phrase.grooves.size
  claim every i, groove in phrase.grooves {
    result.grooves[i].letter == groove.letter
      and result.grooves[i].cell.x == result.panel.left + panel_margin + groove.cell.x
      and result.grooves[i].cell.y == result.panel.top + panel_margin + groove.cell.y
  }

  // A potato is drawn with as many tiles as the race accounts for.
  claim every body in result.bodies {
    body.cells.size == ration.whole_potato(phrase.grooves.size, rivals)
  }

  size = ration.whole_potato(phrase.grooves.size, rivals)
  bodies = Variety.all.map(variety => Body(variety, size))
  top = sill + 1 + climb_length + panel_margin
  (width, height) = room_for(phrase.width, top + phrase.height, bodies, rivals)
  corner = Cell(width / 2 - phrase.width / 2, top)
  words = Area { left: 0, top: 0, right: phrase.width - 1, bottom: phrase.height - 1 }
  grooves = phrase.grooves.map(groove => Groove { ..groove, cell: groove.cell.plus(corner) })
  panel = words.moved(corner).grown(panel_margin)
  Cellar {
    width,
    height,
    rivals,
    panel,
    grooves,
    letters: phrase.letters.map(it => it.character),
    bodies,
  }
}

// Returns the smallest 4 by 3 cellar that holds the words, and a row of potatoes below them.
fn room_for(words_width: Int, words_bottom: Int, bodies: [Body], rivals: Rivals) -> (Int, Int) {
  var units = (words_width + 2 * panel_margin + 6).ceil_div(4)
  for body in bodies {
    bed = body.bed(Cell(0, 0))
    units = max(units, (bed.width() * rivals + 2).ceil_div(4))
    units = max(units, (words_bottom + panel_margin + bed.height() + 2).ceil_div(3))
  }

  (units * 4, units * 3)
}

pub fn Cellar.middle(self) -> Int { @width / 2 }

pub fn Cellar.body(self, variety: Variety) -> read Body { @bodies[Int(variety)] }

// Everything within the border, which is one tile thick.
pub fn Cellar.inside(self) -> Area {
  Area { left: 1, top: 1, right: @width - 2, bottom: @height - 2 }
}

// The space above the phrase that's kept for the climb and the leaves.
pub fn Cellar.shaft(self) -> Area {
  Area {
    left: @middle() - shaft_reach,
    top: 0,
    right: @middle() + shaft_reach,
    bottom: @panel.top - 1,
  }
}

// The cells from the top of the panel to the sill. Lanes are numbered from the left.
pub fn Cellar.lane(self, number: Int) -> List<Cell> {
  proved require 0 <= number < @rivals
  claim @leads_to_keyhole(result)
  claim every step, cell in result { cell.x == @middle() + lane_offset(@rivals, number, step) }

  List.filled_by(
    climb_length,
    step => Cell(@middle() + lane_offset(@rivals, number, step), @panel.top - 1 - step),
  )
}

// How far to the right of the middle a lane is, at one step of the climb.
pub fn lane_offset(rivals: Rivals, number: Int, step: Int) -> Int {
  proved require 0 <= number < rivals and 0 <= step < climb_length

  side = 2 * number - (rivals - 1)
  if side == 0 { middle_lane_sway[step] } else { side * lane_spread[step] / max(rivals - 1, 2) }
}

// The cells rise through the shaft with no gap, from just above the panel to just below the sill.
pub spec fn Cellar.leads_to_keyhole(self, cells: [Cell]) -> Bool {
  cells.size == climb_length
    and (every i, cell in cells { cell.y == @panel.top - 1 - i and @shaft().has(cell) })
    and (every i in 1..cells.size { (cells[i].x - cells[i - 1].x).abs() <= 1 })
    and @touches_keyhole(cells[cells.size - 1])
}

pub fn Cellar.touches_keyhole(self, cell: Cell) -> Bool {
  cell.y == sill + 1 and @middle() - sill_reach <= cell.x <= @middle() + sill_reach
}

// Whether a potato could lie here, if no other were in the way.
pub fn Cellar.has_room(self, bed: Area) -> Bool {
  @inside().holds(bed) and not bed.overlaps(@panel.grown(1)) and not bed.overlaps(@shaft())
}
