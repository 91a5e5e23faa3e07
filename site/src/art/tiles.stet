// The tiles that move. Each is drawn once for the whole race: it starts in its potato, and it may
// make one trip to the place where a sprout lays it.
import ../rules/body { Body }
import ../rules/grid { Cell }
import ../rules/placement { Entrant }
import ./tints
import ./shape { Tint, Point, center_of }

pub const square = "M-9-9L9-8L9 9L-8 9z"

pub data Pose { point: Point, angle: F64, scale: F64 }

pub fn Pose.svg(self) -> Text {
  "translate({@point.svg()}) rotate({@angle.round()}) scale({@scale.to_fixed(2)})"
}

pub data Tile { home: Pose, skin: Tint }

pub fn of_potato(entrant: Entrant, body: Body) -> List<Tile> {
  body.cells.map(offset => Tile {
    home: set_in(entrant.center.plus(offset), 1.02),
    skin: tints.skin(entrant.variety).lighter(shading(body, offset)),
  })
}

fn set_in(cell: Cell, scale: F64) -> Pose {
  Pose { point: center_of(cell), angle: F64(cell.noise(1, 9) - 4), scale }
}

// A potato is lit from above, darker at its edge, and has a few dark spots.
fn shading(body: Body, offset: Cell) -> Int {
  across = offset.x * 20 / body.bounds.width() + 2
  down = offset.y * 20 / body.bounds.height() + 3
  outward = across * across + down * down
  spot = if outward > 45 and offset.noise(4, 9) == 0 { 12 } else { 0 }
  8 - outward / 8 + offset.noise(3, 6) - spot
}
