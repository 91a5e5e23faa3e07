// The tiles that move. Each is drawn once for the whole race: it starts in its potato, and it may
// make one trip to the place where a sprout lays it.
import ../rules/body { Body }
import ../rules/grid { Cell }
import ../rules/placement { Entrant }
import ../rules/plant { Plant, Step }
import ./leaves
import ./shape { Pose, Tint, center_of }
import ./tints

// How long a tile is in the air, in milliseconds.
pub const flight_time = 380

const square = "M-9-9L9-8L9 9L-8 9z"

pub table Part | outline: Str {
  tuber        | square
  root         | square
  letter       | square
  climb        | square
  leaf         | leaves.outline
}

pub data Look { part: Part, pose: Pose, tint: Tint }
pub data Trip { to: Look, lands_at: Int }
pub data Tile { home: Look, trip: Trip? }

pub fn Tile.part_at(self, now: Int) -> Part {
  if @trip is some(trip) and now >= trip.lands_at { trip.to.part } else { @home.part }
}

pub fn Tile.look_at(self, now: Int) -> Look {
  trip = @trip else return @home
  if now >= trip.lands_at { return trip.to }
  if now <= trip.lands_at - flight_time { return @home }
  to_go = F64(trip.lands_at - now) / F64(flight_time)
  point = trip.to.pose.point.toward(@home.pose.point, to_go)
  Look { ..@home, pose: Pose { ..@home.pose, point } }
}

pub fn of_potato(entrant: Entrant, body: Body, plant: Plant, keyhole: Cell) -> List<Tile> {
  // The tiles that lie in the root's way go first, so that no tile ever hides another.
  root = plant.root.map(step => step.to)
  offsets = body.cells.sorted_by(offset => -(root.find(entrant.center.plus(offset)) else root.size))
  trips = trips_of(plant, tints.sprout(entrant.variety), keyhole)
  List.filled_by(offsets.size, i => {
    pose = set_in(entrant.center.plus(offsets[i]), 0.0, 1.08)
    tint = tints.skin(entrant.variety).lighter(shading(body, offsets[i]))
    Tile { home: Look { part: :tuber, pose, tint }, trip: trips.get(offsets.size - 1 - i) }
  })
}

// Only the lettering is laid at full size and brightness, so that nothing competes with the words.
fn trips_of(plant: Plant, sprout: Tint, keyhole: Cell) -> List<Trip> {
  plant.root.map(step => lay(step, :root, sprout.lighter(-8), 45.0, 0.62))
    + plant.lettering.map(step => lay(step, :letter, sprout, 0.0, 1.0))
    + plant.climb.map(step => lay(step, :climb, sprout, 45.0, 0.72))
    + leaves.of(plant, keyhole).map(leaf => Trip {
      to: Look { part: :leaf, pose: leaf.pose, tint: leaf.tint },
      lands_at: leaf.opens_at,
    })
}

fn lay(step: Step, part: Part, tint: Tint, angle: F64, scale: F64) -> Trip {
  pose = set_in(step.to, angle, scale)
  Trip { to: Look { part, pose, tint: tint.lighter(step.to.noise(2, 7) - 3) }, lands_at: step.end }
}

fn set_in(cell: Cell, angle: F64, scale: F64) -> Pose {
  Pose { point: center_of(cell), angle: angle + F64(cell.noise(1, 9) - 4), scale }
}

// A potato is lit from above, darker at its edge, and has a few dark spots.
fn shading(body: Body, offset: Cell) -> Int {
  across = offset.x * 20 / body.bounds.width() + 2
  down = offset.y * 20 / body.bounds.height() + 3
  outward = across * across + down * down
  spot = if outward > 45 and offset.noise(4, 9) == 0 { 12 } else { 0 }
  8 - outward / 8 + offset.noise(3, 6) - spot
}
