// Where the winner's leaves go: up its stalk, and then around the keyhole like a laurel wreath.
import math { tau }
import ../rules/grid { Cell }
import ../rules/plant { Plant }
import ./shape { Point, Pose, Tint, blend, center_of }
import ./tints

// It has two halves, and the gap between them is its midrib.
pub const outline = "M0-.3Q8-10 22-.3zM0 .3Q8 10 22 .3z"

// How long they take to open, in milliseconds.
pub const burst_time = 1500

const wreath_radius = 132.0

pub data Leaf { pose: Pose, tint: Tint, opens_at: Int }

pub fn of(plant: Plant, keyhole: Cell) -> List<Leaf> {
  won_at = plant.climb.last()?.end else return []
  on_stalk = plant.leaves / 3
  List.filled_by(plant.leaves, i => {
    side = if i % 2 == 0 { 1.0 } else { -1.0 }
    pose = if i < on_stalk {
      node = plant.climb[1 + i * (plant.climb.size - 3) / on_stalk].to
      Pose { point: center_of(node), angle: -90.0 + side * 62.0, scale: 2.7 }
    } else {
      in_wreath(center_of(keyhole), side, (i - on_stalk) / 2, (plant.leaves - on_stalk).ceil_div(2))
    }

    tint = Tint { ..tints.leaf, hue: tints.leaf.hue - i * 7 % 30 }.lighter(i * 5 % 14)
    Leaf { pose, tint, opens_at: won_at + 400 + (burst_time - 400) * i / plant.leaves }
  })
}

// Leaves point along the wreath, and every other one leans further out.
fn in_wreath(center: Point, side: F64, number: Int, count: Int) -> Pose {
  turns = blend(0.09, 0.34, F64(number) / F64(count - 1))
  point = Point(
    center.x + side * wreath_radius * (turns * tau).sin(),
    center.y + wreath_radius * (turns * tau).cos(),
  )
  (lean, scale) = if number % 2 == 0 { (8.0, 2.9) } else { (55.0, 3.8) }
  Pose { point, angle: -90.0 + side * (90.0 - turns * 360.0 + lean), scale }
}
