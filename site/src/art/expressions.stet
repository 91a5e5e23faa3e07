// When a potato's face changes in the course of a race.
import ../rules/grid { Area, Cell }
import ../rules/plant { Plant }
import ../rules/ration { bud_tiles, climb_length, husk_tiles }
import ./face { Mood }
import ./shape { Point, Pose, center_of }

pub data Expression { since: Int, mood: Mood, pose: Pose }

// The mood that goes with a percentage of the racing tiles left.
table mood_with(percent: Int) -> Mood {
  0       => :spent
  1..=22  => :haggard
  23..=45 => :weary
  46..=72 => :strained
  else    => :keen
}

pub fn of(plant: Plant, center: Cell, won_at: Int) -> List<Expression> {
  steps = plant.root + plant.lettering + plant.climb
  flesh = plant.flesh + steps.size
  var found: List<Expression> = [
    Expression { since: 0, mood: :fresh, pose: fitted(center, plant.size) },
  ]
  for i, step in steps {
    mood = mood_with(((flesh - i - 1) * 100).ceil_div(flesh))
    if mood != found[found.size - 1].mood and step.end < won_at {
      found.push(Expression { since: step.end, mood, pose: fitted(center, plant.size - i - 1) })
    }
  }

  last_mood: Mood = if plant.leaves > 0 {
    :triumphant
  } else if plant.flesh > 0 {
    :beaten
  } else {
    :spent
  }

  pose = fitted(center, plant.size - steps.size - plant.leaves)
  found.push(Expression { since: won_at, mood: last_mood, pose })
  found
}

// The room that a potato of this many tiles needs for its face in any race, in the drawing's units.
pub fn room(center: Cell, tiles: Int) -> Area {
  whole = fitted(center, tiles)
  late = fitted(center, max(tiles - climb_length - bud_tiles, husk_tiles + bud_tiles))
  Area {
    left: edge(whole.point.x, whole.scale, -face.reach_aside),
    top: edge(late.point.y, late.scale, -face.reach_to_crown),
    right: edge(whole.point.x, whole.scale, face.reach_aside),
    bottom: max(
      edge(whole.point.y, whole.scale, face.reach_to_chin),
      edge(late.point.y, late.scale, face.reach_to_open_mouth),
    ),
  }
}

fn edge(middle: F64, scale: F64, reach: Int) -> Int {
  (middle + scale * F64(reach)).floor().to_int() else panic("a face is in the cellar")
}

// The face shrinks with the potato, which bulges a little up and to the left of its middle cell.
fn fitted(center: Cell, tiles: Int) -> Pose {
  middle = center_of(center)
  Pose {
    point: Point(middle.x - 4.0, middle.y - 6.0),
    angle: 0.0,
    scale: 0.3 + F64(tiles).sqrt() / 7.6,
  }
}
