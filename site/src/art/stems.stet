// The lines that join a potato's tiles. They run in the grout, and aren't tiles themselves.
import ../rules/plant { Plant, Step }
import ../rules/race { Race }
import ../rules/sprout
import ../rules/variety { Variety }
import ./shape { Point, Tint, center_of }
import ./tints

// A stalk joins two tiles that touch, and a thread crosses a gap. A trail is a thread between two
// letters, and it withers when the phrase is full, to leave the words clean.
pub table Weight | width: Int | opacity: F64 {
  stalk          | 7          | 0.8
  thread         | 3          | 0.3
  trail          | 3          | 0.45
}

// A curve that grows between two times. `bend` is its control point.
pub data Stem {
  from: Point,
  bend: Point,
  to: Point,
  weight: Weight,
  start: Int,
  end: Int,
  withers_at: Int? = none,
}

pub fn of(plant: Plant, race: Race) -> List<Stem> {
  var found = plant.creeps.map(step => stem(step, :thread))
  for step in plant.root + plant.climb + meetings(plant, race) {
    found.push(stem(step, if is_hop(step) { :thread } else { :stalk }))
  }

  for i, step in plant.lettering {
    found.push(
      if not is_hop(step) {
        stem(step, :stalk)
      } else if i == 0 {
        stem(step, :thread)
      } else {
        Stem { ..stem(step, :trail), withers_at: race.phrase_full_at + 300 }
      }
    )
  }

  found
}

fn is_hop(step: Step) -> Bool { step.from.steps_to(step.to) > 1 }

// Where two shoots meet corner to corner, the later one closes the gap in the stroke.
fn meetings(plant: Plant, race: Race) -> List<Step> {
  laid_at = Map.of(race.plants.flat_map(it => it.lettering), step => (step.to, step.end))
  plant.lettering.flat_map(step => {
    corners = sprout.stroke_neighbors(step.to, laid_at)
      .filter(it => it.x != step.to.x and it.y != step.to.y)
    met = corners.filter(it => it != step.from and laid_at[it] <= step.end)
    met.map(to => Step { from: step.to, to, start: step.end, end: step.end + 100 })
  })
}

pub fn tint(variety: Variety) -> Tint { tints.sprout(variety).lighter(-6) }

fn stem(step: Step, weight: Weight) -> Stem {
  (from, to) = (center_of(step.from), center_of(step.to))
  middle = from.toward(to, 0.5)
  curl = if step.to.noise(1, 2) == 0 { 0.2 } else { -0.2 }
  bend = Point(middle.x + (to.y - from.y) * curl, middle.y - (to.x - from.x) * curl)
  Stem { from, bend, to, weight, start: step.start, end: step.end }
}

pub fn Stem.is_growing(self, now: Int) -> Bool { @start < now < @end }

pub fn Stem.is_grown(self, now: Int) -> Bool { @end <= now < (@withers_at else Int.max_value()) }

// Returns the part that has grown by now.
pub fn Stem.until(self, now: Int) -> Stem {
  share = F64(now - @start) / F64(@end - @start)
  bend = @from.toward(@bend, share)
  Stem { ..self, bend, to: bend.toward(@bend.toward(@to, share), share) }
}

pub fn Stem.path(self) -> Text { "M{@from.svg()}Q{@bend.svg()} {@to.svg()}" }
