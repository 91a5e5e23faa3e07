// The lines that join a potato's tiles. They run in the grout, and aren't tiles themselves.
import ../rules/plant { Plant, Step }
import ../rules/variety { Variety }
import ./shape { Point, Tint, center_of }
import ./tints

// A stalk joins two tiles that touch, and a thread is a faint trail across a gap.
pub table Weight | width: Int | opacity: F64 {
  stalk          | 7          | 0.8
  thread         | 3          | 0.3
}

// A curve that grows between two times. `bend` is its control point.
pub data Stem { from: Point, bend: Point, to: Point, weight: Weight, start: Int, end: Int }

pub fn of(plant: Plant) -> List<Stem> {
  tiled = plant.root + plant.lettering + plant.climb
  plant.creeps.map(step => stem(step, :thread))
    + tiled.map(step => stem(step, if step.from.steps_to(step.to) == 1 { :stalk } else { :thread }))
}

pub fn tint(variety: Variety) -> Tint { tints.sprout(variety).lighter(-6) }

fn stem(step: Step, weight: Weight) -> Stem {
  (from, to) = (center_of(step.from), center_of(step.to))
  middle = from.toward(to, 0.5)
  curl = if step.to.noise(1, 2) == 0 { 0.2 } else { -0.2 }
  bend = Point(middle.x + (to.y - from.y) * curl, middle.y - (to.x - from.x) * curl)
  Stem { from, bend, to, weight, start: step.start, end: step.end }
}

pub fn Stem.is_growing(self, now: Int) -> Bool { @start < now < @end }

// Returns the part that has grown by now.
pub fn Stem.until(self, now: Int) -> Stem {
  share = F64(now - @start) / F64(@end - @start)
  bend = @from.toward(@bend, share)
  Stem { ..self, bend, to: bend.toward(@bend.toward(@to, share), share) }
}

pub fn Stem.path(self) -> Text { "M{@from.svg()}Q{@bend.svg()} {@to.svg()}" }
