// What's on show at one moment, in a form that can be read from the page or from a poster.
import ./shape { Point }

// Points are rounded to whole units, of which a tile has 20, and one that's on the move is worked
// out from others that were rounded already.
const rounding = 1.5

// `look` is all that's seen of it but its place.
pub data Mark { look: Text, points: List<Point> }

pub data Frame {
  tiles: List<Mark> = [],
  // The stems that are fully grown, and the parts so far of those that are still growing.
  stems: List<Text> = [],
  shoots: List<Mark> = [],
  // Each shape of each face, after the face's transform.
  faces: List<Text> = [],
}

// The transform is like "translate(250 90) rotate(3) scale(1.08)".
pub fn Frame.add_tile(edit self, look: Str, transform: Str) {
  (place, some(turn)) = transform.cut(')') else panic("it isn't a transform")
  @tiles.push(Mark { look: look + turn, points: points_in(place.replace("translate(", "")) })
}

// The path is like "M10 10Q24 16 30 30".
pub fn Frame.add_stem(edit self, look: Str, path: Str, is_grown: Bool) {
  if is_grown {
    @stems.push("{look} {path}")
  } else {
    @shoots.push(Mark { look, points: points_in(path) })
  }
}

pub fn numbers_in(text: Str) -> List<F64> {
  text.words().list().map(word => word.to_float() else panic("it isn't a number"))
}

pub fn points_in(path: Str) -> List<Point> {
  numbers = numbers_in(path.replace("M", " ").replace("Q", " "))
  List.filled_by(numbers.size / 2, i => Point(numbers[2 * i], numbers[2 * i + 1]))
}

// Describes the first thing that differs, if any does.
pub fn difference(a: Frame, b: Frame) -> Text? {
  if a.tiles.size != b.tiles.size { return "{a.tiles.size} tiles against {b.tiles.size}" }
  for i, tile in a.tiles {
    if not are_alike(tile, b.tiles[i]) { return "tile {tile} against {b.tiles[i]}" }
  }

  shoots = missing(a.shoots, b.shoots) + missing(b.shoots, a.shoots)
  if not shoots.is_empty() { return "unmatched shoots {shoots}" }
  mismatch(a.stems.sorted() + a.faces, b.stems.sorted() + b.faces)
}

fn mismatch(a: [Text], b: [Text]) -> Text? {
  for i in 0..max(a.size, b.size) {
    if a.get(i) != b.get(i) {
      return "{a.get(i) else "nothing"} against {b.get(i) else "nothing"}"
    }
  }

  none
}

// A shoot that has no length yet can't be seen, so it isn't missed.
fn missing(shoots: [Mark], others: [Mark]) -> List<Mark> {
  shoots.filter(it => {
    not are_near(it.points[0], it.points[2]) and not others.any(other => are_alike(it, other))
  })
}

fn are_alike(a: Mark, b: Mark) -> Bool {
  a.look == b.look and every i, point in a.points { are_near(point, b.points[i]) }
}

fn are_near(a: Point, b: Point) -> Bool {
  (a.x - b.x).abs() <= rounding and (a.y - b.y).abs() <= rounding
}
