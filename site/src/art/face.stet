// The potatoes' faces. Each is drawn around (0, 0), and is about five tiles wide before scaling.
import ../rules/variety { Variety }
import ./shape { Shape, Tint, filled, line }
import ./tints

const ink = Tint(345, 45, 11)
const white = Tint(45, 80, 96)
const sore = Tint(5, 80, 86)
const sweat = Tint(196, 90, 78)
const tongue = Tint(350, 85, 68)
const brass = Tint(44, 90, 62)

// How far a face reaches from its middle, with its props. Only a winner's, or one that has nearly
// run out, reaches as high as the crown or as low as an open mouth.
pub const reach_aside = 60
pub const reach_to_chin = 37
pub const reach_to_open_mouth = 45
pub const reach_to_crown = 83

// `droop` is how far down the eyelids are, and `wear` is how many lines the race has left.
pub table Mood | droop: Int | wear: Int {
  fresh        | 0          | 0
  keen         | 5          | 0
  strained     | 9          | 1
  weary        | 13         | 2
  haggard      | 17         | 3
  spent        | 0          | 3
  beaten       | 14         | 2
  triumphant   | 0          | 1
}

pub fn shapes(variety: Variety, mood: Mood) -> List<Shape> {
  skin = tints.skin(variety)
  wrinkles(mood, skin)
    + eyes(mood, skin)
    + [line(brows(mood), ink, 4)]
    + mouth(mood)
    + trimmings(variety)
    + props(mood)
}

fn wrinkles(mood: Mood, skin: Tint) -> List<Shape> {
  if mood.wear == 0 {
    return [filled(circle(-42, 12, 8) + circle(42, 12, 8), Tint(355, 85, 74))]
  }

  bags = "M-35 5q13 9 25 1M35 5q-13 9-25 1"
  crows_feet = "M-37 11q13 10 26 3M37 11q-13 10-26 3M-43-12l-9-4M-43-6l-9 3M43-12l9-4M43-6l9 3"
  hollows = "M-46 14q9 10 7 22M46 14q-9 10-7 22M-16-45q8-4 16 0t16 0"
  [line([bags, crows_feet, hollows][..mood.wear].join(""), skin.lighter(-27), 3)]
}

fn eyes(mood: Mood, skin: Tint) -> List<Shape> {
  match mood {
    :spent => [line("M-31-20l18 17m0-17l-18 17M31-20l-18 17m0-17l18 17", ink, 6)]
    :triumphant => [line("M-34-7q12-19 24 0M34-7q-12-19-24 0", ink, 6)]
    else => eye(-22, mood, skin) + eye(22, mood, skin)
  }
}

fn eye(x: Int, mood: Mood, skin: Tint) -> List<Shape> {
  gaze = -12 + mood.droop / 2
  var parts: List<Shape> = [
    outlined(circle(x, -12, 15), if mood == :haggard { sore } else { white }),
    filled(circle(x, gaze, 8 - mood.wear), ink),
  ]
  if mood.wear < 2 { parts.push(filled(circle(x - 3, gaze - 3, 2), white)) }
  if mood.droop > 0 {
    parts.push(outlined(eyelid(x, mood.droop), skin.lighter(-10)))
  }

  parts
}

// The part of the eye's circle that's above a level line.
fn eyelid(x: Int, droop: Int) -> Text {
  half = F64(droop * (30 - droop)).sqrt().round()
  "M{F64(x) - half} {droop - 27}a15 15 0 {if droop > 15 { 1 } else { 0 }} 1 {half * 2.0} 0z"
}

table brows(mood: Mood) -> Str {
  :fresh or :triumphant        => "M-34-33q11-8 22-2M34-33q-11-8-22-2"
  :keen or :strained           => "M-37-36l28 9M37-36l-28 9"
  :beaten                      => "M-36-31l26 2M36-38l-26 6"
  :weary or :haggard or :spent => "M-39-27q18-2 28-11M39-27q-18-2-28-11"
}

fn mouth(mood: Mood) -> List<Shape> {
  match mood {
    :fresh => [line("M-18 20q18 19 36 0", ink, 4)]
    :keen => [line("M-14 27q20 7 33-8", ink, 4)]
    :strained => [outlined("M-19 21h38v13h-38z", white), line("M-9 21v13m9 0v-13m9 0v13", ink, 2)]
    :weary => [line("M-20 29q5-7 10 0t10 0 10 0 10 0", ink, 4)]
    :haggard => [
      outlined("M-16 39q2-19 16-19t16 19q-16-7-32 0z", ink),
      filled("M-6 21h7v7h-7z", white),
    ]
    :spent => [outlined("M1 25v11a7 7 0 0 0 14 0v-9z", tongue), line("M-18 29q18-9 36 0", ink, 4)]
    :beaten => [line("M-15 33q15-14 30 0", ink, 4)]
    :triumphant => [
      outlined("M-24 15h48q-3 27-24 27t-24-27z", ink),
      filled("M-12 36q12-12 24 0q-12 8-24 0z", tongue),
    ]
  }
}

// A mustache, eyelashes, a monocle, freckles and spectacles.
fn trimmings(variety: Variety) -> List<Shape> {
  match variety {
    :russet => [
      filled("M0 8q-9-5-17 3t-17 1q7 15 34 5q27 10 34-5q-9 7-17-1t-17-3z", Tint(20, 50, 19)),
    ]
    :rose => [line("M-36-19l-9-6M-38-13l-10-2M36-19l9-6M38-13l10-2", ink, 3)]
    :vitelotte => [line(circle(22, -12, 19), brass, 4), line("M40-4q9 18 2 36", brass, 2)]
    :fingerling => [line("M-9 9h0M0 12h0M9 9h0M-16 14h0M16 14h0", Tint(14, 70, 28), 4)]
    :frost => [line("M-41-29h37v33h-37zM41-29h-37v33h37zM-4-15h8", Tint(228, 60, 18), 4)]
  }
}

// Sweat, a tear, or the winner's crown.
fn props(mood: Mood) -> List<Shape> {
  match mood {
    :strained | :weary => [drop(52, -42)]
    :haggard => [drop(50, -44), drop(-52, -38)]
    :beaten => [drop(-30, 6)]
    :triumphant => [outlined("M-24-46l-9-34 20 14 13-23 13 23 20-14-9 34z", brass)]
    :fresh | :keen | :spent => []
  }
}

fn drop(x: Int, y: Int) -> Shape { filled("M{x} {y}l-5 11a6 6 0 1 0 10 0z", sweat) }

fn outlined(path: Str, fill: Tint) -> Shape { Shape { path, fill, stroke: ink, width: 3 } }

fn circle(x: Int, y: Int, radius: Int) -> Text {
  half = "a{radius} {radius} 0 1 0"
  "M{x - radius} {y}{half} {2 * radius} 0{half} {-2 * radius} 0z"
}
