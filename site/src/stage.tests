import test_tabs { BoundingBox, BrowserTab, css, open_tab, wait }
import ./art/expressions
import ./choosing { address_of, use_seed }
import ./playing { scrub_to, skip_to_end }
import ./reading { attribute, opening_varieties, place_of, running_time }
import ./rules/grid { Cell }
import ./rules/samples { heap, odd_phrases, renamed }
import ./rules/setup { Spot }

with test_tabs

// With less motion, the potatoes are in their places at once.
fn open_phone(address: Str = "/", width: Int = 390) -> BrowserTab {
  tab = open_tab(address)
  tab.set_reduced_motion(true)
  tab.resize(width, 800)
  tab
}

// A name's font size on the screen.
fn pixels(tab: BrowserTab, variety: Str) -> F64 {
  size = attribute(tab, css(".{variety} .name-tag text"), "font-size").to_float() else never
  units = attribute(tab, css("#cellar"), "viewBox").words().list()[2].to_float() else never
  size * tab.bounding_box(css("#cellar")).width / units
}

fn board(tab: BrowserTab, variety: Str) -> BoundingBox {
  tab.bounding_box(css(".{variety} .name-tag path"))
}

fn holds(outer: BoundingBox, inner: BoundingBox) -> Bool {
  outer.x <= inner.x
    and outer.y <= inner.y
    and inner.x + inner.width <= outer.x + outer.width
    and inner.y + inner.height <= outer.y + outer.height
}

const varieties: List<Text> = opening_varieties + ["fingerling", "frost"]

fn expect_readable(tab: BrowserTab, count: Int) {
  expect tab.count(css(".name-tag")) == count
  for variety in varieties[..count] {
    tag = board(tab, variety)
    expect pixels(tab, variety) >= 12.0
    expect holds(tag, tab.bounding_box(css(".{variety} .name-tag text")))
    expect holds(tab.bounding_box(css("#cellar")), tag)
    expect tab.bounding_boxes(css(".name-tag path, .face, .grooves")).count(it => it.overlaps(tag))
      == 1
  }

  expect not tab.overflows_horizontally(css("html"))
}

test "on a phone, the names are readable, keep still and leave the faces whole" {
  set_time_limit(120s)
  tab = open_phone()
  at_start = tab.bounding_boxes(css(".name-tag"))
  for time in [0, running_time(tab) / 200 * 100, running_time(tab)] {
    scrub_to(tab, time)
    expect_readable(tab, 3)
    expect tab.bounding_boxes(css(".name-tag")) == at_start
  }
}

test "so they are on a turned phone, and in the smallest window" {
  set_time_limit(120s)
  tab = open_phone()
  tab.click("Play a match")
  for (width, height) in [(844, 390), (667, 375), (800, 360), (932, 430), (568, 320), (360, 320)] {
    tab.resize(width, height)
    expect_readable(tab, 3)
  }
}

test "so they are around a wider phrase" {
  set_time_limit(120s)
  tab = open_phone(width: each(360, 390))
  tab.type("Your phrase", "Congratulations!")
  expect_readable(tab, 3)
}

// DejaVu draws each of these letters, which count as one column, about two columns wide.
test "a name whose letters come from a wider font stays inside its tag" {
  set_time_limit(120s)
  tab = open_phone()
  tab.type("Name of potato 1", each("ᙱ", "🥔", "ش").repeat(12))
  expect_readable(tab, 3)
}

// Pixels are counted from the window's corner, as in a bounding box. Anything may be drawn there.
fn point_at_pixel(tab: BrowserTab, x: F64, y: F64) {
  stage = tab.bounding_box(css(".stage"))
  tab.point_at(css(".stage"), x - stage.x, y - stage.y)
}

fn press_at_pixel(tab: BrowserTab, x: F64, y: F64) {
  point_at_pixel(tab, x, y)
  tab.pointer_down()
  tab.pointer_up()
}

test "the end of a long tag takes hold of its potato, and goes with it" {
  set_time_limit(120s)
  tab = open_phone()
  tab.type("Name of potato 1", "Christopher")
  expect_readable(tab, 3)
  expect tab.texts(css(".russet .name-tag")) == ["Christopher"]
  tab.hover("Move Christopher")
  (tag, face) = (board(tab, "russet"), tab.bounding_box(css(".russet .face")))
  expect tag.x + 1.0 < tab.bounding_box("Move Christopher").x
  press_at_pixel(tab, tag.x + 1.0, tag.y + 8.0)
  expect tab.count(css(".potato")) == 3

  tab.pointer_down()
  point_at_pixel(tab, tag.x + 1.0, tag.y + 8.0 + 170.0)
  expect (board(tab, "russet").y - tag.y - 170.0).abs() < 1.0
  expect (tab.bounding_box(css(".russet .face")).y - face.y - 170.0).abs() < 1.0
  tab.pointer_up()
  expect place_of(tab, "russet") == Cell(14, 55)
  expect (board(tab, "russet").y - tag.y - 170.0).abs() < 1.0
  expect_readable(tab, 3)
}

// The handle's corners are rounded, and a tag that fills its bed reaches into them.
test "no corner of a tag drops in a potato, on any screen" {
  set_time_limit(120s)
  tab = open_phone(width: each(390, 1360))
  tab.type("Name of potato 1", "Maximilianus")
  tab.hover("Move Maximilianus")
  tag = board(tab, "russet")
  for x in [tag.x + 1.0, tag.x + tag.width - 1.0] {
    for y in [tag.y + 1.0, tag.y + tag.height - 1.0] { press_at_pixel(tab, x, y) }
  }

  expect tab.count(css(".potato")) == 3
}

test "in every heat of a match, each name is readable, and in its potato's color" {
  set_time_limit(240s)
  tab = open_phone()
  for _ in 0..2 { tab.click("Add a potato") }
  tab.type("Your phrase", "Who buys lunch?")
  use_seed(tab, 9997)
  tab.click("Play a match")
  names = ["Otis", "Mabel", "Priya", "Chip", "Wen"]
  for heat in 0..5 {
    if heat > 0 { tab.click("Next heat") }
    skip_to_end(tab)
    expect_readable(tab, 5)
    for i, variety in varieties {
      color = attribute(tab, css(".tips:nth-child({i + 1} of .tips)"), "stroke")
      expect tab.texts(css(".{variety} .name-tag")) == [names[(i + 5 - heat) % 5]]
      expect attribute(tab, css(".{variety} .name-tag text"), "fill") == color
      expect attribute(tab, css(".{variety} .name-tag path"), "stroke") == color
    }
  }
}

fn drawn_tags(tab: BrowserTab) -> List<Text> {
  opening_varieties.map(variety => {
    (path, text) = (css(".{variety} .name-tag path"), css(".{variety} .name-tag text"))
    parts = ["d", "stroke-width"].map(it => attribute(tab, path, it))
      + ["x", "y", "font-size", "textLength"].filter_map(it => tab.attribute(text, it))
    parts.join(", ")
  })
}

test "a wide window has the tags that it always had, and they follow a resize" {
  set_time_limit(120s)
  usual: List<Text> = [
    "M233 408h114v48h-114z, 2, 290, 443, 34",
    "M773 1248h135v48h-135z, 2, 840, 1283, 34",
    "M1393 408h135v48h-135z, 2, 1460, 443, 34",
  ]
  tab = open_phone()
  tab.resize(1360, 850)
  expect drawn_tags(tab) == usual
  scrub_to(tab, running_time(tab) / 200 * 100)
  for (width, height) in [(390, 800), (800, 390), (900, 400)] {
    tab.resize(width, height)
    expect_readable(tab, 3)
  }

  tab.resize(1360, 850)
  expect drawn_tags(tab) == usual
}

test "a tag that has moved is tied to its potato, and still takes hold of it" {
  set_time_limit(240s)
  crowd = heap(odd_phrases[4], 5, Spot { x: 500, y: 999 })
  tab = open_phone(address_of(renamed(crowd, List.filled(5, "Christopher"))), 360)
  expect attribute(tab, css(".rose .string"), "stroke")
    == attribute(tab, css(".rose .name-tag text"), "fill")
  (tag, string) = (board(tab, "rose"), tab.bounding_box(css(".rose .string")))
  face = tab.bounding_box(css(".rose .face"))
  expect pixels(tab, "rose") >= 12.0

  // The string is level, so its box has no height. It runs from behind the face to the tag.
  expect holds(face, BoundingBox { ..string, width: 0.0 })
  expect (string.x + string.width - tag.x).abs() < 1.0 and tag.y < string.y < tag.y + tag.height

  (x, y) = (tag.x + tag.width / 2.0, tag.y + tag.height / 2.0)
  point_at_pixel(tab, x, y)
  tab.pointer_down()
  point_at_pixel(tab, x, y - 80.0)
  for (part, before) in [("name-tag path", tag), ("string", string), ("face", face)] {
    expect (tab.bounding_box(css(".rose .{part}")).y - before.y + 80.0).abs() < 1.0
  }
}

// The tags keep clear of that room, so this is what keeps them off the faces.
test "every face stays within the room that's kept for it" {
  set_time_limit(240s)
  setup = heap(each(".", "Who buys lunch?"), 5, Spot { x: 500, y: 999 })
  staged = samples.stage(setup)
  tab = open_phone(address_of(setup), 1360)
  stage = tab.bounding_box(css("#cellar"))
  scale = stage.width / F64(staged.cellar.width * 20)
  for i, entrant in staged.entrants {
    room = expressions.room(entrant.center, staged.race.plants[i].size)
    on_screen = BoundingBox {
      x: stage.x + F64(room.left) * scale,
      y: stage.y + F64(room.top) * scale,
      width: F64(room.width()) * scale,
      height: F64(room.height()) * scale,
    }

    for it in expressions.of(staged.race.plants[i], entrant.center, staged.race.won_at) {
      scrub_to(tab, it.since.ceil_div(100) * 100)
      expect holds(on_screen, tab.bounding_box(css(".{entrant.variety.name} .face")))
    }
  }
}
