import test_tabs { BoundingBox, BrowserTab, css, open_tab, wait }
import ./reading { attribute, running_time, scrub_to }

with test_tabs

// With less motion, the potatoes are in their places at once.
fn open_phone(address: Str = "/", width: Int = 390) -> BrowserTab {
  tab = open_tab(address)
  tab.set_reduced_motion(true)
  tab.resize(width, 800)
  tab
}

// A name's font size on the screen.
fn pixels(tab: BrowserTab, variety: Str) -> F64 {
  size = attribute(tab, css(".{variety} .name-tag text"), "font-size").to_float() else never
  units = attribute(tab, css("#cellar"), "viewBox").words().list()[2].to_float() else never
  size * tab.bounding_box(css("#cellar")).width / units
}

fn board(tab: BrowserTab, variety: Str) -> BoundingBox {
  tab.bounding_box(css(".{variety} .name-tag path"))
}

fn holds(outer: BoundingBox, inner: BoundingBox) -> Bool {
  outer.x <= inner.x
    and outer.y <= inner.y
    and inner.x + inner.width <= outer.x + outer.width
    and inner.y + inner.height <= outer.y + outer.height
}

const varieties: List<Text> = ["russet", "rose", "vitelotte", "fingerling", "frost"]

fn expect_readable(tab: BrowserTab, count: Int) {
  expect tab.count(css(".name-tag")) == count
  for variety in varieties[..count] {
    tag = board(tab, variety)
    expect pixels(tab, variety) >= 12.0
    expect holds(tag, tab.bounding_box(css(".{variety} .name-tag text")))
    expect holds(tab.bounding_box(css("#cellar")), tag)
    expect tab.bounding_boxes(css(".name-tag path, .face, .grooves")).count(it => it.overlaps(tag))
      == 1
  }

  expect not tab.overflows_horizontally(css("html"))
}

test "on a phone, the names are readable, keep still and leave the faces whole" {
  set_time_limit(120s)
  tab = open_phone()
  at_start = tab.bounding_boxes(css(".name-tag"))
  for time in [0, running_time(tab) / 200 * 100, running_time(tab)] {
    scrub_to(tab, time)
    expect_readable(tab, 3)
    expect tab.bounding_boxes(css(".name-tag")) == at_start
  }
}

test "so they are around a wider phrase" {
  set_time_limit(120s)
  tab = open_phone(width: each(360, 390))
  tab.type("Your phrase", "Congratulations!")
  expect_readable(tab, 3)
}

// DejaVu draws each of these letters, which count as one column, about two columns wide.
test "a name whose letters come from a wider font stays inside its tag" {
  set_time_limit(120s)
  tab = open_phone()
  tab.type("Name of potato 1", each("ᙱ", "🥔").repeat(12))
  expect_readable(tab, 3)
}
