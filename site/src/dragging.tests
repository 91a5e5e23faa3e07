import test_tabs { BrowserTab, css, open_blank_tab, open_tab, wait }
import ./choosing { choices }
import ./playing { skip_to_end }
import ./reading { place_of }
import ./rules/grid { Cell }

with test_tabs

// The opening cellar is 88 tiles wide. Otis is at (14, 14) and Mabel at (42, 55).
fn point_at_cell(tab: BrowserTab, x: Int, y: Int) {
  size = tab.bounding_box(css(".stage")).width / 88.0
  tab.point_at(css(".stage"), (F64(x) + 0.5) * size, (F64(y) + 0.5) * size)
}

fn carry_otis_to(tab: BrowserTab, x: Int, y: Int) {
  point_at_cell(tab, 14, 14)
  tab.pointer_down()
  point_at_cell(tab, x, y)
}

test "a potato is dragged to a new place, and a finished race starts over" {
  tab = open_tab("/")
  skip_to_end(tab)
  carry_otis_to(tab, 70, 56)
  expect tab.count(css(".landing")) == 1 and tab.count(css(".letter")) == 0
  tab.pointer_up()
  expect place_of(tab, "russet") == Cell(70, 56) and place_of(tab, "rose") == Cell(42, 55)
  expect tab.count(css(".landing")) == 0
  expect tab.is_visible("Start the race") and tab.count(css(".tuber")) == 507
}

test "a potato that's dropped on the phrase or on a rival rolls off" {
  set_time_limit(120s)
  tab = open_tab("/")
  carry_otis_to(tab, 42, each(37, 55))
  tab.pointer_up()
  otis = tab.bounding_box("Move Otis")
  expect place_of(tab, "russet") != Cell(14, 14) and place_of(tab, "rose") == Cell(42, 55)
  expect not otis.overlaps(tab.bounding_box(css(".grooves")))
  expect not otis.overlaps(tab.bounding_box(css(".rose .face")))
}

test "Escape puts a dragged potato back" {
  tab = open_tab("/")
  carry_otis_to(tab, 70, 56)
  tab.press("escape")
  point_at_cell(tab, 71, 56)
  tab.pointer_up()
  expect place_of(tab, "russet") == Cell(14, 14) and tab.count(css(".potato")) == 3
}

test "so it does after a pause that's long enough to bring up its hint" {
  tab = open_tab("/")
  carry_otis_to(tab, 70, 56)
  wait(1s)
  tab.press("escape")
  tab.pointer_up()
  expect place_of(tab, "russet") == Cell(14, 14)
}

test "a touch that the browser cancels puts it back too" {
  tab = open_blank_tab()
  tab.add_touch_screen()
  tab.visit("/")
  tab.finger_down("Move Otis", 50.0, 80.0)
  tab.finger_move("Move Otis", 50.0, 20.0)
  expect tab.count(css(".landing")) == 1
  tab.cancel_touch()
  expect place_of(tab, "russet") == Cell(14, 14) and tab.count(css(".landing")) == 0
}

test "the arrow keys move a potato a tile at a time" {
  tab = open_tab("/")
  for key in ["left", "left", "up"] { tab.press_in("Move Otis", key) }
  expect place_of(tab, "russet") == Cell(12, 13)
}

test "an arrow with Alt, Ctrl or Meta is the browser's, and doesn't move a potato" {
  tab = open_tab("/")
  skip_to_end(tab)
  for modifier in ["alt", "ctrl", "meta"] {
    for key in ["left", "right", "up", "down"] {
      tab.press_in("Move Otis", "{modifier}+{key}")
      expect place_of(tab, "russet") == Cell(14, 14) and tab.is_visible("Replay")
    }
  }
}

test "someone who tabs to a potato is told about the arrow keys" {
  tab = open_tab("/")
  tab.press("tab")
  wait(1s)
  expect tab.is_focused("Move Otis") and tab.is_visible("Drag, or use the arrow keys")
}

test "a tap on the wall drops in a potato there" {
  tab = open_tab("/")
  point_at_cell(tab, 72, 56)
  tab.pointer_down()
  tab.pointer_up()
  expect tab.texts(css(".name-tag")) == ["Otis", "Mabel", "Priya", "Chip"]
  (chip, mabel) = (place_of(tab, "fingerling"), place_of(tab, "rose"))
  expect chip.x > mabel.x + 20 and (chip.y - mabel.y).abs() <= 2
}

test "a tap on the wall or on a potato doesn't disturb a finished race" {
  tab = open_tab("/")
  skip_to_end(tab)
  for (x, y) in [(72, 56), (14, 14)] {
    point_at_cell(tab, x, y)
    tab.pointer_down()
    tab.pointer_up()
  }

  expect tab.count(css(".potato")) == 3 and tab.is_visible("Replay")
}

test "a tap on the wall of a full cellar changes neither the lineup nor the address" {
  set_time_limit(120s)
  tab = open_tab("/")
  for _ in 0..2 { tab.click("Add a potato") }
  before = (choices(tab), tab.address())
  point_at_cell(tab, 4, 36)
  expect tab.count(css("#cellar:hover")) == 1
  tab.pointer_down()
  tab.pointer_up()
  expect (choices(tab), tab.address()) == before
}
