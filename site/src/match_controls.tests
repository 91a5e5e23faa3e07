import test_tabs { BrowserTab, css, open_tab, wait }
import ./choosing { choices, link_to, use_seed }
import ./playing { finish, scrub_to, skip_to_end }
import ./reading { cells_of, entries, heat, opening_varieties, running_time }

with test_tabs

const own_names = "Give every potato its own name first."

test "a match begins with the race on show, rewound" {
  tab = open_tab(link_to(7))
  before = choices(tab)
  skip_to_end(tab)
  tab.click("Play a match")
  expect heat(tab) == "Heat 1 of 3" and choices(tab) == before
  expect tab.is_visible("Start the race") and tab.is_disabled("Next heat")
  expect not tab.is_visible("Race again")
}

test "a blank or repeated name is explained, and the race stays as it is" {
  tab = open_tab(link_to(7))
  scrub_to(tab, 1000)
  tab.type("Name of potato 2", each(" otis", ""))
  before = choices(tab)
  expect not tab.is_visible(own_names)
  tab.click("Play a match")
  expect tab.is_visible(own_names) and tab.is_visible("Race again")
  expect choices(tab) == before and tab.value("Time in the race") == "1000"

  tab.type("Name of potato 2", "Mabel")
  tab.click("Play a match")
  expect heat(tab) == "Heat 1 of 3" and not tab.is_visible(own_names)
}

test "there's no match without a phrase that can race" {
  tab = open_tab(link_to(7))
  tab.type("Your phrase", each("", "%"))
  expect tab.is_disabled("Play a match")
}

test "the next heat plays with the next seed, and everyone on the next potato" {
  set_time_limit(120s)
  tab = open_tab("/")
  tab.click("Play a match")
  skip_to_end(tab)
  tab.click("Next heat")
  expect heat(tab) == "Heat 2 of 3" and tab.value("Seed") == "312"
  expect tab.is_visible("Pause") and tab.is_disabled("Next heat")
  for i, (variety, name) in [("russet", "Priya"), ("rose", "Otis"), ("vitelotte", "Mabel")] {
    expect tab.texts(css(".{variety} .name-tag")) == [name]
    expect tab.value("Name of potato {i + 1}") == name
    expect tab.value("Variety of potato {i + 1}") == variety
  }

  skip_to_end(tab)
  expect tab.is_visible("Priya wins, and bursts into leaf!") and entries(tab).is_empty()
}

test "a heat that's played counts too, and moving on as its leaves open doesn't count the next" {
  tab = open_tab(link_to(7))
  tab.set_frame_rate(4)
  tab.click("Play a match")
  scrub_to(tab, running_time(tab) - 2000)
  tab.click("Carry on")
  expect tab.is_disabled("Next heat")
  wait(1s)
  expect tab.is_visible("Pause")
  tab.click("Next heat")
  wait(1s)
  expect heat(tab) == "Heat 2 of 3" and tab.is_disabled("Next heat")
}

fn tiles_in(tab: BrowserTab) -> Text {
  opening_varieties
    .flat_map(variety => ["root", "letter", "climb"].flat_map(it => cells_of(tab, variety, it)))
    .map(it => "{it.x},{it.y}")
    .join(" ")
}

test "each heat is the ordinary race with its seed, and there's none after the last" {
  set_time_limit(120s)
  (tab, other) = (open_tab(link_to(9998)), open_tab(link_to(9998), browser: "other"))
  tab.click("Play a match")
  for seed in [9998, 9999, 1] {
    if seed != 9998 { tab.click("Next heat") }
    skip_to_end(tab)
    finish(other, seed)
    expect tiles_in(tab) == tiles_in(other) and running_time(tab) == running_time(other)
  }

  expect heat(tab) == "Heat 3 of 3" and tab.is_disabled("Next heat")
}

test "in a match, the fields, dragging, the arrow keys and tapping the wall change nothing" {
  set_time_limit(120s)
  tab = open_tab("/")
  before = choices(tab)
  tab.click("Play a match")
  expect tab.count(css(":is(.phrase, .lineup, .extras) :is(input, select, button):enabled")) == 0

  // Otis is at the first of these places, and the wall is bare at the second.
  for time in [0, 1000] {
    scrub_to(tab, time)
    width = tab.bounding_box(css(".stage")).width
    for (x, y) in [(0.16, 0.16), (0.82, 0.64)] {
      tab.point_at(css(".stage"), x * width, y * width)
      tab.pointer_down()
      tab.point_at(css(".stage"), 0.82 * width, 0.64 * width)
      tab.pointer_up()
      tab.press("left")
    }

    expect choices(tab) == before and tab.value("Time in the race") == "{time}"
  }

  expect tab.count(css(".handle")) == 0
}

test "a potato that's being dragged as a match begins goes back" {
  set_time_limit(120s)
  tab = open_tab("/")
  before = choices(tab)
  tab.point_at("Move Otis", 50.0, 50.0)
  tab.pointer_down()
  tab.point_at("Move Otis", 50.0, 20.0)
  expect tab.count(css(".landing")) == 1
  tab.press_in("Play a match", "enter")
  tab.pointer_up()
  expect heat(tab) == "Heat 1 of 3" and tab.count(css(".landing")) == 0 and choices(tab) == before
}

test "leaving returns to the first heat as an ordinary race, which can be changed" {
  tab = open_tab(link_to(1))
  before = choices(tab)
  tab.click("Play a match")
  skip_to_end(tab)
  tab.click("Next heat")
  tab.click("Leave the match")
  expect choices(tab) == before and tab.count(css(".heat")) == 0
  expect tab.is_visible("Start the race") and tab.is_visible("Race again")
  use_seed(tab, 5)
  tab.press_in("Move Otis", "up")
  expect choices(tab)[1] == "5" and choices(tab)[4] != before[4]
}

test "on a phone, going from one match to another brings the cellar into view" {
  set_time_limit(120s)
  tab = open_tab(link_to(1))
  tab.resize(390, 664)
  for button in ["Play a match", "Leave the match", "Pick a new seed", "Play a match"] {
    tab.click(button)
  }

  tab.click("Not finished Match #1 I")
  expect tab.value("Seed") == "1" and tab.bounding_box(css(".stage")).y > -1.0
}
