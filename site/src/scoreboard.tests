import test_tabs { BrowserTab, css, open_tab, role }
import ./choosing { link_to, use_seed }
import ./playing { finish_heats, scrub_to, skip_to_end }
import ./reading { attribute, celebration, heat, running_time, standings }

with test_tabs

// Returns the last notch of the slider at which nobody has touched the keyhole.
fn just_before_the_win(tab: BrowserTab) -> Int { running_time(tab) - 1600 }

test "a heat counts as its winner touches the keyhole, and the last one crowns a champion" {
  set_time_limit(240s)
  tab = open_tab("/")
  tab.click("Play a match")
  scrub_to(tab, just_before_the_win(tab))
  expect tab.count(css(".vitelotte .climb")) == 13 and tab.value("Seed") == "311"
  expect standings(tab) == ["1 Otis – 0 0", "1 Mabel – 0 0", "1 Priya – 0 0"]
  expect tab.is_disabled("Next heat") and not tab.is_visible("Watch heat 1 again")

  scrub_to(tab, just_before_the_win(tab) + 100)
  expect tab.count(css(".vitelotte .climb")) == 14 and tab.is_visible("Watch heat 1 again")
  expect standings(tab) == ["1 Priya 3 3 70", "2 Mabel 1 1 91", "3 Otis 0 0 96"]
  for _ in 2..=3 {
    before = standings(tab)
    tab.click("Next heat")
    for time in [0, 9000, just_before_the_win(tab)] {
      scrub_to(tab, time)
      expect tab.count(css(".tiles path")) == 507
      expect standings(tab) == before and celebration(tab) == ""
    }

    skip_to_end(tab)
    expect tab.count(css(".tiles path")) == 507
  }

  expect standings(tab) == ["1 Priya 3+3+3 9 228", "2 Mabel 1+1+0 2 259", "3 Otis 0+0+0 0 284"]
  expect celebration(tab) == "Priya wins the match!"
}

test "a name that looks like markup is shown as it was typed, in a table that's labeled" {
  set_time_limit(120s)
  tab = open_tab("/")
  tab.resize(390, 800)
  tab.type("Name of potato 1", `"><b>&'`)
  tab.click("Play a match")
  finish_heats(tab, 3)
  expect standings(tab)[2] == `3 "><b>&' 0+0+0 0 284` and tab.count(css(".standings b")) == 0
  expect tab.texts(role(:columnheader)) == ["#", "Name", "By heat", "Total", "Tiles"]
  expect tab.count(css(".standings th[scope=col]")) == 5
  expect tab.is_visible(role(:table, "Standings"))
  tab.press_in("Leave the match", "tab")
  expect tab.is_focused(role(:region, "Standings"))
}

test "a counted heat can be watched again, and isn't counted again" {
  set_time_limit(120s)
  tab = open_tab(link_to(1))
  tab.click("Play a match")
  finish_heats(tab, 2)
  counted = standings(tab)
  scrub_to(tab, 0)
  expect standings(tab) == counted and tab.is_enabled("Next heat")
  skip_to_end(tab)
  expect standings(tab) == counted and tab.count(css(".counted button")) == 2

  tab.click("Watch heat 1 again")
  expect heat(tab) == "Heat 1 of 3" and tab.value("Seed") == "1" and tab.is_visible("Pause")
  expect tab.texts(css(".name-tag")) == ["Otis", "Mabel", "Priya"]
  finish_heats(tab, 2)
  expect heat(tab) == "Heat 2 of 3" and standings(tab) == counted
}

test "each friend's line is in the color of the potato that they have now" {
  set_time_limit(120s)
  tab = open_tab(link_to(1))
  tab.click("Play a match")
  for number in 1..=3 {
    if number > 1 { tab.click("Next heat") }
    skip_to_end(tab)
    for i, name in tab.texts(css(".name-tag")) {
      expect attribute(tab, css(".standings tbody tr", showing: name), "style")
        == attribute(tab, css(".lineup li:nth-child({i + 1})"), "style")
    }
  }
}

test "two friends race four heats, and can share the match" {
  set_time_limit(120s)
  tab = open_tab("/")
  tab.click("Remove Priya")
  use_seed(tab, 135)
  tab.click("Play a match")
  for i, name in ["Otis", "Mabel", "Otis", "Mabel"] {
    if i > 0 { tab.click("Next heat") }
    expect heat(tab) == "Heat {i + 1} of 4" and tab.texts(css(".russet .name-tag")) == [name]
    skip_to_end(tab)
  }

  expect standings(tab) == ["1 Otis 2+0+2+0 4 514", "1 Mabel 0+2+0+2 4 514"]
  expect celebration(tab) == "Otis and Mabel share the match!"
}

test "on a phone, five long names fit, and the heat and champion are in view with the cellar" {
  set_time_limit(240s)
  tab = open_tab("/")
  tab.resize(390, 664)
  for _ in 0..2 { tab.click("Add a potato") }
  tab.type("Your phrase", "Who buys lunch?")
  use_seed(tab, 9997)
  for i, name in ["Otis", "Mabel", "Priya", "Chip", "Wen"] {
    tab.type("Name of potato {i + 1}", name.pad_end(12, 'W'))
  }

  tab.click("Play a match")
  expect tab.bounding_box(css(".stage")).y > -1.0
  finish_heats(tab, 5)
  expect standings(tab) == [
    "1 WenWWWWWWWWW 5+1+1+5+5 17 188",
    "2 OtisWWWWWWWW 0+5+5+0+1 11 210",
    "3 MabelWWWWWWW 0+3+3+1+1 8 191",
    "4 PriyaWWWWWWW 3+1+0+2+1 7 184",
    "5 ChipWWWWWWWW 0+0+1+3+0 4 192",
  ]
  expect heat(tab) == "Heat 5 of 5" and celebration(tab) == "WenWWWWWWWWW wins the match!"
  expect not tab.overflows_horizontally(css("html"))
  for box in tab.bounding_boxes(css(".standings td")) { expect box.x + box.width <= 390.0 - 12.0 }
  for box in tab.bounding_boxes(css(".stage, .heat")) {
    expect box.y > -1.0 and box.y + box.height <= 664.0
  }
}
