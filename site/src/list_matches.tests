// How a match is listed, and at which heat it comes back. The examples come first. The last test
// follows a model through any order of finishing, leaving and going back, with a single match.
import random
import test_tabs { css, open_tab }
import ./choosing { link_to, use_seed }
import ./playing { finish_heats, press_match, scrub_to, skip_to_end }
import ./reading { celebration, entries, heat, standings, totals }

with test_tabs

// A match as README.md describes it.
data Place { heat: Int = 1, counted: Int = 0 }

fn set_aside(place: Place, entry: Place?) -> Place? {
  if entry?.counted == 3 { entry } else { place }
}

test "a finished match is listed apart from its first heat, comes back, and can be forgotten" {
  set_time_limit(240s)
  tab = open_tab("/")
  skip_to_end(tab)
  tab.click("Play a match")
  finish_heats(tab, 3)
  listed: List<Text> = ["Priya Match #311 Best spuds forever", "Priya #311 Best spuds forever"]
  expect entries(tab) == listed
  tab.reload()
  for _ in 0..2 {
    tab.click(listed[1])
    expect heat(tab) == "" and tab.value("Seed") == "311" and tab.is_visible("Replay")
    tab.click(listed[0])
    expect heat(tab) == "Heat 3 of 3" and tab.is_visible("Replay") and entries(tab) == listed
    expect tab.texts(css(".history [aria-current=true]")) == [listed[0]]
  }

  tab.click("Forget these races")
  for _ in 0..2 {
    expect standings(tab) == ["1 Priya 3+3+3 9 228", "2 Mabel 1+1+0 2 259", "3 Otis 0+0+0 0 284"]
    expect entries(tab).is_empty() and tab.stored_keys(:local).is_empty()
    tab.reload()
  }

  tab.click("Leave the match")
  expect entries(tab).is_empty()
}

test "a shared match is listed under all its champions" {
  set_time_limit(120s)
  tab = open_tab("/")
  tab.click("Remove Priya")
  use_seed(tab, 135)
  tab.click("Play a match")
  finish_heats(tab, 4)
  tab.reload()
  expect entries(tab) == ["Otis and Mabel Match #135 Best spuds forever"]
}

test "a match that's left is listed as not finished, and comes back as after a reload" {
  set_time_limit(120s)
  tab = open_tab("/")
  use_seed(tab, 1)
  tab.click("Play a match")
  skip_to_end(tab)
  tab.click("Next heat")
  tab.click("Leave the match")
  expect tab.value("Seed") == "1" and tab.texts(css(".russet .name-tag")) == ["Otis"]
  expect tab.is_visible("Start the race") and tab.is_enabled("Your phrase")
  expect entries(tab) == ["Not finished Match #1 Best spuds forever"]
  tab.reload()
  press_match(tab)
  expect heat(tab) == "Heat 2 of 3" and tab.is_visible("Start the race")
  expect totals(tab) == "Mabel 3 Priya 1 Otis 0"
}

test "a match that's left by pressing an entry is listed as not finished, until it's finished" {
  set_time_limit(120s)
  tab = open_tab(link_to(1))
  skip_to_end(tab)
  tab.click("Play a match")
  finish_heats(tab, 2)
  counted = standings(tab)
  tab.click(css(".history button"))
  expect entries(tab)[1..] == ["Not finished Match #1 I"] and heat(tab) == ""
  press_match(tab)
  expect heat(tab) == "Heat 2 of 3" and tab.is_visible("Start the race")
  expect standings(tab) == counted
  finish_heats(tab, 2)
  expect entries(tab).size == 2 and not tab.is_visible("Not finished")
}

test "two tabs' standings are those of the heats that each has counted, whatever is pressed" {
  set_time_limit(960s)
  straight = open_tab(link_to(1), browser: "other")
  straight.click("Play a match")
  var expected: List<List<Text>> = [standings(straight)]
  for number in 1..=3 {
    if number > 1 { straight.click("Next heat") }
    skip_to_end(straight)
    expected.push(standings(straight))
  }

  tabs = [open_tab(link_to(1)), open_tab(link_to(1))]
  for tab in tabs { tab.click("Play a match") }
  var rng = random.new(each(1, 2, 3)), places = [Place {}, Place {}], entry: Place? = none
  for _ in 0..70 {
    which = rng.below(2)
    tab = tabs[which]
    edit place = places[which]
    match rng.below(10) {
      0 => tab.reload()
      1 => scrub_to(tab, 0)
      2 if place.counted > 0 => {
        place.heat = rng.between(1, place.counted)
        tab.click("Watch heat {place.heat} again")
      }
      3 => {
        for button in ["Leave the match", "Play a match"] { tab.click(button) }
        entry = set_aside(place, entry)
        place = Place {}
      }
      4 if entry is some(listed) => {
        press_match(tab)
        if listed.counted <= place.counted { entry = set_aside(place, entry) }
        place = entry else never
        expect tab.is_visible("Replay") == (place.counted == 3)
      }
      5..=9 if tab.is_enabled("Next heat") => {
        tab.click("Next heat")
        place.heat += 1
      }
      else => {
        skip_to_end(tab)
        place.counted = max(place.counted, place.heat)
        if place.heat == 3 { entry = place }
      }
    }

    expect heat(tab) == "Heat {place.heat} of 3" and standings(tab) == expected[place.counted]
    expect tab.is_enabled("Next heat") == (place.heat <= place.counted and place.heat < 3)
    expect (celebration(tab) != "") == (place.counted == 3)
    for either in tabs {
      expect entries(either).size == if entry is none { 0 } else { 1 }
      expect either.is_visible("Not finished") == (entry is some(it) and it.counted < 3)
    }
  }

  expect entry?.counted == 3
}
