// Whose names and which spelling an entry takes, as rules/list_updates.stet decides. The heats that
// it takes are in list_matches.tests.
import test_tabs { BrowserTab, css, open_tab }
import ./choosing { link_to, use_seed }
import ./playing { finish_heats, press_match, skip_to_end }
import ./reading { celebration, entries, heat, standings }

with test_tabs

fn tagged(tab: BrowserTab) -> Text { tab.texts(css(".name-tag")).join(" ") }

// What an entry is for, and how its race comes to be on show under other names.
type Kind = winner | unfinished | unfinished_match | finished_match
type Arrival = link | reload | other_tab | other_entry

// Lists seed 1 with Ada on its first potato, and seed 2 with Otis.
fn list_as(tab: BrowserTab, kind: Kind) {
  tab.visit(link_to(2))
  skip_to_end(tab)
  use_seed(tab, 1)
  tab.type("Name of potato 1", "Ada")
  if kind is :unfinished_match | :finished_match { tab.click("Play a match") }
  if kind is :winner | :finished_match {
    finish_heats(tab, if kind == :winner { 1 } else { 3 })
  }

  tab.click(css(".history button", showing: "#2 I"))
}

// At a finish, an entry takes the names on show.

test "a finished race is listed once, under its winner's latest name" {
  tab = open_tab("/")
  tab.click("Start the race")
  expect tab.count(css(".history button")) == 0
  skip_to_end(tab)
  tab.click("Replay")
  skip_to_end(tab)
  tab.type("Name of potato 3", "Ada")
  expect tab.texts(css(".history button")) == ["Ada #311 Best spuds forever"]
}

test "a finished match takes new names only when it's finished again" {
  set_time_limit(120s)
  tab = open_tab(link_to(1))
  tab.click("Play a match")
  finish_heats(tab, 3)
  (listed, announced) = (entries(tab), celebration(tab))
  for heats_finished in [1, 3] {
    press_match(tab)
    expect celebration(tab) == announced
    tab.click("Leave the match")
    for number in 1..=3 { tab.type("Name of potato {number}", "Pal {number}") }
    tab.click("Play a match")
    finish_heats(tab, heats_finished)
    tab.click("Leave the match")
    expect (entries(tab) == listed) == (heats_finished == 1)
  }

  expect entries(tab)[0].starts_with("Pal ") and tab.count(css(".history b")) == 1
}

// When a race is left, its entry takes the names on show just if one was typed. The first test
// covers every kind of entry and each way that other names can come to be on show. The rest are
// examples of that, and add names that are typed during a replay, and the opening race's own.

test "however a race came to be on show, its entry takes its names just if one was typed" {
  set_time_limit(960s)
  kind = Kind.all[each(0..Kind.all.size)]
  (tab, other) = (open_tab(link_to(1)), open_tab(link_to(1)))
  for arrival in Arrival.all {
    for is_typed in [false, true] {
      if not entries(tab).is_empty() { tab.click("Forget these races") }
      if arrival == :other_tab { tab.visit(link_to(1)) }
      list_as(if arrival == :other_tab { other } else { tab }, kind)
      match arrival {
        :link => tab.visit(link_to(1))
        :reload => {
          use_seed(tab, 1)
          tab.type("Name of potato 2", "Bo")
          tab.reload()
        }
        :other_tab => {}
        :other_entry => use_seed(tab, 1)
      }

      if is_typed { tab.type("Name of potato 3", "Zed") }
      takes_them = is_typed and kind != :finished_match
      expected = if takes_them { tagged(tab) } else { "Ada Mabel Priya" }
      if kind is :unfinished_match | :finished_match { tab.click("Play a match") }

      // It's left either for its own entry or for another.
      for seed in if Int(arrival) % 2 == 0 { [1, 1] } else { [2, 1] } {
        tab.click(css(".history button", showing: "#{seed} I"))
      }

      if heat(tab) != "" { tab.click("Leave the match") }
      expect (arrival, is_typed, tagged(tab)) == (arrival, is_typed, expected)
    }
  }
}

test "a name that's changed during a replay isn't lost by pressing its entry" {
  tab = open_tab("/")
  skip_to_end(tab)
  tab.click("Replay")
  tab.type("Name of potato 3", "Ada")
  tab.click(css(".history button"))
  expect tab.is_visible("Ada wins, and bursts into leaf!")
  expect tab.texts(css(".history strong")) == ["Ada"]
}

test "a race that was brought back can still be renamed during its replay" {
  tab = open_tab(link_to(1))
  tab.type("Name of potato 1", "Ada")
  skip_to_end(tab)
  tab.visit(link_to(2))
  tab.click(css(".history button"))
  tab.click("Replay")
  tab.type("Name of potato 1", "Bo")
  for (seed, name) in [(2, "Otis"), (1, "Bo")] {
    tab.click(css(".history button", showing: "#{seed} I"))
    expect tab.value("Name of potato 1") == name
  }
}

test "on a later visit, the opening race's names don't replace those that it was won with" {
  set_time_limit(120s)
  tab = open_tab("/")
  tab.type("Name of potato 3", "Ada")
  skip_to_end(tab)
  tab.type("Your phrase", "I")
  skip_to_end(tab)
  listed = entries(tab)
  tab.visit("/")
  tab.click(listed[each(0, 1)])
  expect entries(tab) == listed
  tab.click("Ada #311 Best spuds forever")
  expect tab.is_visible("Ada wins, and bursts into leaf!")
}

test "a tab's old name doesn't replace one that was changed in another tab" {
  (tab, other) = (open_tab(link_to(1)), open_tab(link_to(1)))
  for either in [tab, other] { skip_to_end(either) }
  other.type("Name of potato 1", "Ada")
  tab.click(css(".history button"))
  expect tab.value("Name of potato 1") == "Ada"
}

test "on a later visit, an entry keeps its names until others are typed" {
  set_time_limit(120s)
  tab = open_tab("/")
  tab.type("Name of potato 3", "Ada")
  skip_to_end(tab)
  tab.visit("/")
  tab.click(css(".history button"))
  expect tagged(tab) == "Otis Mabel Ada"

  tab.visit("/")
  for i, name in ["Xia", "Yan", "Zed"] { tab.type("Name of potato {i + 1}", name) }
  tab.click(css(".history button"))
  expect tagged(tab) == "Xia Yan Zed" and tab.is_visible("Zed wins, and bursts into leaf!")
  expect entries(tab) == ["Zed #311 Best spuds forever"]
  tab.reload()
  expect entries(tab) == ["Zed #311 Best spuds forever"]
}

test "once one name is typed, the entry also takes those that came with the address" {
  set_time_limit(120s)
  tab = open_tab("/")
  skip_to_end(tab)
  tab.click("Replay")
  tab.type("Name of potato 1", "Ann")
  tab.reload()
  tab.type("Name of potato 3", "Zed")
  tab.click(css(".history button"))
  expect tagged(tab) == "Ann Mabel Zed" and entries(tab) == ["Zed #311 Best spuds forever"]
}

test "on a later visit, an unfinished match gives way to one with a typed name" {
  set_time_limit(120s)
  tab = open_tab("/")
  for name in ["Ann", "Xia"] {
    tab.visit("/")
    tab.type("Name of potato 1", name)
    for button in ["Play a match", "Leave the match"] { tab.click(button) }
  }

  expect entries(tab) == ["Not finished Match #311 Best spuds forever"]
  press_match(tab)
  expect tagged(tab) == "Xia Mabel Priya" and heat(tab) == "Heat 1 of 3"
}

// The test of every kind leaves out an unfinished match with a counted heat, on show or listed.

test "a link's names don't replace an unfinished match's until a heat has counted" {
  set_time_limit(120s)
  tab = open_tab(link_to(1))
  tab.click("Play a match")
  sent = tab.address()
  tab.click("Leave the match")
  tab.type("Name of potato 1", "Ada")
  tab.click("Play a match")
  tab.click("Leave the match")
  for (heats_finished, name) in [(0, "Ada"), (1, "Otis")] {
    tab.visit(sent)
    finish_heats(tab, heats_finished)
    tab.click("Leave the match")
    press_match(tab)
    expect tab.value("Name of potato 1") == name
  }
}

test "an entry that's further on than its match takes typed names, and keeps its heats" {
  set_time_limit(120s)
  tab = open_tab(link_to(1))
  tab.click("Play a match")
  finish_heats(tab, 2)
  counted = standings(tab)
  tab.click("Leave the match")
  tab.type("Name of potato 1", "Xia")
  tab.click("Play a match")
  press_match(tab)
  tab.visit("/")
  press_match(tab)
  expect heat(tab) == "Heat 2 of 3"
    and standings(tab) == counted.map(it => it.replace("Otis", "Xia"))
}

// An entry takes a spelling that was typed, unless it takes nothing at all.

test "an entry takes another spelling that's typed, but not one that came with the address" {
  set_time_limit(120s)
  tab = open_tab(link_to(2))
  skip_to_end(tab)
  tab.visit(link_to(1))
  tab.type("Your phrase", "i")
  if each(false, true) { skip_to_end(tab) }
  tab.click(css(".history button", showing: "#2 I"))
  for spelling in ["i", "Í"] {
    tab.visit(link_to(1))
    if spelling != "i" { tab.type("Your phrase", spelling) }
    tab.click(css(".history button", showing: "#1 "))
    expect tab.value("Your phrase") == spelling and entries(tab).size == 2
    expect tab.is_focused(css(".history button", showing: "#1 {spelling}"))
  }
}

test "an entry that keeps its names keeps its spelling, and one that takes names takes both" {
  set_time_limit(120s)
  tab = open_tab("/")
  tab.type("Name of potato 3", "Ada")
  skip_to_end(tab)
  tab.visit("/")
  tab.type("Your phrase", "best spuds forever")
  tab.click(css(".history button"))
  expect entries(tab) == ["Ada #311 Best spuds forever"]
  expect tab.value("Your phrase") == "Best spuds forever"

  tab.visit("/")
  tab.type("Your phrase", "best spuds forever")
  tab.type("Name of potato 1", "Xia")
  tab.click(css(".history button"))
  expect entries(tab) == ["Priya #311 best spuds forever"] and tagged(tab) == "Xia Mabel Priya"
}

test "an entry that's further on than its match takes a typed spelling only with a typed name" {
  set_time_limit(120s)
  (first_name, spelling) = each(("Otis", "Best spuds forever"), ("Xia", "best spuds forever"))
  tab = open_tab("/")
  tab.click("Play a match")
  finish_heats(tab, 2)
  tab.click("Leave the match")
  tab.type("Your phrase", "best spuds forever")
  if first_name != "Otis" { tab.type("Name of potato 1", first_name) }
  tab.click("Play a match")
  press_match(tab)
  expect heat(tab) == "Heat 2 of 3" and tab.value("Your phrase") == spelling
  expect tab.texts(css(".standings td:is(:nth-child(2), :nth-child(3))"))
    == ["Priya", "3+3", "Mabel", "1+1", first_name, "0+0"]
  expect entries(tab) == ["Not finished Match #311 {spelling}"]
}
