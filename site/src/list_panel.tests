import random
import test_tabs { BrowserTab, css, open_tab }
import ./choosing { Change, change, choices, link_to, use_seed }
import ./playing { finish, finish_heats, scrub_to, skip_to_end }
import ./reading { celebration, entries, heat, running_time, standings, totals }

with test_tabs

test "a finished race is listed once, under its winner's latest name" {
  tab = open_tab("/")
  tab.click("Start the race")
  expect tab.count(css(".history button")) == 0
  skip_to_end(tab)
  tab.click("Replay")
  skip_to_end(tab)
  tab.type("Name of potato 3", "Ada")
  expect tab.texts(css(".history button")) == ["Ada #311 Best spuds forever"]
}

test "a race is listed even if the next one is started while its leaves are opening" {
  tab = open_tab("/")
  scrub_to(tab, running_time(tab) - 1000)
  expect tab.is_visible("Priya wins, and bursts into leaf!")
  tab.click("Race again")
  expect tab.texts(css(".history button")) == ["Priya #311 Best spuds forever"]
}

test "choosing a past race brings back its potatoes and its finish" {
  tab = open_tab("/")
  skip_to_end(tab)
  results = tab.texts(css(".score"))
  tab.type("Your phrase", "Yam")
  tab.click("Remove Priya")
  tab.click("Start the race")
  tab.click("Priya #311 Best spuds forever")
  expect tab.value("Your phrase") == "Best spuds forever" and tab.is_visible("Replay")
  expect tab.texts(css(".score")) == results
}

test "a race that's still being set up isn't lost by looking back at another" {
  tab = open_tab("/")
  skip_to_end(tab)
  tab.type("Your phrase", "Mash")
  tab.type("Name of potato 1", "Ada")
  tab.click("Priya #311 Best spuds forever")
  tab.click(css(".history button", showing: "#311 Mash"))
  expect tab.value("Your phrase") == "Mash" and tab.value("Name of potato 1") == "Ada"
  expect tab.is_visible("Start the race")
  expect tab.texts(css(".history strong")) == ["Priya", "Not finished"]
}

test "nor is a name that was changed during a replay" {
  tab = open_tab("/")
  skip_to_end(tab)
  tab.click("Replay")
  tab.type("Name of potato 3", "Ada")
  tab.click(css(".history button"))
  expect tab.is_visible("Ada wins, and bursts into leaf!")
  expect tab.texts(css(".history strong")) == ["Ada"]
}

test "the eight latest races are kept, newest first" {
  tab = open_tab("/")
  tab.type("Your phrase", "I")
  for seed in 1..=9 { finish(tab, seed) }
  expect tab.texts(css(".history small")) == List.filled_by(8, i => "#{9 - i} I")
}

test "a favorite that has just been brought back isn't the next to go" {
  tab = open_tab("/")
  tab.type("Your phrase", "I")
  for seed in 1..=8 { finish(tab, seed) }
  tab.click(css(".history button", showing: "#1 I"))
  finish(tab, 9)
  expect tab.texts(css(".history small")) == [9, 8, 7, 6, 5, 4, 3, 1].map(it => "#{it} I")
}

// Moves the seed to the front, and keeps eight.
fn see(edit seeds: List<Int>, seed: Int) {
  seeds = [seed] + seeds.filter(it => it != seed)
  seeds.truncate(8)
}

test "in any order of racing and going back, the list has the races that were seen last" {
  set_time_limit(120s)
  tab = open_tab("/")
  tab.type("Your phrase", "I")
  var rng = random.new(each(1, 2)), finished = List<Int>()
  for fresh in 1..=60 {
    is_new = finished.is_empty() or rng.below(2) == 0
    seed = if is_new { fresh } else { finished[rng.below(finished.size)] }
    if is_new or rng.below(3) == 0 {
      finish(tab, seed)
    } else {
      tab.click(css(".history button", showing: "#{seed} I"))
    }

    see(edit finished, seed)
    expect tab.texts(css(".history small")) == finished.sorted().reversed().map(it => "#{it} I")
  }
}

test "whatever has been changed, going back to a winner and returning undoes none of it" {
  set_time_limit(120s)
  tab = open_tab("/")
  tab.type("Your phrase", "I")
  for seed in 1..=8 { finish(tab, seed) }
  winners = tab.texts(css(".history button"))
  var rng = random.new(1)
  for round in 1..=12 {
    use_seed(tab, 100 + round)
    for _ in 0..3 { change(tab, Change.all[rng.below(Change.all.size)], round) }
    is_finished = round == 12
    if is_finished { skip_to_end(tab) }
    made = choices(tab)
    seed = tab.value("Seed")

    tab.click(css(".history button", showing: "#8 I"))
    expect choices(tab) != made
    tab.click(css(".history button", showing: "#{seed} "))
    expect choices(tab) == made and tab.is_visible("Replay") == is_finished

    // Races that were set aside are limited too, and never push out a winner.
    expect tab.count(css(".history button", showing: "Not finished")) == min(round, 8)
    if not is_finished { expect tab.texts(css(".history button"))[..8] == winners }
  }
}

test "after a reload the list is in the same order, and the same race is next to go" {
  set_time_limit(120s)
  tab = open_tab("/")
  for seed in 1..=8 { finish(tab, seed) }
  tab.click(css(".history button", showing: "#1 "))
  before = entries(tab)
  tab.reload()
  expect entries(tab) == before and before.size == 8
  finish(tab, 9)
  expect tab.texts(css(".history small"))
    == [9, 8, 7, 6, 5, 4, 3, 1].map(it => "#{it} Best spuds forever")
}

fn nudge_otis(tab: BrowserTab, keys: [Str]) {
  for key in keys { tab.press_in("Move Otis", key) }
}

test "a potato that's moved and put back, or a space after the phrase, makes no new race" {
  set_time_limit(240s)
  tab = open_tab("/")
  for seed in 1..=8 { finish(tab, seed) }
  listed = entries(tab)
  nudge_otis(tab, ["left", "right"])
  skip_to_end(tab)
  expect entries(tab) == listed and listed[7] == "Mabel #1 Best spuds forever"

  tab.type("Your phrase", "best spuds forever ")
  skip_to_end(tab)
  expect entries(tab) == ["Priya #8 best spuds forever"] + listed[1..]
  expect tab.stored_keys(:local).size == 8

  nudge_otis(tab, ["left"])
  skip_to_end(tab)
  expect entries(tab)[0].ends_with(" #8 best spuds forever")
  expect entries(tab)[1..] == ["Priya #8 best spuds forever"] + listed[1..7]
}

test "an entry takes another spelling that's typed, but not one that came with the address" {
  set_time_limit(120s)
  tab = open_tab(link_to(2))
  skip_to_end(tab)
  tab.visit(link_to(1))
  tab.type("Your phrase", "i")
  if each(false, true) { skip_to_end(tab) }
  tab.click(css(".history button", showing: "#2 I"))
  for spelling in ["i", "Í"] {
    tab.visit(link_to(1))
    if spelling != "i" { tab.type("Your phrase", spelling) }
    tab.click(css(".history button", showing: "#1 "))
    expect tab.value("Your phrase") == spelling and entries(tab).size == 2
    expect tab.is_focused(css(".history button", showing: "#1 {spelling}"))
  }
}

test "after a reload a winner comes back at its finish, and an unfinished race at its start" {
  set_time_limit(120s)
  tab = open_tab("/")
  skip_to_end(tab)
  tab.type("Your phrase", "Pizza?")
  tab.click("Priya #311 Best spuds forever")
  tab.reload()
  expect entries(tab) == ["Priya #311 Best spuds forever", "Not finished #311 Pizza?"]
  tab.click("Priya #311 Best spuds forever")
  expect tab.is_visible("Priya wins, and bursts into leaf!")
  expect tab.texts(css(".rose .score strong")) == ["stalled 1 tile short"]
  tab.click("Not finished #311 Pizza?")
  expect tab.value("Your phrase") == "Pizza?" and tab.is_visible("Start the race")
}

// The list as README.md describes it, with a seed for each race. `finished` and `unfinished` begin
// with the one that was seen last, and `listed` with the one that was added last.
data Model { finished: List<Int> = [], unfinished: List<Int> = [], listed: List<Int> = [] }

fn Model.see(edit self, seed: Int, is_finished: Bool) {
  if not @listed.has(seed) { @listed.insert(0, seed) }
  if is_finished or @finished.has(seed) {
    @unfinished.retain(it => it != seed)
    @finished = [seed] + @finished.filter(it => it != seed)
  } else {
    @unfinished = [seed] + @unfinished.filter(it => it != seed)
  }
}

// Those that were seen longest ago go, once everything in a step has been seen.
fn Model.make_room(edit self) {
  @finished.truncate(8)
  @unfinished.truncate(8)
  @listed = @listed.filter(it => @finished.has(it) or @unfinished.has(it))
}

fn Model.expect_shown_in(self, tab: BrowserTab) {
  seeds = @listed.sorted_by(it => @unfinished.has(it))
  expect tab.texts(css(".history small")) == seeds.map(it => "#{it} I")
  expect tab.count(css(".history button", showing: "Not finished")) == @unfinished.size
}

test "two tabs show one list, through any order of racing, going back, reloads and links" {
  set_time_limit(960s)
  tabs = [open_tab(link_to(101)), open_tab(link_to(102))]
  var rng = random.new(each(1, 2)), model = Model {}
  for fresh in 1..=80 {
    tab = tabs[rng.below(2)]
    match rng.below(4) {
      0 => tab.reload()
      1 => tab.visit(link_to(fresh))
      2 => use_seed(tab, fresh)
      else => {}
    }

    model.expect_shown_in(tab)
    on_show = tab.value("Seed").to_int() else panic("there's no seed")
    is_at_finish = tab.is_visible("Replay")
    if not is_at_finish and (model.listed.is_empty() or rng.below(2) == 0) {
      skip_to_end(tab)
      model.see(on_show, true)
    } else {
      chosen = model.listed[rng.below(model.listed.size)]
      tab.click(css(".history button", showing: "#{chosen} I"))
      expect tab.value("Seed") == "{chosen}"
      expect tab.is_visible("Replay") == model.finished.has(chosen)
      if not is_at_finish or model.listed.has(on_show) { model.see(on_show, is_at_finish) }
      model.see(chosen, false)
    }

    model.make_room()
    for either in tabs { model.expect_shown_in(either) }
  }

  expect model.finished.size == 8 and model.unfinished.size == 8
}

test "whichever entry of a full list is pressed, it keeps its place, and was seen last" {
  set_time_limit(480s)
  tab = open_tab(link_to(1))
  skip_to_end(tab)
  var rng = random.new(1), model = Model {}
  model.see(1, true)
  for fresh in 2..=30 {
    use_seed(tab, fresh)
    candidates = model.unfinished[..]
    chosen = if candidates.size < 8 { 1 } else { candidates[[7, 6, rng.below(8)][fresh % 3]] }
    tab.click(css(".history button", showing: "#{chosen} I"))
    for seed in [fresh, chosen] { model.see(seed, false) }
    model.make_room()
    model.expect_shown_in(tab)
    if rng.below(4) == 0 { tab.reload() }
    expect tab.texts(css(".history [aria-current=true] small")) == ["#{chosen} I"]
  }
}

test "on a later visit, the opening race's names don't replace those that it was won with" {
  set_time_limit(120s)
  tab = open_tab("/")
  tab.type("Name of potato 3", "Ada")
  skip_to_end(tab)
  tab.type("Your phrase", "I")
  skip_to_end(tab)
  listed = entries(tab)
  tab.visit("/")
  tab.click(listed[each(0, 1)])
  expect entries(tab) == listed
  tab.click("Ada #311 Best spuds forever")
  expect tab.is_visible("Ada wins, and bursts into leaf!")
}

test "nor does a tab's old name replace one that was changed in another tab" {
  (tab, other) = (open_tab(link_to(1)), open_tab(link_to(1)))
  for either in [tab, other] { skip_to_end(either) }
  other.type("Name of potato 1", "Ada")
  tab.click(css(".history button"))
  expect tab.value("Name of potato 1") == "Ada"
}

test "a race that was brought back can still be renamed during its replay" {
  tab = open_tab(link_to(1))
  tab.type("Name of potato 1", "Ada")
  skip_to_end(tab)
  tab.visit(link_to(2))
  tab.click(css(".history button"))
  tab.click("Replay")
  tab.type("Name of potato 1", "Bo")
  for (seed, name) in [(2, "Otis"), (1, "Bo")] {
    tab.click(css(".history button", showing: "#{seed} I"))
    expect tab.value("Name of potato 1") == name
  }
}

fn tagged(tab: BrowserTab) -> Text { tab.texts(css(".name-tag")).join(" ") }

test "on a later visit, an entry keeps its names until others are typed" {
  set_time_limit(120s)
  tab = open_tab("/")
  tab.type("Name of potato 3", "Ada")
  skip_to_end(tab)
  tab.visit("/")
  tab.click(css(".history button"))
  expect tagged(tab) == "Otis Mabel Ada"

  tab.visit("/")
  for i, name in ["Xia", "Yan", "Zed"] { tab.type("Name of potato {i + 1}", name) }
  tab.click(css(".history button"))
  expect tagged(tab) == "Xia Yan Zed" and tab.is_visible("Zed wins, and bursts into leaf!")
  expect entries(tab) == ["Zed #311 Best spuds forever"]
  tab.reload()
  expect entries(tab) == ["Zed #311 Best spuds forever"]
}

test "once one name is typed, the entry also takes those that came with the address" {
  set_time_limit(120s)
  tab = open_tab("/")
  skip_to_end(tab)
  tab.click("Replay")
  tab.type("Name of potato 1", "Ann")
  tab.reload()
  tab.type("Name of potato 3", "Zed")
  tab.click(css(".history button"))
  expect tagged(tab) == "Ann Mabel Zed" and entries(tab) == ["Zed #311 Best spuds forever"]
}

fn press_match(tab: BrowserTab) { tab.click(css(".history button", showing: "Match")) }

test "a finished match is listed apart from its first heat, comes back, and can be forgotten" {
  set_time_limit(240s)
  tab = open_tab("/")
  skip_to_end(tab)
  tab.click("Play a match")
  finish_heats(tab, 3)
  listed: List<Text> = ["Priya Match #311 Best spuds forever", "Priya #311 Best spuds forever"]
  expect entries(tab) == listed
  tab.reload()
  for _ in 0..2 {
    tab.click(listed[1])
    expect heat(tab) == "" and tab.value("Seed") == "311" and tab.is_visible("Replay")
    tab.click(listed[0])
    expect heat(tab) == "Heat 3 of 3" and tab.is_visible("Replay") and entries(tab) == listed
    expect tab.texts(css(".history [aria-current=true]")) == [listed[0]]
  }

  tab.click("Forget these races")
  for _ in 0..2 {
    expect standings(tab) == ["1 Priya 3+3+3 9 228", "2 Mabel 1+1+0 2 259", "3 Otis 0+0+0 0 284"]
    expect entries(tab).is_empty() and tab.stored_keys(:local).is_empty()
    tab.reload()
  }

  tab.click("Leave the match")
  expect entries(tab).is_empty()
}

test "a match that's left is listed as not finished, and comes back as after a reload" {
  set_time_limit(120s)
  tab = open_tab("/")
  use_seed(tab, 1)
  tab.click("Play a match")
  skip_to_end(tab)
  tab.click("Next heat")
  tab.click("Leave the match")
  expect tab.value("Seed") == "1" and tab.texts(css(".russet .name-tag")) == ["Otis"]
  expect tab.is_visible("Start the race") and tab.is_enabled("Your phrase")
  expect entries(tab) == ["Not finished Match #1 Best spuds forever"]
  tab.reload()
  press_match(tab)
  expect heat(tab) == "Heat 2 of 3" and tab.is_visible("Start the race")
  expect totals(tab) == "Mabel 3 Priya 1 Otis 0"
}

test "so is one that's left at a heat's finish by pressing an entry, until it's finished" {
  set_time_limit(120s)
  tab = open_tab(link_to(1))
  skip_to_end(tab)
  tab.click("Play a match")
  finish_heats(tab, 2)
  counted = standings(tab)
  tab.click(css(".history button"))
  expect entries(tab)[1..] == ["Not finished Match #1 I"] and heat(tab) == ""
  press_match(tab)
  expect heat(tab) == "Heat 2 of 3" and tab.is_visible("Start the race")
  expect standings(tab) == counted
  finish_heats(tab, 2)
  expect entries(tab).size == 2 and not tab.is_visible("Not finished")
}

test "pressing the oldest unfinished entry of a full list keeps it, and its heats" {
  set_time_limit(240s)
  tab = open_tab("/")
  for seed in 1..=8 {
    use_seed(tab, seed)
    tab.click("Play a match")
    if seed == 1 { finish_heats(tab, 2) }
    tab.click("Leave the match")
  }

  tab.click(css(".history button", showing: "#1 "))
  expect tab.texts(css(".history small"))
    == ["#8 Best spuds forever"] + [8, 7, 6, 5, 4, 3, 1].map(it => "Match #{it} Best spuds forever")
  tab.visit("/")
  tab.click(css(".history button", showing: "#1 "))
  expect heat(tab) == "Heat 2 of 3"
  expect standings(tab).map(it => it.words().list()[1..3].join(" "))
    == ["Mabel 3+1", "Otis 0+3", "Priya 1+0"]
}

test "a shared match is listed under all its champions" {
  set_time_limit(120s)
  tab = open_tab("/")
  tab.click("Remove Priya")
  use_seed(tab, 135)
  tab.click("Play a match")
  finish_heats(tab, 4)
  tab.reload()
  expect entries(tab) == ["Otis and Mabel Match #135 Best spuds forever"]
}

test "a match is listed once, though a potato was moved and put back" {
  set_time_limit(240s)
  tab = open_tab("/")
  for _ in 0..2 {
    tab.click("Play a match")
    finish_heats(tab, 3)
    tab.click("Leave the match")
    nudge_otis(tab, ["left", "right"])
  }

  expect entries(tab) == ["Priya Match #311 Best spuds forever"]
}

test "a finished match is one of the eight winners" {
  set_time_limit(120s)
  tab = open_tab(link_to(1))
  for seed in 1..=8 { finish(tab, seed) }
  tab.click("Play a match")
  finish_heats(tab, 3)
  expect tab.texts(css(".history small"))
    == ["Match #8 I"] + [8, 7, 6, 5, 4, 3, 2].map(it => "#{it} I")
  tab.click("Leave the match")
  for seed in 11..=18 { finish(tab, seed) }
  expect entries(tab).all(it => not it.contains("Match")) and tab.stored_keys(:local).size == 8
}

test "a finished match takes new names only when it's finished again" {
  set_time_limit(120s)
  tab = open_tab(link_to(1))
  tab.click("Play a match")
  finish_heats(tab, 3)
  (listed, announced) = (entries(tab), celebration(tab))
  for heats_finished in [1, 3] {
    press_match(tab)
    expect celebration(tab) == announced
    tab.click("Leave the match")
    for number in 1..=3 { tab.type("Name of potato {number}", "Pal {number}") }
    tab.click("Play a match")
    finish_heats(tab, heats_finished)
    tab.click("Leave the match")
    expect (entries(tab) == listed) == (heats_finished == 1)
  }

  expect entries(tab)[0].starts_with("Pal ") and tab.count(css(".history b")) == 1
}

test "a link's names don't replace an unfinished match's until a heat has counted" {
  set_time_limit(120s)
  tab = open_tab(link_to(1))
  tab.click("Play a match")
  sent = tab.address()
  tab.click("Leave the match")
  tab.type("Name of potato 1", "Ada")
  tab.click("Play a match")
  tab.click("Leave the match")
  for (heats_finished, name) in [(0, "Ada"), (1, "Otis")] {
    tab.visit(sent)
    finish_heats(tab, heats_finished)
    tab.click("Leave the match")
    press_match(tab)
    expect tab.value("Name of potato 1") == name
  }
}

test "on a later visit, an unfinished match gives way to one with a typed name" {
  set_time_limit(120s)
  tab = open_tab("/")
  for name in ["Ann", "Xia"] {
    tab.visit("/")
    tab.type("Name of potato 1", name)
    for button in ["Play a match", "Leave the match"] { tab.click(button) }
  }

  expect entries(tab) == ["Not finished Match #311 Best spuds forever"]
  press_match(tab)
  expect tagged(tab) == "Xia Mabel Priya" and heat(tab) == "Heat 1 of 3"
}

// What an entry is for, and how its race comes to be on show under other names.
type Kind = winner | unfinished | unfinished_match | finished_match
type Arrival = link | reload | other_tab | other_entry

// Lists seed 1 with Ada on its first potato, and seed 2 with Otis.
fn list_as(tab: BrowserTab, kind: Kind) {
  tab.visit(link_to(2))
  skip_to_end(tab)
  use_seed(tab, 1)
  tab.type("Name of potato 1", "Ada")
  if kind is :unfinished_match | :finished_match { tab.click("Play a match") }
  if kind is :winner | :finished_match {
    finish_heats(tab, if kind == :winner { 1 } else { 3 })
  }

  tab.click(css(".history button", showing: "#2 I"))
}

test "however a race came to be on show, its entry takes its names just if one was typed" {
  set_time_limit(960s)
  kind = Kind.all[each(0..Kind.all.size)]
  (tab, other) = (open_tab(link_to(1)), open_tab(link_to(1)))
  for arrival in Arrival.all {
    for is_typed in [false, true] {
      if not entries(tab).is_empty() { tab.click("Forget these races") }
      if arrival == :other_tab { tab.visit(link_to(1)) }
      list_as(if arrival == :other_tab { other } else { tab }, kind)
      match arrival {
        :link => tab.visit(link_to(1))
        :reload => {
          use_seed(tab, 1)
          tab.type("Name of potato 2", "Bo")
          tab.reload()
        }
        :other_tab => {}
        :other_entry => use_seed(tab, 1)
      }

      if is_typed { tab.type("Name of potato 3", "Zed") }
      takes_them = is_typed and kind != :finished_match
      expected = if takes_them { tagged(tab) } else { "Ada Mabel Priya" }
      if kind is :unfinished_match | :finished_match { tab.click("Play a match") }

      // It's left either for its own entry or for another.
      for seed in if Int(arrival) % 2 == 0 { [1, 1] } else { [2, 1] } {
        tab.click(css(".history button", showing: "#{seed} I"))
      }

      if heat(tab) != "" { tab.click("Leave the match") }
      expect (arrival, is_typed, tagged(tab)) == (arrival, is_typed, expected)
    }
  }
}

test "an entry that's further on than its match takes typed names, and keeps its heats" {
  set_time_limit(120s)
  tab = open_tab(link_to(1))
  tab.click("Play a match")
  finish_heats(tab, 2)
  counted = standings(tab)
  tab.click("Leave the match")
  tab.type("Name of potato 1", "Xia")
  tab.click("Play a match")
  press_match(tab)
  tab.visit("/")
  press_match(tab)
  expect heat(tab) == "Heat 2 of 3"
    and standings(tab) == counted.map(it => it.replace("Otis", "Xia"))
}

test "an entry that keeps its names keeps its spelling, and one that takes names takes both" {
  set_time_limit(120s)
  tab = open_tab("/")
  tab.type("Name of potato 3", "Ada")
  skip_to_end(tab)
  tab.visit("/")
  tab.type("Your phrase", "best spuds forever")
  tab.click(css(".history button"))
  expect entries(tab) == ["Ada #311 Best spuds forever"]
  expect tab.value("Your phrase") == "Best spuds forever"

  tab.visit("/")
  tab.type("Your phrase", "best spuds forever")
  tab.type("Name of potato 1", "Xia")
  tab.click(css(".history button"))
  expect entries(tab) == ["Priya #311 best spuds forever"] and tagged(tab) == "Xia Mabel Priya"
}

test "an entry that's further on than its match takes a typed spelling only with a typed name" {
  set_time_limit(120s)
  (first_name, spelling) = each(("Otis", "Best spuds forever"), ("Xia", "best spuds forever"))
  tab = open_tab("/")
  tab.click("Play a match")
  finish_heats(tab, 2)
  tab.click("Leave the match")
  tab.type("Your phrase", "best spuds forever")
  if first_name != "Otis" { tab.type("Name of potato 1", first_name) }
  tab.click("Play a match")
  press_match(tab)
  expect heat(tab) == "Heat 2 of 3" and tab.value("Your phrase") == spelling
  expect tab.texts(css(".standings td:is(:nth-child(2), :nth-child(3))"))
    == ["Priya", "3+3", "Mabel", "1+1", first_name, "0+0"]
  expect entries(tab) == ["Not finished Match #311 {spelling}"]
}

// A match as README.md describes it.
data Place { heat: Int = 1, counted: Int = 0 }

fn set_aside(place: Place, entry: Place?) -> Place? {
  if entry?.counted == 3 { entry } else { place }
}

test "two tabs' standings are those of the heats that each has counted, whatever is pressed" {
  set_time_limit(960s)
  straight = open_tab(link_to(1), browser: "other")
  straight.click("Play a match")
  var expected: List<List<Text>> = [standings(straight)]
  for number in 1..=3 {
    if number > 1 { straight.click("Next heat") }
    skip_to_end(straight)
    expected.push(standings(straight))
  }

  tabs = [open_tab(link_to(1)), open_tab(link_to(1))]
  for tab in tabs { tab.click("Play a match") }
  var rng = random.new(each(1, 2, 3)), places = [Place {}, Place {}], entry: Place? = none
  for _ in 0..70 {
    which = rng.below(2)
    tab = tabs[which]
    edit place = places[which]
    match rng.below(10) {
      0 => tab.reload()
      1 => scrub_to(tab, 0)
      2 if place.counted > 0 => {
        place.heat = rng.between(1, place.counted)
        tab.click("Watch heat {place.heat} again")
      }
      3 => {
        for button in ["Leave the match", "Play a match"] { tab.click(button) }
        entry = set_aside(place, entry)
        place = Place {}
      }
      4 if entry is some(listed) => {
        press_match(tab)
        if listed.counted <= place.counted { entry = set_aside(place, entry) }
        place = entry else never
        expect tab.is_visible("Replay") == (place.counted == 3)
      }
      5..=9 if tab.is_enabled("Next heat") => {
        tab.click("Next heat")
        place.heat += 1
      }
      else => {
        skip_to_end(tab)
        place.counted = max(place.counted, place.heat)
        if place.heat == 3 { entry = place }
      }
    }

    expect heat(tab) == "Heat {place.heat} of 3" and standings(tab) == expected[place.counted]
    expect tab.is_enabled("Next heat") == (place.heat <= place.counted and place.heat < 3)
    expect (celebration(tab) != "") == (place.counted == 3)
    for either in tabs {
      expect entries(either).size == if entry is none { 0 } else { 1 }
      expect either.is_visible("Not finished") == (entry is some(it) and it.counted < 3)
    }
  }

  expect entry?.counted == 3
}
