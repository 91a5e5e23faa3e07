// Which entries the list keeps when it's full, and in what order. Examples come first, and then the
// tests that follow the model through many steps. Those have no matches in them.
import random
import test_tabs { BrowserTab, css, open_tab }
import ./choosing { link_to, use_seed }
import ./playing { finish, finish_heats, skip_to_end }
import ./reading { entries, heat, standings }

with test_tabs

// The list as README.md describes it, with a seed for each race. `finished` and `unfinished` begin
// with the one that was seen last, and `listed` with the one that was added last.
data Model { finished: List<Int> = [], unfinished: List<Int> = [], listed: List<Int> = [] }

fn Model.see(edit self, seed: Int, is_finished: Bool) {
  if not @listed.has(seed) { @listed.insert(0, seed) }
  if is_finished or @finished.has(seed) {
    @unfinished.retain(it => it != seed)
    @finished = [seed] + @finished.filter(it => it != seed)
  } else {
    @unfinished = [seed] + @unfinished.filter(it => it != seed)
  }
}

// Those that were seen longest ago go, once everything in a step has been seen.
fn Model.make_room(edit self) {
  @finished.truncate(8)
  @unfinished.truncate(8)
  @listed = @listed.filter(it => @finished.has(it) or @unfinished.has(it))
}

fn Model.expect_shown_in(self, tab: BrowserTab) {
  seeds = @listed.sorted_by(it => @unfinished.has(it))
  expect tab.texts(css(".history small")) == seeds.map(it => "#{it} I")
  expect tab.count(css(".history button", showing: "Not finished")) == @unfinished.size
}

test "the eight latest races are kept, newest first" {
  tab = open_tab("/")
  tab.type("Your phrase", "I")
  for seed in 1..=9 { finish(tab, seed) }
  expect tab.texts(css(".history small")) == List.filled_by(8, i => "#{9 - i} I")
}

test "a favorite that has just been brought back isn't the next to go" {
  tab = open_tab("/")
  tab.type("Your phrase", "I")
  for seed in 1..=8 { finish(tab, seed) }
  tab.click(css(".history button", showing: "#1 I"))
  finish(tab, 9)
  expect tab.texts(css(".history small")) == [9, 8, 7, 6, 5, 4, 3, 1].map(it => "#{it} I")
}

test "after a reload the list is in the same order, and the same race is next to go" {
  set_time_limit(120s)
  tab = open_tab("/")
  for seed in 1..=8 { finish(tab, seed) }
  tab.click(css(".history button", showing: "#1 "))
  before = entries(tab)
  tab.reload()
  expect entries(tab) == before and before.size == 8
  finish(tab, 9)
  expect tab.texts(css(".history small"))
    == [9, 8, 7, 6, 5, 4, 3, 1].map(it => "#{it} Best spuds forever")
}

test "a finished match is one of the eight winners" {
  set_time_limit(120s)
  tab = open_tab(link_to(1))
  for seed in 1..=8 { finish(tab, seed) }
  tab.click("Play a match")
  finish_heats(tab, 3)
  expect tab.texts(css(".history small"))
    == ["Match #8 I"] + [8, 7, 6, 5, 4, 3, 2].map(it => "#{it} I")
  tab.click("Leave the match")
  for seed in 11..=18 { finish(tab, seed) }
  expect entries(tab).all(it => not it.contains("Match")) and tab.stored_keys(:local).size == 8
}

test "pressing the oldest unfinished entry of a full list keeps it, and its heats" {
  set_time_limit(240s)
  tab = open_tab("/")
  for seed in 1..=8 {
    use_seed(tab, seed)
    tab.click("Play a match")
    if seed == 1 { finish_heats(tab, 2) }
    tab.click("Leave the match")
  }

  tab.click(css(".history button", showing: "#1 "))
  expect tab.texts(css(".history small"))
    == ["#8 Best spuds forever"] + [8, 7, 6, 5, 4, 3, 1].map(it => "Match #{it} Best spuds forever")
  tab.visit("/")
  tab.click(css(".history button", showing: "#1 "))
  expect heat(tab) == "Heat 2 of 3"
  expect standings(tab).map(it => it.words().list()[1..3].join(" "))
    == ["Mabel 3+1", "Otis 0+3", "Priya 1+0"]
}

// This is the first two examples, in any order.
test "in any order of racing and going back, the list has the races that were seen last" {
  set_time_limit(120s)
  tab = open_tab("/")
  tab.type("Your phrase", "I")
  var rng = random.new(each(1, 2)), model = Model {}
  for fresh in 1..=60 {
    is_new = model.finished.is_empty() or rng.below(2) == 0
    seed = if is_new { fresh } else { model.finished[rng.below(model.finished.size)] }
    if is_new or rng.below(3) == 0 {
      finish(tab, seed)
    } else {
      tab.click(css(".history button", showing: "#{seed} I"))
    }

    model.see(seed, true)
    model.make_room()
    model.expect_shown_in(tab)
  }
}

// This is the last example, for any unfinished race and not just the oldest.
test "whichever entry of a full list is pressed, it keeps its place, and was seen last" {
  set_time_limit(480s)
  tab = open_tab(link_to(1))
  skip_to_end(tab)
  var rng = random.new(1), model = Model {}
  model.see(1, true)
  for fresh in 2..=30 {
    use_seed(tab, fresh)
    candidates = model.unfinished[..]
    chosen = if candidates.size < 8 { 1 } else { candidates[[7, 6, rng.below(8)][fresh % 3]] }
    tab.click(css(".history button", showing: "#{chosen} I"))
    for seed in [fresh, chosen] { model.see(seed, false) }
    model.make_room()
    model.expect_shown_in(tab)
    if rng.below(4) == 0 { tab.reload() }
    expect tab.texts(css(".history [aria-current=true] small")) == ["#{chosen} I"]
  }
}

// This mixes the two tests above, and adds reloads, links and a second tab.
test "two tabs show one list, through any order of racing, going back, reloads and links" {
  set_time_limit(960s)
  tabs = [open_tab(link_to(101)), open_tab(link_to(102))]
  var rng = random.new(each(1, 2)), model = Model {}
  for fresh in 1..=80 {
    tab = tabs[rng.below(2)]
    match rng.below(4) {
      0 => tab.reload()
      1 => tab.visit(link_to(fresh))
      2 => use_seed(tab, fresh)
      else => {}
    }

    model.expect_shown_in(tab)
    on_show = tab.value("Seed").to_int() else panic("there's no seed")
    is_at_finish = tab.is_visible("Replay")
    if not is_at_finish and (model.listed.is_empty() or rng.below(2) == 0) {
      skip_to_end(tab)
      model.see(on_show, true)
    } else {
      chosen = model.listed[rng.below(model.listed.size)]
      tab.click(css(".history button", showing: "#{chosen} I"))
      expect tab.value("Seed") == "{chosen}"
      expect tab.is_visible("Replay") == model.finished.has(chosen)
      if not is_at_finish or model.listed.has(on_show) { model.see(on_show, is_at_finish) }
      model.see(chosen, false)
    }

    model.make_room()
    for either in tabs { model.expect_shown_in(either) }
  }

  expect model.finished.size == 8 and model.unfinished.size == 8
}
