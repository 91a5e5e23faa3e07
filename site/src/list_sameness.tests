// Which races count as the same one, and so are listed once. The examples come first, and the last
// test covers each kind of difference between two races.
import json
import random
import test_tabs { BrowserTab, css, open_tab }
import ./choosing { address_of, choices }
import ./playing { finish, finish_heats, skip_to_end }
import ./reading { attribute, entries }
import ./rules/link
import ./rules/samples { renamed }
import ./rules/setup { Setup, Spot }

with test_tabs

fn nudge_otis(tab: BrowserTab, keys: [Str]) {
  for key in keys { tab.press_in("Move Otis", key) }
}

// Stores a race under its own key, as first and last seen at `seen`.
fn store_race(tab: BrowserTab, setup: Setup, winner: Int?, seen: Int) {
  won = winner.map(it => "\"winner\":{it},") else ""
  text = `{"setup":` + json.encode(setup) + ",{won}\"first_seen\":{seen},\"last_seen\":{seen}\}"
  tab.store(:local, "race/{link.encode(setup.without_names())}", text)
}

// Changes that only sometimes make another race. A cell is about 20 thousandths wide, and a potato
// that's dropped in a corner rolls out of it.
type Variation = spelling | letter | name | slip | corner | order | variety | seed

fn varied(kind: Variation, edit rng: random.Rng) -> Setup {
  var it = Setup { ..Setup.opening(), phrase: "I" }
  it.potatoes[0].spot = Spot { x: 0, y: 0 }
  match kind {
    :spelling => it.phrase = ["i", " I ", "Í", "I%"][rng.below(4)]
    :letter => it.phrase = ["L", "I I", "i  i", "II"][rng.below(4)]
    :name => it.potatoes[1].name = "Ada"
    :slip => it.potatoes[1].spot.x += rng.below(20)
    :corner => it.potatoes[0].spot = Spot { x: rng.below(150), y: rng.below(100) }
    :order => it.potatoes.swap(1, 2)
    :variety => it.potatoes[2].variety = :frost
    :seed => it.seed = 1
  }

  it
}

// The grooves, the seed, and each potato's variety and place, as the page draws them.
fn race_on(tab: BrowserTab) -> Text {
  drawn = choices(tab)[2..].chunks(3).map(it => it[1..].join(" "))
  "{tab.value("Seed")} {drawn.join(" ")} {attribute(tab, css(".grooves path"), "d")}"
}

test "a potato that's moved and put back, or a space after the phrase, makes no new race" {
  set_time_limit(240s)
  tab = open_tab("/")
  for seed in 1..=8 { finish(tab, seed) }
  listed = entries(tab)
  nudge_otis(tab, ["left", "right"])
  skip_to_end(tab)
  expect entries(tab) == listed and listed[7] == "Mabel #1 Best spuds forever"

  tab.type("Your phrase", "best spuds forever ")
  skip_to_end(tab)
  expect entries(tab) == ["Priya #8 best spuds forever"] + listed[1..]
  expect tab.stored_keys(:local).size == 8

  nudge_otis(tab, ["left"])
  skip_to_end(tab)
  expect entries(tab)[0].ends_with(" #8 best spuds forever")
  expect entries(tab)[1..] == ["Priya #8 best spuds forever"] + listed[1..7]
}

test "a match is listed once, though a potato was moved and put back" {
  set_time_limit(240s)
  tab = open_tab("/")
  for _ in 0..2 {
    tab.click("Play a match")
    finish_heats(tab, 3)
    tab.click("Leave the match")
    nudge_otis(tab, ["left", "right"])
  }

  expect entries(tab) == ["Priya Match #311 Best spuds forever"]
}

test "of stored copies, a finished one or else the latest is listed, and a press erases the rest" {
  set_time_limit(120s)
  tab = open_tab("/")
  unfinished = renamed(Setup { ..Setup.opening(), phrase: "best spuds forever" }, ["Ann"])
  later =
    renamed(Setup { ..Setup.opening(), phrase: "BEST spuds forever", seed: 1 }, ["Otis", "Bo"])
  store_race(tab, Setup.opening(), 2, 1)
  store_race(tab, unfinished, none, 2)
  store_race(tab, Setup { ..Setup.opening(), seed: 1 }, 1, 3)
  store_race(tab, later, 1, 4)
  tab.reload()
  listed: List<Text> = ["Bo #1 BEST spuds forever", "Priya #311 Best spuds forever"]
  expect entries(tab) == listed and tab.stored_keys(:local).size == 4
  tab.click(listed[1])
  expect tab.texts(css(".name-tag")) == ["Otis", "Mabel", "Priya"]
  expect entries(tab) == listed and tab.stored_keys(:local).size == 2
}

test "of races that are already stored, each that looks different is listed, and just once" {
  set_time_limit(480s)
  tab = open_tab("/")
  var rng = random.new(each(1, 2, 3)), different = Set<Text>()
  for i, kind in Variation.all[..] + [:spelling, :letter, :slip, :corner] {
    it = varied(kind, edit rng)
    tab.visit(address_of(it))
    different.add(race_on(tab))

    // Some are finished, so that neither kind has more than eight.
    store_race(tab, it, if i % 2 == 0 { 0 } else { none }, i)
  }

  tab.reload()
  expect entries(tab).size == different.size and 6 <= different.size <= 10
  var brought_back = Set<Text>()
  for number in 1..=different.size {
    tab.click(css(".history button:nth-child({number})"))
    brought_back.add(race_on(tab))
    expect entries(tab).size == different.size
      and tab.count(css(".history [aria-current=true]")) == 1
  }

  expect brought_back == different
}
