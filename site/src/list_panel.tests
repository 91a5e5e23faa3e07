// When an ordinary race is listed, and what its entry brings back. The list's other rules are in
// list_room.tests, list_sameness.tests, list_names.tests, list_matches.tests and
// list_storage.tests.
import random
import test_tabs { css, open_tab }
import ./choosing { Change, change, choices, use_seed }
import ./playing { finish, scrub_to, skip_to_end }
import ./reading { entries, running_time }

with test_tabs

test "a race is listed even if the next one is started while its leaves are opening" {
  tab = open_tab("/")
  scrub_to(tab, running_time(tab) - 1000)
  expect tab.is_visible("Priya wins, and bursts into leaf!")
  tab.click("Race again")
  expect tab.texts(css(".history button")) == ["Priya #311 Best spuds forever"]
}

test "choosing a past race brings back its potatoes and its finish" {
  tab = open_tab("/")
  skip_to_end(tab)
  results = tab.texts(css(".score"))
  tab.type("Your phrase", "Yam")
  tab.click("Remove Priya")
  tab.click("Start the race")
  tab.click("Priya #311 Best spuds forever")
  expect tab.value("Your phrase") == "Best spuds forever" and tab.is_visible("Replay")
  expect tab.texts(css(".score")) == results
}

test "after a reload a winner comes back at its finish, and an unfinished race at its start" {
  set_time_limit(120s)
  tab = open_tab("/")
  skip_to_end(tab)
  tab.type("Your phrase", "Pizza?")
  tab.click("Priya #311 Best spuds forever")
  tab.reload()
  expect entries(tab) == ["Priya #311 Best spuds forever", "Not finished #311 Pizza?"]
  tab.click("Priya #311 Best spuds forever")
  expect tab.is_visible("Priya wins, and bursts into leaf!")
  expect tab.texts(css(".rose .score strong")) == ["stalled 1 tile short"]
  tab.click("Not finished #311 Pizza?")
  expect tab.value("Your phrase") == "Pizza?" and tab.is_visible("Start the race")
}

test "a race that's still being set up isn't lost by looking back at another" {
  tab = open_tab("/")
  skip_to_end(tab)
  tab.type("Your phrase", "Mash")
  tab.type("Name of potato 1", "Ada")
  tab.click("Priya #311 Best spuds forever")
  tab.click(css(".history button", showing: "#311 Mash"))
  expect tab.value("Your phrase") == "Mash" and tab.value("Name of potato 1") == "Ada"
  expect tab.is_visible("Start the race")
  expect tab.texts(css(".history strong")) == ["Priya", "Not finished"]
}

// This is the test above for every kind of change, and with a full list.
test "whatever has been changed, going back to a winner and returning undoes none of it" {
  set_time_limit(120s)
  tab = open_tab("/")
  tab.type("Your phrase", "I")
  for seed in 1..=8 { finish(tab, seed) }
  winners = tab.texts(css(".history button"))
  var rng = random.new(1)
  for round in 1..=12 {
    use_seed(tab, 100 + round)
    for _ in 0..3 { change(tab, Change.all[rng.below(Change.all.size)], round) }
    is_finished = round == 12
    if is_finished { skip_to_end(tab) }
    made = choices(tab)
    seed = tab.value("Seed")

    tab.click(css(".history button", showing: "#8 I"))
    expect choices(tab) != made
    tab.click(css(".history button", showing: "#{seed} "))
    expect choices(tab) == made and tab.is_visible("Replay") == is_finished

    // Races that were set aside are limited too, and never push out a winner.
    expect tab.count(css(".history button", showing: "Not finished")) == min(round, 8)
    if not is_finished { expect tab.texts(css(".history button"))[..8] == winners }
  }
}
