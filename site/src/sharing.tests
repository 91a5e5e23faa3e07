import codec
import json
import test_tabs { css, open_tab, wait }
import ./choosing { Change, change, choices, link_to, use_seed }
import ./playing { finish_heats, scrub_to, skip_to_end }
import ./reading { celebration, cells_of, heat, standings, totals }
import ./rules/contest { Contest, Progress }
import ./rules/link
import ./rules/replay { sent_links }
import ./rules/samples { stage }
import ./rules/setup { Setup }

with test_tabs

test "a copied link replays the same race in another browser" {
  tab = open_tab("/")
  tab.type("Your phrase", "Yam?")
  tab.type("Name of potato 1", "Zoë & co")
  tab.click("Add a potato")
  tab.press_in("Move Mabel", "left")
  tab.click("Pick a new seed")
  tab.click("Copy a link to this race")
  copied = tab.copied() else ""
  expect copied.starts_with("http")
  friend = open_tab("/?{copied.cut('?').1 else ""}", browser: "phone")
  skip_to_end(tab)
  skip_to_end(friend)
  expect friend.texts(css(".name-tag")) == ["Zoë & co", "Mabel", "Priya", "Chip"]
  expect friend.texts(css(".score")) == tab.texts(css(".score"))
  for part in ["root", "letter", "climb"] {
    expect cells_of(friend, "rose", part) == cells_of(tab, "rose", part)
  }
}

// The page runs as JavaScript, and `stage` here is the native code that replay.tests pins down.
test "a link that was sent long ago opens on the same results, with every tile in its place" {
  set_time_limit(120s)
  sent = sent_links[each(0..sent_links.size)]
  tab = open_tab("/?race={sent.code}")
  skip_to_end(tab)
  (names, scores) = (tab.texts(css(".name-tag")), tab.texts(css(".score > *")))
  expect List.filled_by(names.size, i => "{names[i]}: {scores[2 * i]}, {scores[2 * i + 1]}")
    == sent.results

  staged = stage(link.decode(sent.code) else panic("the link is refused"))
  for i, plant in staged.race.plants {
    for (part, steps) in [
      ("root", plant.root),
      ("letter", plant.lettering),
      ("climb", plant.climb),
    ] {
      drawn = cells_of(tab, staged.entrants[i].variety.name, part)
      expect Set.of(drawn) == Set.of(steps.map(step => step.to))
    }
  }
}

test "a reload keeps the setup" {
  tab = open_tab("/")
  tab.type("Your phrase", "Mash")
  wait(1s)
  tab.reload()
  expect tab.value("Your phrase") == "Mash"
}

test "so does one that comes straight after a long run of changes" {
  tab = open_tab("/")
  for typed in ["M", "Ma", "Mas", "Mash"] {
    wait(200ms)
    tab.type("Your phrase", typed)
  }

  tab.reload()
  expect tab.value("Your phrase") == "Mash"
}

test "the moment that anything is changed, the address gives the race that's on show" {
  set_time_limit(120s)
  tab = open_tab("/")
  friend = open_tab("/", browser: "phone")
  for number, kind in Change.all {
    before = choices(tab)
    change(tab, kind, number)
    friend.visit(tab.address())
    expect choices(friend) == choices(tab) and choices(tab) != before
  }
}

test "a broken link says so, and opens a race that works" {
  tab = open_tab("/?race=eyJwaHJhc2Ui")
  expect tab.is_visible("That link's race couldn't be read, so here's a fresh one.")
  expect tab.is_enabled("Start the race")
}

test "a match outlasts replays and a reload, and its copied link spoils nothing" {
  set_time_limit(240s)
  tab = open_tab("/")
  use_seed(tab, 1)
  tab.click("Play a match")
  finish_heats(tab, 2)
  counted = standings(tab)
  expect tab.texts(css(".standings td:is(:nth-child(2), :nth-child(3))"))
    == ["Mabel", "3+1", "Otis", "0+3", "Priya", "1+0"]
  tab.click("Copy a link to this match")
  friend = open_tab("/?{tab.copied()?.cut('?').1 else ""}", browser: "phone")
  expect heat(friend) == "Heat 1 of 3" and friend.value("Seed") == "1"
  expect standings(friend) == ["1 Otis – 0 0", "1 Mabel – 0 0", "1 Priya – 0 0"]

  scrub_to(tab, 0)
  skip_to_end(tab)
  tab.click("Watch heat 1 again")
  skip_to_end(tab)
  tab.reload()
  expect heat(tab) == "Heat 1 of 3" and tab.is_visible("Start the race")
  expect standings(tab) == counted

  finish_heats(tab, 3)
  for _ in 0..2 {
    expect standings(tab) == ["1 Priya 1+0+3 4 263", "2 Mabel 3+1+0 4 239", "3 Otis 0+3+0 3 269"]
    expect heat(tab) == "Heat 3 of 3" and celebration(tab) == "Priya wins the match!"
    tab.reload()
  }
}

test "a reload keeps a match that has only just begun, or has just been left" {
  tab = open_tab("/")
  tab.click("Play a match")
  tab.reload()
  expect heat(tab) == "Heat 1 of 3"
  tab.click("Leave the match")
  tab.reload()
  expect heat(tab) == "" and tab.is_enabled("Play a match")
}

test "a link to a match with two Otises, or to a heat that's too far on, is refused" {
  tab = open_tab(link_to(1))
  tab.click("Play a match")
  skip_to_end(tab)
  tab.click("Next heat")
  honest = json.encode(link.decode_match(tab.address().cut('=').1 else "") else panic("no match"))
  (from, to) = each(("Mabel", "Otis"), (`"heat":2`, `"heat":3`))
  tab.visit("/?match={codec.base64_url(honest.replace(from, to).bytes)}")
  expect tab.is_visible("That link's race couldn't be read, so here's a fresh one.")
  expect heat(tab) == "" and tab.value("Seed") == "311" and tab.is_enabled("Play a match")
}

test "the page says what a copied link will open" {
  set_time_limit(120s)
  tab = open_tab("/")
  tab.click("Copy a link to this race")
  expect tab.is_visible("Link copied. It replays this very race.")
  tab.click("Play a match")
  skip_to_end(tab)
  tab.click("Copy a link to this match")
  expect tab.is_visible("Link copied. It opens this match at heat 1, and spoils nothing.")
}

test "an address that has both a race and a match opens the match" {
  set_time_limit(120s)
  race_code = link.encode(Setup { ..Setup.opening(), seed: 5 })
  match_code = link.encode_match(Contest {
    setup: Setup { ..Setup.opening(), seed: 7 },
    progress: Progress { heat: 2, counted: 1 },
  })

  tab = open_tab("/?race={race_code}&match={match_code}")
  expect heat(tab) == "Heat 2 of 3" and tab.value("Seed") == "8"
  expect totals(tab) == "Mabel 3 Otis 1 Priya 0"
}
