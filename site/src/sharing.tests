import test_tabs { css, open_tab, wait }
import ./choosing { Change, change, choices }
import ./reading { cells_of, skip_to_end }
import ./rules/link
import ./rules/replay { sent_links }
import ./rules/samples { stage }

with test_tabs

test "a copied link replays the same race in another browser" {
  tab = open_tab("/")
  tab.type("Your phrase", "Yam?")
  tab.type("Name of potato 1", "Zoë & co")
  tab.click("Add a potato")
  tab.press_in("Move Mabel", "left")
  tab.click("Pick a new seed")
  tab.click("Copy a link to this race")
  copied = tab.copied() else ""
  expect copied.starts_with("http")
  friend = open_tab("/?{copied.cut('?').1 else ""}", browser: "phone")
  skip_to_end(tab)
  skip_to_end(friend)
  expect friend.texts(css(".name-tag")) == ["Zoë & co", "Mabel", "Priya", "Chip"]
  expect friend.texts(css(".score")) == tab.texts(css(".score"))
  for part in ["root", "letter", "climb"] {
    expect cells_of(friend, "rose", part) == cells_of(tab, "rose", part)
  }
}

// The page runs as JavaScript, and `stage` here is the native code that replay.tests pins down.
test "a link that was sent long ago opens on the same results, with every tile in its place" {
  set_time_limit(120s)
  sent = sent_links[each(0..sent_links.size)]
  tab = open_tab("/?race={sent.code}")
  skip_to_end(tab)
  (names, scores) = (tab.texts(css(".name-tag")), tab.texts(css(".score > *")))
  expect List.filled_by(names.size, i => "{names[i]}: {scores[2 * i]}, {scores[2 * i + 1]}")
    == sent.results

  staged = stage(link.decode(sent.code) else panic("the link is refused"))
  for i, plant in staged.race.plants {
    for (part, steps) in [
      ("root", plant.root),
      ("letter", plant.lettering),
      ("climb", plant.climb),
    ] {
      drawn = cells_of(tab, staged.entrants[i].variety.name, part)
      expect Set.of(drawn) == Set.of(steps.map(step => step.to))
    }
  }
}

test "a reload keeps the setup" {
  tab = open_tab("/")
  tab.type("Your phrase", "Mash")
  wait(1s)
  tab.reload()
  expect tab.value("Your phrase") == "Mash"
}

test "so does one that comes straight after a long run of changes" {
  tab = open_tab("/")
  for typed in ["M", "Ma", "Mas", "Mash"] {
    wait(200ms)
    tab.type("Your phrase", typed)
  }

  tab.reload()
  expect tab.value("Your phrase") == "Mash"
}

test "the moment that anything is changed, the address gives the race that's on show" {
  set_time_limit(120s)
  tab = open_tab("/")
  friend = open_tab("/", browser: "phone")
  for number, kind in Change.all {
    before = choices(tab)
    change(tab, kind, number)
    friend.visit(tab.address())
    expect choices(friend) == choices(tab) and choices(tab) != before
  }
}

test "a broken link says so, and opens a race that works" {
  tab = open_tab("/?race=eyJwaHJhc2Ui")
  expect tab.is_visible("That link's race couldn't be read, so here's a fresh one.")
  expect tab.is_enabled("Start the race")
}
