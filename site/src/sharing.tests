import test_tabs { css, open_tab, wait }
import ./reading { cells_of, skip_to_end }

with test_tabs

test "a copied link replays the same race in another browser" {
  tab = open_tab("/")
  tab.type("Your phrase", "Yam?")
  tab.type("Name of potato 1", "Zoë & co")
  tab.click("Add a potato")
  tab.press_in("Move Mabel", "left")
  tab.click("Pick a new seed")
  tab.click("Copy a link to this race")
  copied = tab.copied() else ""
  expect copied.starts_with("http")
  friend = open_tab("/?{copied.cut('?').1 else ""}", browser: "phone")
  skip_to_end(tab)
  skip_to_end(friend)
  expect friend.texts(css(".name-tag")) == ["Zoë & co", "Mabel", "Priya", "Chip"]
  expect friend.texts(css(".score")) == tab.texts(css(".score"))
  for part in ["root", "letter", "climb"] {
    expect cells_of(friend, "rose", part) == cells_of(tab, "rose", part)
  }
}

test "a reload keeps the setup" {
  tab = open_tab("/")
  tab.type("Your phrase", "Mash")
  wait(1s)
  tab.reload()
  expect tab.value("Your phrase") == "Mash"
}

test "a broken link says so, and opens a race that works" {
  tab = open_tab("/?race=eyJwaHJhc2Ui")
  expect tab.is_visible("That link's race couldn't be read, so here's a fresh one.")
  expect tab.is_enabled("Start the race")
}
