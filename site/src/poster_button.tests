import test_tabs { BrowserTab, css, open_tab }
import ./reading { cell_of, cells_of, skip_to_end }

with test_tabs

fn download(tab: BrowserTab) -> Text {
  tab.click("Save a poster")
  tab.downloads().last()?.text() else panic("nothing was downloaded")
}

test "the poster has the race's tiles, in the places where the page puts them" {
  tab = open_tab("/")
  tab.type("Your phrase", "Hi")
  skip_to_end(tab)
  tiles = download(tab).replace("'", "\"").split_text(`<g class="tile" transform="`).list()
  expect tiles.size - 1 == 3 * 93
  for part in ["letter", "leaf"] {
    on_poster = tiles.filter(it => it.contains("class=\"{part}\"")).map(it => cell_of(it))
    expect on_poster == ["russet", "rose", "vitelotte"].flat_map(it => cells_of(tab, it, part))
  }
}

test "the poster gives the results, and a name can't break into its markup" {
  tab = open_tab("/")
  tab.type("Name of potato 3", "<script>&")
  svg = download(tab)
  expect tab.downloads()[0].name == "potato-race-311.svg"
  expect svg.contains(">&lt;script&gt;&amp; wins!<") and not svg.contains("<script")
  expect svg.contains(">Mabel · wrote 91 tiles · stalled 1 tile short<")
}

test "the poster is of the whole race, whenever it's saved" {
  tab = open_tab("/")
  tab.type("Your phrase", "Hi")
  early = download(tab)
  skip_to_end(tab)
  expect download(tab) == early
  tab.click("Pick a new seed")
  expect download(tab) != early
}
