import codec
import sha256
import test_tabs { BrowserTab, css, open_tab }
import ./art/frames { Frame, difference }
import ./art/projector { Film }
import ./choosing { link_to, use_seed }
import ./playing { download, finish_heats, scrub_to, skip_to_end }
import ./reading {
  all_cells_of, attribute, cell_of, entries, opening_varieties, running_time, standings,
}

with test_tabs

test "the poster has the race's tiles, in the places where the page puts them" {
  tab = open_tab("/")
  tab.type("Your phrase", "Hi")
  skip_to_end(tab)
  tiles = download(tab).replace("'", "\"").split_text(`<g class="tile" transform="`).list()
  expect tiles.size - 1 == 3 * 93
  for part in ["letter", "leaf"] {
    on_poster = tiles.filter(it => it.contains("class=\"{part}\"")).map(it => cell_of(it))
    expect on_poster == all_cells_of(tab, part)
  }
}

test "the poster gives the results, and a name can't break into its markup" {
  tab = open_tab("/")
  tab.type("Name of potato 3", "<script>&")
  svg = download(tab)
  expect tab.downloads()[0].name == "potato-race-311.svg"
  expect svg.contains(">&lt;script&gt;&amp; wins!<") and not svg.contains("<script")
  expect svg.contains(">Mabel · wrote 91 tiles · stalled 1 tile short<")
}

test "a winner with no name goes by its variety, on the list and on the poster" {
  tab = open_tab("/")
  tab.type("Name of potato 3", "")
  skip_to_end(tab)
  expect entries(tab) == ["Violet Baron #311 Best spuds forever"]
  expect download(tab).contains(">Violet Baron wins!<")
}

test "the poster is of the whole race, whenever it's saved" {
  tab = open_tab("/")
  tab.type("Your phrase", "Hi")
  early = download(tab)
  skip_to_end(tab)
  expect download(tab) == early
  tab.click("Pick a new seed")
  expect download(tab) != early
}

// The checksum is that of the file that the page gave before its tags could grow.
test "the opening race's poster is the same file, whatever screen it's saved from" {
  set_time_limit(120s)
  tab = open_tab("/")
  for (width, height) in [(390, 800), (1360, 850)] {
    tab.resize(width, height)
    expect codec.hex(sha256.sha256(download(tab)))
      == "1bebde5a7d2288eab5506beaf8d48f48dbd28ca639e4907ebb303b4730239786"
  }
}

fn look_of(tab: BrowserTab, selector: Str, names: [Str]) -> Text {
  names.map(name => shortened(attribute(tab, css(selector), name))).join(" ")
}

// The page writes an opaque color as #rrggbbff, and the poster as #rrggbb.
fn shortened(value: Str) -> Text {
  if value.starts_with("#") and value[7..] == "ff" { value[..7] } else { value }
}

// Returns a selector for each child.
fn children(tab: BrowserTab, parent: Str) -> List<Text> {
  List.filled_by(tab.count(css("{parent} > *")), i => "{parent} > :nth-child({i + 1})")
}

fn frame_on(tab: BrowserTab, varieties: [Str]) -> Frame {
  var frame = Frame {}
  for i, variety in varieties {
    for tile in children(tab, ".tiles.{variety}") {
      frame.add_tile(look_of(tab, tile, ["class", "d", "fill"]), look_of(tab, tile, ["transform"]))
    }

    // The first half of the paths have the stems that are grown.
    group = "#cellar > :nth-child({i + 1} of .stems)"
    paths = children(tab, group)
    for position, path in paths {
      style = look_of(tab, group, ["stroke"])
        + " "
        + look_of(tab, path, ["stroke-width", "stroke-opacity"])
      curves = look_of(tab, path, ["d"])
      for curve in curves.split('M').list()[1..] {
        frame.add_stem(style, "M{curve}", position < paths.size / 2)
      }
    }

    face = ".potato.{variety} .face"
    pose = look_of(tab, face, ["transform"])
    for shape in children(tab, face) {
      frame.faces.push("{pose} {look_of(tab, shape, ["d", "fill", "stroke", "stroke-width"])}")
    }
  }

  frame
}

test "partway through its loop, the poster has the page's tiles, stems and faces" {
  set_time_limit(240s)
  tab = open_tab("/")
  tab.type("Your phrase", "Ox")
  tab.click("Remove Otis")
  film = Film(download(tab))
  end = running_time(tab)

  // The moments are at the start, among the roots, letters, climb and leaves, and at the end.
  var kinds = List<Int>()
  for now in [0, 1000, 3000, end - 3500, end - 700, end] {
    scrub_to(tab, now)
    found = difference(film.frame_at(now), frame_on(tab, ["rose", "vitelotte"]))
    expect found.map(it => "at {now} ms, {it}") == none
    kinds.push([".root", ".letter", ".climb", ".leaf"].count(it => tab.count(css(it)) > 0))
  }

  expect kinds == [0, 1, 2, 3, 4, 4]
}

test "the poster gives the page's result, from the moment that the page lists the winner" {
  set_time_limit(120s)
  tab = open_tab("/")
  tab.type("Your phrase", "Yam")
  for _ in 0..2 { tab.click("Add a potato") }
  film = Film(download(tab))
  (names, end) = (tab.texts(css(".name-tag")), running_time(tab))
  for now in [0, end / 200 * 100, end - 1600] {
    scrub_to(tab, now)
    expect tab.count(css(".history strong")) == 0
    expect film.words_at(now)
      == names + ["Who will reach the light?", "Potato Letter Race · seed 311"]
  }

  skip_to_end(tab)
  scores = tab.texts(css(".score > *"))
  results =
    List.filled_by(5, i => "{names[i]} · {scores[2 * i].lower_ascii()} · {scores[2 * i + 1]}")
  headline = tab.texts(css(".history strong")).map(winner => "{winner} wins!")
  expect film.words_at(end) == names + headline + results + ["Potato Letter Race · seed 311"]
}

test "everything that names the winner does so from the moment that it touches the keyhole" {
  set_time_limit(120s)
  tab = open_tab("/")
  tab.type("Your phrase", each(".", "Ox", "Yam"))
  film = Film(download(tab))
  for now in 0..=running_time(tab) by 200 {
    scrub_to(tab, now)
    is_won = opening_varieties.any(it => tab.count(css(".{it} .climb")) == 14)
    tellers = [
      ("commentary", tab.has_text(css(".commentary"), "wins")),
      ("score", tab.count(css(".score.winner")) == 1),
      ("face", tab.count(css(".face.triumphant")) == 1),
      ("history", tab.count(css(".history button")) == 1),
      ("poster", film.words_at(now).any(it => it.ends_with(" wins!"))),
    ]
    expect tellers.filter(it => it.1 != is_won).map(it => "{it.0} at {now} ms").join(", ") == ""
  }
}

test "a heat's poster gives the standings after that heat, and only the last has a champion" {
  set_time_limit(240s)
  tab = open_tab("/")
  use_seed(tab, 157)
  tab.click("Play a match")
  finish_heats(tab, 3)
  expect standings(tab) == ["1 Mabel 0+3+3 6 250", "2 Priya 3+0+0 3 253", "3 Otis 1+1+1 3 268"]
  (last, end) = (Film(download(tab)), running_time(tab))
  expect last.words_at(end - 1600)[3..]
    == ["Heat 3 of 3", "Who will reach the light?", "Potato Letter Race · seed 159"]
  expect last.words_at(end - 1500)[8..] == [
    "Standings",
    "1. Mabel · 6 points (0+3+3) · wrote 250 tiles",
    "2. Priya · 3 points (3+0+0) · wrote 253 tiles",
    "3. Otis · 3 points (1+1+1) · wrote 268 tiles",
    "Mabel wins the match!",
    "Potato Letter Race · seed 159",
  ]

  tab.click("Watch heat 2 again")
  second = Film(download(tab))
  expect second.words_at(0)[..5]
    == ["Priya", "Otis", "Mabel", "Heat 2 of 3", "Who will reach the light?"]
  words = second.words_at(running_time(tab))
  expect words[3..5] == ["Heat 2 of 3", "Mabel wins!"]
  expect words[9..].map(it => it.cut_text(" · wrote").0) == [
    "1. Mabel · 3 points (0+3)",
    "2. Priya · 3 points (3+0)",
    "3. Otis · 2 points (1+1)",
    "Potato Letter Race · seed 158",
  ]
}

test "saving a heat's poster counts nothing, and it's the same once the heat has counted" {
  tab = open_tab(link_to(1))
  tab.click("Play a match")
  before = (standings(tab), tab.address())
  early = download(tab)
  expect (standings(tab), tab.address()) == before and tab.is_disabled("Next heat")
  skip_to_end(tab)
  expect download(tab) == early and early.contains(" · 3 points · ")
}

test "a heat's poster is named for that heat's seed" {
  set_time_limit(120s)
  tab = open_tab("/")
  tab.click("Play a match")
  skip_to_end(tab)
  for button in ["Next heat", "Save a poster"] { tab.click(button) }
  expect tab.downloads().map(it => it.name) == ["potato-race-312.svg"]
}
