import random
import test_tabs { BrowserTab, css, open_tab, wait }
import ./playing { scrub_to, skip_to_end }
import ./reading { all_cells_of, attribute, cells_of, picture }

with test_tabs

test "a typed phrase is the one that gets written" {
  tab = open_tab("/")
  tab.type("Your phrase", "hí!")
  skip_to_end(tab)
  cells = all_cells_of(tab, "letter")
  expect picture(cells) == [
    "#   # ###  #",
    "#   #  #   #",
    "#   #  #   #",
    "#####  #   #",
    "#   #  #   #",
    "#   #  #    ",
    "#   # ###  #",
  ]
}

test "a phrase with nothing to write is explained, and can't be raced" {
  tab = open_tab("/")
  tab.type("Your phrase", "  ")
  expect tab.is_visible("Type something for the potatoes to write.")
  expect tab.is_disabled("Start the race") and tab.is_disabled("Time in the race")
  tab.type("Your phrase", "%🥔")
  expect tab.has_text(css("#phrase-problem"), "can't write % 🥔.")
    and tab.is_disabled("Start the race")
  tab.type("Your phrase", "ß".repeat(17))
  expect warnings(tab) == "{cut_warning} Only the first 32 characters fit."
  expect tab.is_enabled("Start the race")
}

test "a phrase never loses its end without a word" {
  tab = open_tab("/")
  tab.type("Your phrase", "")
  tab.paste(
    "Your phrase",
    each("Happy birthday to my dearest friend Sam", "100% of us wait… and wait… again"),
  )
  expect tab.has_text(css(".controls"), "Only the first 32 characters fit.")
}

// What's typed, and the number of characters and grooves that it's carved with.
table Key  | typed: Str | length: Int | grooves: Int {
  letter   | "l"        | 1           | 11
  accented | "l\u{301}" | 1           | 11
  ellipsis | "…"        | 3           | 3
  new_word | " l"       | 2           | 11
  emoji    | "🥔"       | 0           | 0
}

test "whatever is pasted is carved in full, or else the page says what's missing" {
  set_time_limit(120s)
  tab = open_tab("/")
  var rng = random.new(1)
  for count in 1..=36 {
    var keys: List<Key> = [:letter]
    for _ in 0..count { keys.push(Key.all[rng.below(Key.all.size)]) }
    pasted = keys.map(it => it.typed).join("")
    tab.type("Your phrase", "")
    tab.paste("Your phrase", pasted)

    carved = attribute(tab, css(".grooves path"), "d").bytes.count(it => it == 'M')
    warning = warnings(tab)
    if warning.contains("Only the first 32 characters fit.") {
      expect pasted.char_count() > 32 or keys.sum(it => it.length) > 32
    } else {
      expect carved == keys.sum(it => it.grooves)
      expect warning.contains("🥔") == keys.has(:emoji)
    }

    expect tab.value("Your phrase") == pasted
  }
}

// Races the phrase, and returns how many lines it ends on, its letter tiles and all the tiles.
fn race_phrase(tab: BrowserTab, typed: Str) -> (Int, Int, Int) {
  tab.type("Your phrase", "")
  tab.paste("Your phrase", typed)
  skip_to_end(tab)
  cells = all_cells_of(tab, "letter")
  (picture(cells).size.ceil_div(9), cells.size, tab.count(css(".tiles path")))
}

fn warnings(tab: BrowserTab) -> Text { tab.texts(css("#phrase-problem")).join("") }

const cut_warning =
  "A word of over 20 characters is cut in half. " + "Add a space where you'd like it to break."

test "an ordinary greeting isn't cut in half" {
  set_time_limit(120s)
  tab = open_tab("/")
  expect race_phrase(tab, "Congratulations!!") == (1, 236, 486) and warnings(tab) == ""
  expect race_phrase(tab, "Happy 90th great-grandmother") == (3, 404, 654) and warnings(tab) == ""
}

test "a word is cut only from its 21st character, and then the page says so" {
  set_time_limit(120s)
  tab = open_tab("/")
  expect race_phrase(tab, "Supercalifragilistic!").0 == 2 and warnings(tab) == cut_warning
  expect race_phrase(tab, "Supercalifragilistic").0 == 1 and warnings(tab) == ""
}

test "the page warns of just those words that are written with over 20 characters" {
  set_time_limit(120s)
  tab = open_tab("/")
  key = Key.all[each(0..Key.all.size)]
  for letters in 16..=22 {
    tab.type("Your phrase", "")
    tab.paste("Your phrase", "Hi " + "l".repeat(letters) + key.typed)
    written = if key == :new_word { letters } else { letters + key.length }
    expect warnings(tab).contains(cut_warning) == (written > 20)
    expect warnings(tab).contains("🥔") == (key == :emoji)
  }
}

test "friends' names keep all their letters, and their tags keep their spelling" {
  set_time_limit(120s)
  tab = open_tab("/")
  tab.type("Name of potato 1", "Søren")
  expect race_phrase(tab, "Søren & Łukasz") is (_, 187, 438) and warnings(tab) == ""
  expect race_phrase(tab, "Đorđe, Þór, cœur, Ǽ") is (_, 272, 522) and warnings(tab) == ""
  expect tab.texts(css(".name-tag"))[0] == "Søren"
  tab.type("Your phrase", "Søren Ж")
  expect warnings(tab) == "Potatoes can't write Ж. They know A to Z, digits and simple marks."
}

test "a letter that's written as two counts as two" {
  tab = open_tab("/")
  for (count, expected) in [
    (10, ""),
    (11, cut_warning),
    (17, "{cut_warning} Only the first 32 characters fit."),
  ] {
    tab.type("Your phrase", "")
    tab.paste("Your phrase", "æ".repeat(count))
    expect warnings(tab) == expected
  }
}

test "a new phrase stops the race, but a new name doesn't" {
  tab = open_tab("/")
  tab.set_frame_rate(4)
  tab.click("Start the race")
  wait(3s)
  tab.type("Name of potato 1", "Ada")
  tab.type("Name of potato 2", " ")
  expect tab.texts(css(".name-tag")) == ["Ada", "Pink Désirée", "Priya"]
  expect tab.is_visible("Pause") and tab.count(css(".letter")) > 0
  tab.type("Your phrase", "Mash")
  wait(3s)
  expect tab.is_visible("Start the race") and tab.count(css(".letter")) == 0
}

test "there are always from two to five potatoes" {
  tab = open_tab("/")
  tab.click("Remove Otis")
  expect tab.is_disabled("Remove Mabel") and tab.value("Name of potato 1") == "Mabel"
  for _ in 0..3 { tab.click("Add a potato") }
  expect tab.texts(css(".name-tag")) == ["Mabel", "Priya", "Otis", "Chip", "Wen"]
  expect tab.is_disabled("Add a potato")
}

test "a new potato takes a name that nobody has" {
  tab = open_tab("/")
  tab.type("Name of potato 1", "Chip")
  for _ in 0..2 { tab.click("Add a potato") }
  expect tab.texts(css(".name-tag")) == ["Chip", "Mabel", "Priya", "Otis", "Wen"]
}

test "choosing a rival's variety swaps with it" {
  tab = open_tab("/")
  tab.type("Variety of potato 1", "Violet Baron")
  expect tab.texts(css(".vitelotte .name-tag")) == ["Otis"]
  expect tab.texts(css(".russet .name-tag")) == ["Priya"]
}

test "another seed gives another race, and the first seed brings the first race back" {
  tab = open_tab("/")
  scrub_to(tab, 7000)
  first_race = cells_of(tab, "rose", "letter")
  skip_to_end(tab)
  tab.click("Race again")
  expect tab.is_visible("Pause") and tab.value("Seed") != "311"
  scrub_to(tab, 7000)
  expect cells_of(tab, "rose", "letter") != first_race
  tab.type("Name of potato 2", "Bo")
  tab.type("Seed", "311")
  scrub_to(tab, 7000)
  expect cells_of(tab, "rose", "letter") == first_race
}

test "a seed that isn't one is explained, and the field goes back to the seed in use" {
  tab = open_tab("/")
  tab.type("Seed", each("", "0", "10000", "spud"))
  expect tab.is_visible("A seed is a number from 1 to 9999.")
  tab.focus("Your phrase")
  expect tab.value("Seed") == "311" and not tab.is_visible("A seed is a number from 1 to 9999.")
}

test "a recent winner can be pressed while the seed's warning is showing" {
  set_time_limit(120s)
  tab = open_tab("/")
  skip_to_end(tab)
  tab.type("Your phrase", "Mash")
  tab.type("Seed", "")
  expect tab.bounding_box(css(".history button")).y > tab.bounding_box(css(".extras .problem")).y
  tab.click(css(".history button"))
  expect tab.value("Your phrase") == "Best spuds forever"
}

// A press takes the focus from a field before it becomes a click.
test "no button moves when a field is left, whatever was typed in it" {
  set_time_limit(120s)
  tab = open_tab("/")
  tab.resize(each(1280, 360), 1400)
  skip_to_end(tab)
  for field in ["Your phrase", "Name of potato 1", "Seed"] {
    for typed in ["", "%", "7"] {
      tab.type(field, typed)
      before = tab.bounding_boxes(css("button"))
      tab.focus("Add a potato")
      expect tab.bounding_boxes(css("button")) == before
    }

    skip_to_end(tab)
  }
}

test "Enter in the phrase starts the race, unless there's nothing to write" {
  tab = open_tab("/")
  tab.type("Your phrase", "")
  tab.press("enter")
  expect tab.is_disabled("Start the race")
  tab.type("Your phrase", "Go")
  for _ in 0..2 { tab.press("enter") }
  expect tab.is_visible("Pause")
}
