import colors
import test_tabs { BrowserTab, css, open_tab, wait }
import ./playing { scrub_to, skip_to_end }
import ./reading {
  all_cells_of, attribute, cells_of, entries, opening_varieties, picture, running_time,
}

with test_tabs

test "a race plays to its end, with the same 507 tiles in every frame" {
  set_time_limit(120s)
  tab = open_tab("/")
  tab.set_frame_rate(4)
  tab.click("Start the race")
  always(() => tab.count(css(".tiles path")) == 507, () => wait(25s))
  expect tab.is_visible("Replay")
  expect tab.count(css(".letter")) == 257 and tab.count(css(".leaf")) >= 22
}

test "the finished lettering spells the phrase" {
  set_time_limit(120s)
  tab = open_tab("/")
  skip_to_end(tab)
  cells = all_cells_of(tab, "letter")
  expect picture(cells) == [
    "####  #####  #### #####      #### ####  #   # ####   ####",
    "#   # #     #       #       #     #   # #   # #   # #    ",
    "#   # #     #       #       #     #   # #   # #   # #    ",
    "####  ####   ###    #        ###  ####  #   # #   #  ### ",
    "#   # #         #   #           # #     #   # #   #     #",
    "#   # #         #   #           # #     #   # #   #     #",
    "####  ##### ####    #       ####  #      ###  ####  #### ",
    "                                                         ",
    "                                                         ",
    "        #####  ###  ####  ##### #   # ##### ####         ",
    "        #     #   # #   # #     #   # #     #   #        ",
    "        #     #   # #   # #     #   # #     #   #        ",
    "        ####  #   # ####  ####  #   # ####  ####         ",
    "        #     #   # # #   #      # #  #     # #          ",
    "        #     #   # #  #  #      # #  #     #  #         ",
    "        #      ###  #   # #####   #   ##### #   #        ",
  ]
  expect Set.of(cells).size == cells.size
}

test "pausing holds the race still, and carrying on resumes it" {
  tab = open_tab("/")
  tab.set_frame_rate(4)
  tab.click("Start the race")
  wait(4s)
  tab.click("Pause")
  written = tab.count(css(".letter"))
  wait(4s)
  expect written > 0 and tab.count(css(".letter")) == written
  tab.click("Carry on")
  wait(1s)
  expect tab.count(css(".letter")) > written
}

test "a race waits while its tab is hidden" {
  set_time_limit(120s)
  tab = open_tab("/")
  tab.set_frame_rate(4)
  tab.click("Start the race")
  wait(2s)
  hidden_at = tab.value("Time in the race").to_int() else panic("the slider has no time")
  tab.hide()
  wait(1m)
  tab.show()
  wait(300ms)
  shown_at = tab.value("Time in the race").to_int() else panic("the slider has no time")
  expect 0 < hidden_at < shown_at < hidden_at + 1000
  expect tab.is_visible("Pause") and entries(tab).is_empty()
}

test "a replay starts from fat potatoes, and passes through the same pictures" {
  tab = open_tab("/")
  scrub_to(tab, 9000)
  first_time = cells_of(tab, "rose", "letter")
  skip_to_end(tab)
  tab.click("Replay")
  expect tab.count(css(".tuber")) == 507
  scrub_to(tab, 9000)
  expect cells_of(tab, "rose", "letter") == first_time
}

fn moods_of(tab: BrowserTab, variety: Str) -> List<Text> {
  var moods = List<Text>()
  for time in 0..=running_time(tab) by 700 {
    scrub_to(tab, time)
    mood = attribute(tab, css(".potato.{variety} .face"), "class").replace("face ", "")
    if moods.last() != mood { moods.push(mood) }
  }

  moods
}

test "the faces grow more haggard, until one wins and another is spent" {
  set_time_limit(120s)
  tab = open_tab("/")
  decline: List<Text> = ["fresh", "keen", "strained", "weary", "haggard"]
  expect moods_of(tab, "vitelotte") == decline + ["triumphant"]
  expect moods_of(tab, "rose") == decline + ["spent"]
  skip_to_end(tab)
  expect tab.count(css(".vitelotte .leaf")) >= 22 and tab.count(css(".rose .tuber")) == 60
}

test "the trails between letters wither once the phrase is full" {
  tab = open_tab("/")
  drawn_trails = css(`.trail[d^="M"]`)
  scrub_to(tab, 9000)
  expect tab.count(drawn_trails) >= 3
  skip_to_end(tab)
  expect tab.count(drawn_trails) == 0 and tab.count(css(`.stalk[d^="M"]`)) == 3
}

test "each potato writes in its own color" {
  tab = open_tab("/")
  skip_to_end(tab)
  [ivory, pink, violet] = opening_varieties.filter_map(variety => {
    colors.parse(attribute(tab, css(".tiles.{variety} > :nth-child(1 of .letter)"), "fill"))
  }) else panic("a fill isn't a color")

  expect ivory.red() > ivory.green() > ivory.blue() > 180
  expect pink.red() > pink.blue() > pink.green() > 110
  expect violet.blue() > violet.red() > violet.green() > 110
}
