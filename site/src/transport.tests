import test_tabs { css, open_tab, wait }
import ./reading { picture, scrub_to, skip_to_end, tiles_of }

with test_tabs

test "a race plays to its end, with the same 507 tiles in every frame" {
  tab = open_tab("/")
  tab.set_frame_rate(4)
  tab.click("Start the race")
  always(() => tab.count(css(".tiles path")) == 507, () => wait(25s))
  expect tab.is_visible("Replay")
  expect tab.count(css(".letter")) == 257 and tab.count(css(".leaf")) >= 22
}

test "the finished lettering spells the phrase" {
  tab = open_tab("/")
  skip_to_end(tab)
  tiles = ["russet", "rose", "vitelotte"].flat_map(variety => tiles_of(tab, variety))
  expect picture(tiles.filter(it => it.part == "letter").map(it => it.cell)) == [
    "####  #####  #### #####      #### ####  #   # ####   ####",
    "#   # #     #       #       #     #   # #   # #   # #    ",
    "#   # #     #       #       #     #   # #   # #   # #    ",
    "####  ####   ###    #        ###  ####  #   # #   #  ### ",
    "#   # #         #   #           # #     #   # #   #     #",
    "#   # #         #   #           # #     #   # #   #     #",
    "####  ##### ####    #       ####  #      ###  ####  #### ",
    "                                                         ",
    "                                                         ",
    "        #####  ###  ####  ##### #   # ##### ####         ",
    "        #     #   # #   # #     #   # #     #   #        ",
    "        #     #   # #   # #     #   # #     #   #        ",
    "        ####  #   # ####  ####  #   # ####  ####         ",
    "        #     #   # # #   #      # #  #     # #          ",
    "        #     #   # #  #  #      # #  #     #  #         ",
    "        #      ###  #   # #####   #   ##### #   #        ",
  ]

  squares = tiles.filter(it => it.part != "leaf")
  expect Set.of(squares.map(it => it.cell)).size == squares.size
}

test "pausing holds the race still, and carrying on resumes it" {
  tab = open_tab("/")
  tab.set_frame_rate(4)
  tab.click("Start the race")
  wait(4s)
  tab.click("Pause")
  written = tab.count(css(".letter"))
  wait(4s)
  expect written > 0 and tab.count(css(".letter")) == written
  tab.click("Carry on")
  wait(1s)
  expect tab.count(css(".letter")) > written
}

test "a replay starts from fat potatoes, and passes through the same pictures" {
  tab = open_tab("/")
  scrub_to(tab, 9000)
  first_time = tiles_of(tab, "rose")
  skip_to_end(tab)
  tab.click("Replay")
  expect tab.count(css(".tuber")) == 507
  scrub_to(tab, 9000)
  expect tiles_of(tab, "rose") == first_time
}
