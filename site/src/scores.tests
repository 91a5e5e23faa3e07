import test_tabs { becomes_true, css, open_tab }
import ./playing { scrub_to, skip_to_end }
import ./reading { attribute, opening_varieties }

with test_tabs

test "the census and the scores match the drawing all through the race" {
  tab = open_tab("/")
  expect tab.texts(css(".census dd")) == ["507", "0", "0", "0", "507"]
  for time in [900, 5000, 11_000, 15_500] {
    scrub_to(tab, time)
    drawn = [".tuber", ".letter", ".root, .climb", ".leaf"].map(it => "{tab.count(css(it))}")
    expect tab.texts(css(".census dd")) == drawn + ["507"]
    for variety in opening_varieties {
      written = tab.count(css(".{variety} .letter"))
      left = tab.count(css(".{variety} .tuber")) - 60
      expect tab.texts(css(".{variety} .score span")) == ["Wrote {written} tiles", "{left} left"]
    }
  }
}

test "the results match how far each stalk has climbed" {
  tab = open_tab("/")
  skip_to_end(tab)
  expect opening_varieties.map(it => tab.count(css(".{it} .climb"))) == [7, 13, 14]
  expect tab.texts(css(".score strong"))
    == ["stalled 7 tiles short", "stalled 1 tile short", "reached the light"]
  expect tab.texts(css(".census dd"))[3] == "{tab.count(css(".vitelotte .leaf"))}"
  expect tab.texts(css(".census dd"))[4] == "507"
}

test "the commentary follows the race, and a name that's changed during it" {
  set_time_limit(120s)
  tab = open_tab("/")
  tab.set_frame_rate(4)
  tab.click("Start the race")
  expect tab.is_visible("And they're off!")
  expect becomes_true(20s, () => tab.count(css(".spark")) > 0)
  expect becomes_true(20s, () => tab.is_visible("The phrase is full. Bolt for the keyhole!"))
  expect tab.count(css(".letter")) == 257 and tab.count(css(".climb")) == 0
  tab.type("Name of potato 3", "Ada")
  expect becomes_true(10s, () => tab.is_visible("Mabel stalls 1 tile short!"))
  expect becomes_true(10s, () => tab.is_visible("Ada wins, and bursts into leaf!"))
}

// Each potato has 9 + 86 + 14 tiles to race with, so the climb's 14 are 12% of them.
test "a potato's bar shows what it has left, and what the climb costs" {
  tab = open_tab("/")
  scrub_to(tab, 8000)
  left = tab.count(css(".rose .tuber")) - 60
  style = attribute(tab, css(".rose .score i"), "style").replace(" ", "")
  expect style.contains("--left:{left * 100 / 109}%") and style.contains("--notch:12%")
}

test "before a race, the caption says what can be done with the potatoes" {
  set_time_limit(120s)
  tab = open_tab("/")
  expect tab.is_visible("Drag the potatoes about, or tap the wall to drop in another.")
  for _ in 0..2 { tab.click("Add a potato") }
  expect tab.is_visible("The cellar is full. Drag the potatoes where you want them.")
  tab.click("Play a match")
  expect tab.is_visible("After each heat, everyone moves on to the next potato.")
}
