import test_tabs { css, open_tab }
import ./reading { skip_to_end }

with test_tabs

// BEST SPUDS FOREVER has 257 grooves, so each of three potatoes has 38 + 22 + 9 + 86 + 14 tiles.
test "the page opens on a phrase and three fat potatoes" {
  tab = open_tab("/")
  grooves = tab.attribute(css(".grooves path"), "d") else ""
  expect grooves.bytes.count(it => it == 'M') == 257
  for variety in ["russet", "rose", "vitelotte"] {
    expect tab.count(css(".tiles.{variety} path")) == 169
  }
}

test "the page fits a phone, even with five potatoes and long names" {
  set_time_limit(120s)
  tab = open_tab("/")
  tab.resize(360, 740)
  for _ in 0..2 { tab.click("Add a potato") }
  for number in 1..=5 { tab.type("Name of potato {number}", "W".repeat(12)) }
  skip_to_end(tab)
  expect not tab.overflows_horizontally(css("html"))
}

test "nothing breaks when someone mashes the controls" {
  set_time_limit(120s)
  tab = open_tab("/")
  tab.set_frame_rate(2)
  tab.run_random_steps(80)
  expect tab.texts(css(".census dd")).last() == "{tab.count(css(".tiles path"))}"
}
