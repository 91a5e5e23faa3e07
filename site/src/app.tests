import test_tabs { css, open_tab, role, wait }
import ./playing { skip_to_end }
import ./reading { opening_varieties }

with test_tabs

// BEST SPUDS FOREVER has 257 grooves, so each of three potatoes has 38 + 22 + 9 + 86 + 14 tiles.
test "the page opens on a phrase and three fat potatoes" {
  tab = open_tab("/")
  grooves = tab.attribute(css(".grooves path"), "d") else ""
  expect grooves.bytes.count(it => it == 'M') == 257
  for variety in opening_varieties { expect tab.count(css(".tiles.{variety} path")) == 169 }
}

test "README.md's example runs as it's shown" {
  set_time_limit(120s)
  tab = open_tab("/")
  tab.set_frame_rate(4)
  tab.type("Your phrase", "Who buys lunch?")
  tab.click("Start the race")
  wait(18s)
  expect tab.is_visible("Otis wins, and bursts into leaf!") and tab.is_visible("Replay")
  expect tab.texts(css(".score")) == [
    "Wrote 66 tiles reached the light",
    "Wrote 70 tiles stalled 1 tile short",
    "Wrote 57 tiles beaten by 2 tiles",
  ]
}

test "the page fits a phone, even with five potatoes and long names" {
  set_time_limit(120s)
  tab = open_tab("/")
  tab.resize(360, 740)
  for _ in 0..2 { tab.click("Add a potato") }
  for number in 1..=5 { tab.type("Name of potato {number}", "W".repeat(12)) }
  skip_to_end(tab)
  expect not tab.overflows_horizontally(css("html"))
}

test "each button that Tab stops at says in words what it does, and keeps nothing for a mouse" {
  set_time_limit(120s)
  tab = open_tab("/")
  skip_to_end(tab)
  tab.focus("Move Mabel")
  tab.press("shift+tab")
  var unexplained = List<Text>(), buttons = 0
  for _ in 0..tab.count(css("button, input, select")) {
    wait(1s)
    if tab.count(css("button:focus")) == 1 {
      buttons += 1
      words = tab.texts(css("button:focus")) + tab.texts(role(:tooltip))
      if words.join("").is_blank() or tab.attribute(css(":focus"), "title") is not none {
        unexplained.push(tab.name_of(css(":focus")))
      }
    }

    tab.press("tab")
  }

  expect unexplained.join(", ") == ""
  expect buttons == tab.count(css("button"))
}

test "nothing breaks when someone mashes the controls" {
  set_time_limit(120s)
  tab = open_tab("/")
  tab.set_frame_rate(2)
  tab.run_random_steps(80)
  expect tab.texts(css(".census dd")).last() == "{tab.count(css(".tiles path"))}"
}
