// What style.css has to keep in view, whatever the window's shape.
import random
import test_tabs { BrowserTab, css, open_tab }
import ./choosing { address_of, link_to }
import ./playing { finish_heats, skip_to_end }
import ./reading { celebration, heat }
import ./rules/samples { three_way_tie }

with test_tabs

fn expect_in_view(tab: BrowserTab, width: Int, height: Int) {
  parts = tab.bounding_boxes(css("#cellar, .heat > *, .transport .primary"))
  is_inside = parts.map(it => {
    it.x > -1.0
      and it.y > -1.0
      and it.x + it.width < F64(width + 1)
      and it.y + it.height < F64(height + 1)
  })

  expect (width, height, is_inside) == (width, height, parts.map(_ => true))
  expect parts.size >= 3 and not tab.overflows_horizontally(css("html"))
}

fn cellar_width(tab: BrowserTab) -> F64 { tab.bounding_box(css("#cellar")).width }

test "on a turned phone, a whole match is in view with no more scrolling" {
  set_time_limit(240s)
  (width, height, upright) =
    each((844, 390, 366.0), (667, 375, 351.0), (800, 360, 336.0), (932, 430, 406.0))
  tab = open_tab("/")
  tab.set_reduced_motion(true)
  tab.resize(width, height)
  tab.click("Play a match")
  cellar = tab.bounding_box(css("#cellar"))
  expect_in_view(tab, width, height)
  for number in 1..=3 {
    tab.click(if number == 1 { "Start the race" } else { "Next heat" })
    skip_to_end(tab)
    expect heat(tab) == "Heat {number} of 3" and tab.bounding_box(css("#cellar")) == cellar
    expect_in_view(tab, width, height)
  }

  expect celebration(tab) == "Priya wins the match!" and cellar.width >= upright
}

// These are the extremes, windows on either side of a change of layout, and some drawn at random.
fn windows() -> List<(Int, Int)> {
  var sizes: List<(Int, Int)> = [
    (360, 320), (360, 381), (360, 383), (449, 448), (480, 320), (559, 320), (560, 320), (785, 449),
    (785, 450), (812, 465), (864, 700), (865, 495), (895, 512), (896, 512), (1200, 513),
    (2400, 320),
  ]
  var rng = random.new(1)
  for _ in 0..15 { sizes.push((rng.between(360, 1100), rng.between(320, 700))) }
  sizes
}

fn play_again_in(tab: BrowserTab, width: Int, height: Int) {
  if heat(tab) != "" { tab.click("Leave the match") }
  tab.resize(width, height)
  tab.click("Play a match")
  expect_in_view(tab, width, height)
  finish_heats(tab, 3)
  expect_in_view(tab, width, height)
}

test "in any window a match is in view, and turning a phone doesn't shrink the cellar" {
  set_time_limit(480s)
  tab = open_tab(link_to(1))
  tab.set_reduced_motion(true)
  for (width, height) in windows() {
    play_again_in(tab, width, height)
    expect celebration(tab).ends_with(" wins the match!")

    // Upright, the cellar has the phone's whole width but for its margins.
    if height < width and height <= 480 { expect cellar_width(tab) >= F64(height - 24) }
  }
}

test "so is one that three long names share" {
  set_time_limit(480s)
  tab = open_tab(address_of(three_way_tie(["W", "M", "山"].map(letter => letter.repeat(12)))))
  tab.set_reduced_motion(true)
  for (width, height) in windows() {
    play_again_in(tab, width, height)
    expect celebration(tab).ends_with(" share the match!") and celebration(tab).contains(", ")
  }
}

test "a window with room for it all has a cellar as wide as its column" {
  set_time_limit(120s)
  tab = open_tab("/")
  tab.resize(1360, 850)
  expect cellar_width(tab) == 960.0
  tab.click("Play a match")
  for (width, height, cellar) in [
    (390, 800, 366.0), (360, 383, 336.0), (600, 563, 576.0), (864, 761, 840.0), (865, 496, 465.0),
    (1360, 531, 512.0), (1024, 768, 624.0),
  ] {
    tab.resize(width, height)
    expect cellar_width(tab) == cellar and tab.bounding_box(css(".commentary")).width == cellar
  }
}
