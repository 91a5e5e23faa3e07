// What style.css has to keep in view, whatever the window's shape.
import test_tabs { BrowserTab, css, open_tab }
import ./reading { celebration, heat, skip_to_end }

with test_tabs

fn expect_in_view(tab: BrowserTab, width: Int, height: Int) {
  parts = tab.bounding_boxes(css("#cellar, .heat > *, .transport .primary"))
  is_inside = parts.map(it => {
    it.x > -1.0
      and it.y > -1.0
      and it.x + it.width < F64(width + 1)
      and it.y + it.height < F64(height + 1)
  })

  expect (width, height, is_inside) == (width, height, parts.map(_ => true))
  expect parts.size >= 3 and not tab.overflows_horizontally(css("html"))
}

fn cellar_width(tab: BrowserTab) -> F64 { tab.bounding_box(css("#cellar")).width }

test "on a turned phone, a whole match is in view with no more scrolling" {
  set_time_limit(240s)
  (width, height, upright) =
    each((844, 390, 366.0), (667, 375, 351.0), (800, 360, 336.0), (932, 430, 406.0))
  tab = open_tab("/")
  tab.set_reduced_motion(true)
  tab.resize(width, height)
  tab.click("Play a match")
  cellar = tab.bounding_box(css("#cellar"))
  expect_in_view(tab, width, height)
  for number in 1..=3 {
    tab.click(if number == 1 { "Start the race" } else { "Next heat" })
    skip_to_end(tab)
    expect heat(tab) == "Heat {number} of 3" and tab.bounding_box(css("#cellar")) == cellar
    expect_in_view(tab, width, height)
  }

  expect celebration(tab) == "Priya wins the match!" and cellar.width >= upright
}
