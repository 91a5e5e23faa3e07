import test_tabs { css, open_tab }

with test_tabs

// BEST SPUDS FOREVER has 257 grooves, so each of three potatoes has 38 + 22 + 9 + 86 + 14 tiles.
test "the page opens on a phrase and three fat potatoes" {
  tab = open_tab("/")
  grooves = tab.attribute(css(".grooves path"), "d") else ""
  expect grooves.bytes.count(it => it == 'M') == 257
  for variety in ["russet", "rose", "vitelotte"] {
    expect tab.count(css(".tiles.{variety} path")) == 169
  }
}
