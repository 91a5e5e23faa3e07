// How the list is kept on the device, shared between tabs and forgotten.
import codec
import test_tabs { BrowserTab, TabStorageArea, becomes_true, css, open_tab, wait }
import ./choosing { link_to }
import ./playing { finish, finish_heats, scrub_to, skip_to_end }
import ./reading { celebration, entries, running_time }

with test_tabs

const not_stored = "Its latest changes couldn't be stored, so a reload will lose them."

fn seeds(tab: BrowserTab) -> Text {
  tab.texts(css(".history small")).map(it => it.cut(' ').0).join(" ")
}

fn on_device(tab: BrowserTab) -> Map<Text, Text> {
  Map.of(tab.stored_keys(:local), key => (key, tab.stored(:local, key) else panic("it has gone")))
}

// Makes in a tab's browser the writes that turned `before` into `after` in another.
fn deliver(
  tab: BrowserTab,
  before: Map<Text, Text>,
  after: Map<Text, Text>,
  is_heard: Bool = true,
) {
  for key in after.keys() + before.keys() {
    if after.get(key) != before.get(key) {
      tab.store(:local, key, after.get(key), is_heard: is_heard)
    }
  }
}

fn expect_nothing_stored(tab: BrowserTab) {
  for area in TabStorageArea.all { expect tab.stored_keys(area).is_empty() }
}

// What's stored, and what isn't.

test "opening the page or a link changes nothing that's stored, and shows the address's race" {
  set_time_limit(120s)
  tab = open_tab(link_to(1))
  for seed in 1..=8 { finish(tab, seed) }
  (listed, before) = (entries(tab), on_device(tab))
  for (address, seed) in [
    ("/", "311"),
    (link_to(1)[..], "1"),
    (link_to(9)[..], "9"),
    ("/?race=x", "311"),
  ] {
    tab.visit(address)
    wait(5s)
    expect tab.value("Seed") == seed and tab.is_visible("Start the race")
    expect entries(tab) == listed and on_device(tab) == before
  }
}

test "a link and a poster are the same whatever is listed" {
  set_time_limit(120s)
  tab = open_tab(link_to(3))
  for button in ["Copy a link to this race", "Save a poster"] { tab.click(button) }
  copied = tab.copied()
  for seed in 1..=3 { finish(tab, seed) }
  tab.set_clipboard("")
  for button in ["Copy a link to this race", "Save a poster"] { tab.click(button) }
  expect tab.copied() == copied and tab.downloads()[1] == tab.downloads()[0]
}

test "a race that's dropped from the list is dropped from the device" {
  set_time_limit(120s)
  tab = open_tab(link_to(1))
  for seed in 1..=10 { finish(tab, seed) }
  expect on_device(tab).size == 8
}

test "races that were stored before there were matches stay listed, and come back" {
  set_time_limit(120s)
  tab = open_tab(link_to(1))
  potatoes = `"potatoes":[{"name":"Otis","variety":"russet","spot":{"x":160,"y":220}},`
    + `{"name":"Mabel","variety":"rose","spot":{"x":480,"y":850}},`
    + `{"name":"Ada","variety":"vitelotte","spot":{"x":840,"y":220}}]}`
  for (phrase, rest) in [
    ("Best spuds forever", `,"winner":2,"first_seen":1,"last_seen":1}`),
    ("Yam", `,"first_seen":2,"last_seen":2}`),
  ] {
    setup = `{"phrase":"` + phrase + `","seed":311,` + potatoes
    nameless = setup.replace("Otis", "").replace("Mabel", "").replace("Ada", "")
    tab.store(:local, "race/{codec.base64_url(nameless.bytes)}", `{"setup":` + setup + rest)
  }

  old_keys = tab.stored_keys(:local)
  tab.click("Play a match")
  finish_heats(tab, 3)
  tab.reload()
  expect entries(tab)[1..] == ["Ada #311 Best spuds forever", "Not finished #311 Yam"]
  expect old_keys.all(key => on_device(tab).has(key))
  tab.click("Ada #311 Best spuds forever")
  expect tab.is_visible("Ada wins, and bursts into leaf!")
}

// Two tabs that save.

test "two tabs that race side by side both list both" {
  set_time_limit(120s)
  tabs = [open_tab(link_to(1)), open_tab(link_to(2))]
  for tab in tabs {
    tab.set_frame_rate(4)
    scrub_to(tab, running_time(tab) - 2000)
    tab.click("Carry on")
  }

  wait(3s)
  expect seeds(tabs[0]) == seeds(tabs[1]) and seeds(tabs[0]).words().list().sorted() == ["#1", "#2"]
}

// Two browsers stand for two tabs that each save before the other's write has reached them.
test "finishes whose saves cross are both kept" {
  set_time_limit(120s)
  (first, second) = (open_tab(link_to(1)), open_tab(link_to(1), browser: "other"))
  for seed in 1..=8 { finish(first, seed) }
  before = on_device(first)
  deliver(second, Map(), before)
  finish(first, 9)
  finish(second, 10)
  (from_first, from_second) = (on_device(first), on_device(second))
  deliver(first, before, from_second)
  deliver(second, before, from_first)
  expect seeds(first) == seeds(second)
  expect Set.of(seeds(first).words().list()) == Set.of("#10 #9 #8 #7 #6 #5 #4 #3".words().list())

  // The two are tied, and still mustn't change places under someone's finger.
  for seed in [9, 10] {
    first.click(css(".history button", showing: "#{seed} I"))
    expect seeds(first) == seeds(second)
  }
}

test "a tab that slept through another's finish doesn't erase it" {
  set_time_limit(120s)
  (tab, other) = (open_tab(link_to(2)), open_tab(link_to(1), browser: "other"))
  skip_to_end(other)
  deliver(tab, Map(), on_device(other), is_heard: false)
  skip_to_end(tab)
  tab.reload()
  expect seeds(tab) == "#2 #1"
}

// Stored data that the page wouldn't have written.

test "nonsense opens as an empty list, and the next finish outlasts a reload" {
  set_time_limit(120s)
  tab = open_tab(link_to(1))
  for seed in 1..=2 { finish(tab, seed) }
  nonsense = each("mashed", "", "null", "[]", `{"setup":7}`)
  for key in tab.stored_keys(:local) { tab.store(:local, key, nonsense) }
  tab.reload()
  expect entries(tab).is_empty()
  skip_to_end(tab)
  tab.reload()
  expect seeds(tab) == "#2" and on_device(tab).size == 1
}

test "a stored race that's outside a link's limits isn't listed, and the others still are" {
  set_time_limit(120s)
  tab = open_tab(link_to(1))
  skip_to_end(tab)
  (key, honest) = (on_device(tab).keys()[0], on_device(tab).values()[0])
  finish(tab, 2)
  for (from, to) in [
    ("rose", "russet"),
    ("rose", "yam"),
    (`"seed":1`, `"seed":0`),
    ("160", "1000"),
    ("Otis", "Otis the 13th"),
    (`"I"`, `"I am thirty-three characters long"`),
    (`"potatoes":`, `"potatoes":[],"were":`),
    (`"winner":`, `"winner":3,"was":`),
    (`"winner":`, `"winner":-1,"was":`),
  ] {
    tab.store(:local, key, honest)
    expect seeds(tab) == "#2 #1"
    tab.store(:local, key, honest.replace(from, to))
    expect seeds(tab) == "#2"
    tab.reload()
    expect seeds(tab) == "#2"
  }
}

test "a stored match that the controls couldn't reach isn't listed" {
  set_time_limit(120s)
  tab = open_tab(link_to(1))
  tab.click("Play a match")
  finish_heats(tab, 3)
  (key, honest) = (on_device(tab).keys()[0], on_device(tab).values()[0])
  for (from, to) in [
    ("Mabel", "OTIS"),
    ("Mabel", " "),
    (`"I"`, `"%"`),
    (`"heat":3`, `"heat":4`),
    (`"counted":3`, `"counted":1`),
    (`"counted":3`, `"counted":2`),
    (`"counted":3`, `"counted":4`),
    (`"winner":`, `"was":`),
    (`"tied_with":`, `"tied_with":[3],"was":`),
  ] {
    tab.store(:local, key, honest)
    expect entries(tab).size == 1
    tab.store(:local, key, honest.replace(from, to))
    expect entries(tab).is_empty()
  }
}

test "a race that's stored twice, with the highest number, is listed once and blocks no other" {
  set_time_limit(120s)
  tab = open_tab(link_to(1))
  skip_to_end(tab)
  honest = on_device(tab).values()[0]
  tab.store(:local, "race/twin", honest.replace(`"last_seen":`, `"last_seen":4294967295,"was":`))
  finish(tab, 2)
  expect seeds(tab) == "#2 #1"
}

// A device that won't store anything.

test "with the storage full, a finish is listed and comes back, until a reload" {
  set_time_limit(120s)
  tab = open_tab("/")
  expect tab.is_visible("This list is kept on this device.")
  tab.set_storage_full(true)
  skip_to_end(tab)
  tab.type("Your phrase", "Yam")
  tab.hide()
  tab.show()
  tab.click("Priya #311 Best spuds forever")
  expect tab.is_visible("Priya wins, and bursts into leaf!") and tab.is_visible(not_stored)
  expect entries(tab) == ["Priya #311 Best spuds forever", "Not finished #311 Yam"]
  tab.reload()
  expect entries(tab).is_empty()
}

test "with the storage full, a match is listed and comes back, until a reload" {
  set_time_limit(120s)
  tab = open_tab(link_to(1))
  tab.set_storage_full(true)
  tab.click("Play a match")
  finish_heats(tab, 3)
  announced = celebration(tab)
  tab.click("Leave the match")
  tab.click(css(".history button"))
  expect celebration(tab) == announced and announced != "" and tab.is_visible(not_stored)
  tab.reload()
  expect entries(tab).is_empty() and celebration(tab) == announced
}

test "races that can't be stored cost none that were, and are stored once there's room" {
  set_time_limit(120s)
  (tab, other) = (open_tab(link_to(1)), open_tab(link_to(1)))
  for seed in 1..=8 { finish(tab, seed) }
  tab.set_storage_full(true)
  for seed in 9..=10 { finish(tab, seed) }
  expect seeds(tab) == "#10 #9 #8 #7 #6 #5 #4 #3" and seeds(other) == "#8 #7 #6 #5 #4 #3 #2 #1"
  tab.set_storage_full(false)
  finish(tab, 11)
  expect seeds(other) == "#11 #10 #9 #8 #7 #6 #5 #4" and not tab.is_visible(not_stored)
}

// Forgetting.

test "forgetting empties the list in every tab, and leaves each on its finish" {
  set_time_limit(120s)
  tabs = [open_tab("/"), open_tab("/")]
  expect not tabs[0].is_visible("Forget these races")
  for i, tab in tabs { finish(tab, i + 1) }
  for tab in tabs { expect seeds(tab) == "#2 #1" }
  finishes = tabs.map(tab => (tab.address(), tab.texts(css(".commentary, .score"))))
  tabs[0].click("Forget these races")
  wait(10s)
  expect tabs.map(tab => (tab.address(), tab.texts(css(".commentary, .score")))) == finishes
  for tab in tabs {
    tab.hide()
    tab.show()
    expect entries(tab).is_empty() and tab.is_visible("Replay")
    expect not tab.is_visible("Forget these races")
    expect_nothing_stored(tab)
    tab.reload()
    expect entries(tab).is_empty()
  }
}

test "forgetting also erases what can't be read, wasn't heard of or couldn't be stored" {
  set_time_limit(120s)
  tab = open_tab(link_to(1))
  skip_to_end(tab)
  tab.store(:local, "race/torn", `{"setup":{"potatoes":[{"name":"Priya"`, is_heard: false)
  tab.set_storage_full(true)
  finish(tab, 2)
  tab.click("Forget these races")
  expect entries(tab).is_empty()
  expect_nothing_stored(tab)
}

test "a forgotten race is listed again only when it's raced again" {
  set_time_limit(120s)
  (tab, other) = (open_tab(link_to(1)), open_tab(link_to(2)))
  skip_to_end(tab)
  tab.click("Forget these races")
  tab.type("Name of potato 1", "Ada")
  scrub_to(tab, running_time(tab) - 500)
  skip_to_end(other)
  tab.click(css(".history button"))
  expect seeds(tab) == "#2"

  other.click("Forget these races")
  tab.click("Replay")
  skip_to_end(tab)
  expect seeds(other) == "#2"
}

test "a tab that slept through the forgetting doesn't put the races back" {
  set_time_limit(120s)
  tab = open_tab(link_to(1))
  for seed in 1..=2 { finish(tab, seed) }
  deliver(tab, on_device(tab), Map(), is_heard: false)
  if each(false, true) { tab.type("Name of potato 1", "Ada") }
  finish(tab, 3)
  expect seeds(tab) == "#3" and on_device(tab).size == 1
}

test "forgetting reaches the races that another tab couldn't store" {
  set_time_limit(120s)
  (tab, other) = (open_tab(link_to(1)), open_tab(link_to(2)))
  tab.set_storage_full(each(false, true))
  skip_to_end(tab)
  other.set_storage_full(true)
  skip_to_end(other)
  tab.click("Forget these races")
  expect becomes_true(1s, () => entries(other).is_empty())
  other.set_storage_full(false)
  finish(other, 3)
  expect seeds(tab) == "#3"
}
