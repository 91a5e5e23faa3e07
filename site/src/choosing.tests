// Helpers that change a setup through the page's controls, and read it back.
import test_tabs { BrowserTab, css }
import ./reading { attribute, cell_of, skip_to_end }
import ./rules/link
import ./rules/setup { Setup }

pub type Change = phrase | name | variety | place | lineup | seed

// The number goes into any text that's typed.
pub fn change(tab: BrowserTab, kind: Change, number: Int) {
  first = tab.texts(css(".name-tag"))[0]
  match kind {
    :phrase => tab.type("Your phrase", "Go {number}")
    :name => tab.type("Name of potato 1", "Pal {number}")
    :variety => tab.type("Variety of potato 1", "Blue Boffin")
    :place => tab.press_in("Move {first}", "up")
    :lineup =>
      tab.click(if tab.is_enabled("Add a potato") { "Add a potato" } else { "Remove {first}" })
    :seed => tab.click("Pick a new seed")
  }
}

// Returns the phrase and the seed, and then each potato's name, variety and place.
pub fn choices(tab: BrowserTab) -> List<Text> {
  var found: List<Text> = [tab.value("Your phrase"), tab.value("Seed")]
  for i, name in tab.texts(css(".name-tag")) {
    variety = tab.value("Variety of potato {i + 1}")
    place = cell_of(attribute(tab, css(".{variety} .face"), "transform"))
    found += [name, variety, "{place.x} {place.y}"]
  }

  found
}

pub fn use_seed(tab: BrowserTab, seed: Int) {
  tab.type("Seed", "{seed}")
  tab.press("enter")
}

pub fn finish(tab: BrowserTab, seed: Int) {
  use_seed(tab, seed)
  skip_to_end(tab)
}

// The address of a race that's quick to draw.
pub fn link_to(seed: Int) -> Text {
  "/?race={link.encode(Setup { ..Setup.opening(), phrase: "I", seed })}"
}

// Finishes the heat on show, and the next ones, until it has finished this many.
pub fn finish_heats(tab: BrowserTab, count: Int) {
  for number in 1..=count {
    if number > 1 { tab.click("Next heat") }
    skip_to_end(tab)
  }
}
