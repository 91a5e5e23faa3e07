// Helpers that choose a setup, by the page's controls or by its address, and read it back.
import test_tabs { BrowserTab, css }
import ./reading { place_of }
import ./rules/link
import ./rules/setup { Setup }

pub type Change = phrase | name | variety | place | lineup | seed

// The number goes into any text that's typed.
pub fn change(tab: BrowserTab, kind: Change, number: Int) {
  first = tab.texts(css(".name-tag"))[0]
  match kind {
    :phrase => tab.type("Your phrase", "Go {number}")
    :name => tab.type("Name of potato 1", "Pal {number}")
    :variety => tab.type("Variety of potato 1", "Blue Boffin")
    :place => tab.press_in("Move {first}", "up")
    :lineup =>
      tab.click(if tab.is_enabled("Add a potato") { "Add a potato" } else { "Remove {first}" })
    :seed => tab.click("Pick a new seed")
  }
}

// Returns the phrase and the seed, and then each potato's name, variety and place.
pub fn choices(tab: BrowserTab) -> List<Text> {
  var found: List<Text> = [tab.value("Your phrase"), tab.value("Seed")]
  for i, name in tab.texts(css(".name-tag")) {
    variety = tab.value("Variety of potato {i + 1}")
    place = place_of(tab, variety)
    found += [name, variety, "{place.x} {place.y}"]
  }

  found
}

pub fn use_seed(tab: BrowserTab, seed: Int) {
  tab.type("Seed", "{seed}")
  tab.press("enter")
}

pub fn address_of(setup: Setup) -> Text { "/?race={link.encode(setup)}" }

// The address of a race that's quick to draw.
pub fn link_to(seed: Int) -> Text { address_of(Setup { ..Setup.opening(), phrase: "I", seed }) }
