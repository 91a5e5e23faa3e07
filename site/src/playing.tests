// Helpers that play a race, save its poster or go back to it.
import test_tabs { BrowserTab, css }
import ./choosing { use_seed }
import ./reading { running_time }

pub fn scrub_to(tab: BrowserTab, time: Int) { tab.type("Time in the race", "{time}") }

pub fn skip_to_end(tab: BrowserTab) { scrub_to(tab, running_time(tab)) }

pub fn finish(tab: BrowserTab, seed: Int) {
  use_seed(tab, seed)
  skip_to_end(tab)
}

// Finishes the heat on show, and the next ones, until it has finished this many.
pub fn finish_heats(tab: BrowserTab, count: Int) {
  for number in 1..=count {
    if number > 1 { tab.click("Next heat") }
    skip_to_end(tab)
  }
}

// Returns the poster's file.
pub fn download(tab: BrowserTab) -> Text {
  tab.click("Save a poster")
  tab.downloads().last()?.text() else panic("nothing was downloaded")
}

// Presses the list's one entry for a match.
pub fn press_match(tab: BrowserTab) { tab.click(css(".history button", showing: "Match")) }
