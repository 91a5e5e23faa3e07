// Helpers that play the race on show, and save its poster.
import test_tabs { BrowserTab }
import ./choosing { use_seed }
import ./reading { running_time }

pub fn scrub_to(tab: BrowserTab, time: Int) { tab.type("Time in the race", "{time}") }

pub fn skip_to_end(tab: BrowserTab) { scrub_to(tab, running_time(tab)) }

pub fn finish(tab: BrowserTab, seed: Int) {
  use_seed(tab, seed)
  skip_to_end(tab)
}

// Finishes the heat on show, and the next ones, until it has finished this many.
pub fn finish_heats(tab: BrowserTab, count: Int) {
  for number in 1..=count {
    if number > 1 { tab.click("Next heat") }
    skip_to_end(tab)
  }
}

// Returns the poster's file.
pub fn download(tab: BrowserTab) -> Text {
  tab.click("Save a poster")
  tab.downloads().last()?.text() else panic("nothing was downloaded")
}
