// A name that reads from right to left mustn't move the words around it.
import random
import test_tabs { BrowserTab, css, open_tab }
import unicode
import ./art/projector { Film }
import ./choosing { address_of }
import ./playing { download, finish_heats, scrub_to }
import ./reading { celebration, running_time }
import ./rules/samples { three_way_tie }
import ./rules/setup { Potato, Setup }

with test_tabs

// Puts a * for each isolate in a line. By Unicode's rules for bidirectional text, a browser orders
// the rest as if that were all there was, and gives the isolate the direction of its first letter.
// Isolates nest, and the end of a paragraph ends them all.
fn starred(line: Str) -> Text {
  var outside = "", depth = 0
  for character in line.chars {
    if Int(character) is 0x0a | 0x0d | 0x1c..=0x1e | 0x85 | 0x2029 { depth = 0 }
    if depth == 0 {
      outside.push_char(if character == '\u{2068}' { '*' } else { character })
    }

    if character is '\u{2066}'..='\u{2068}' { depth += 1 }
    if character == '\u{2069}' and depth > 0 { depth -= 1 }
  }

  outside
}

fn poster_words(tab: BrowserTab) -> List<Text> { Film(download(tab)).words_at(none) }

test "a Hebrew name comes between its place and its points in a poster's standings" {
  set_time_limit(120s)
  tab = open_tab("/")
  tab.type("Name of potato 1", "שרה")
  expect tab.attribute("Name of potato 1", "dir") == "auto"
  tab.click("Play a match")
  last = poster_words(tab).first_where(it => it.starts_with("3. ")) else ""
  expect starred(last) == "3. * · 0 points · wrote 96 tiles" and last.contains("שרה")
}

test "a name that begins with U+202E doesn't turn the champion's announcement around" {
  set_time_limit(120s)
  tab = open_tab("/")
  tab.type("Name of potato 3", "\u{202e}Priya")
  tab.click("Play a match")
  finish_heats(tab, 3)
  expect starred(celebration(tab)) == "* wins the match!" and celebration(tab).contains("Priya")
  expect poster_words(tab).has(celebration(tab))
}

// These are letters and a digit of right-to-left scripts, and the controls that set a direction.
const turning =
  "שمܐހߊ\u{1e900}\u{fb2a}\u{fefb}٣\u{61c}\u{200f}\u{202b}\u{202d}\u{202e}\u{2066}\u{2067}\u{2068}"

// These end an override, an isolate or a paragraph, or take their direction from their neighbors.
const others = "\u{202c}\u{2069}\u{2069}\u{2029}\u{85}\n\r\u{1c}a7! "

fn awkward_name(edit rng: random.Rng) -> Text {
  (first, rest) = (turning.chars.list(), (turning + others).chars.list())
  var characters: List<Char> = [first[rng.below(first.size)]]
  for _ in 0..rng.below(10) { characters.push(rest[rng.below(rest.size)]) }
  rng.shuffle(edit characters)
  characters.map(it => "{it}").join("")
}

fn letters_of(text: Str) -> List<Char> { text.chars.list().filter(it => unicode.is_letter(it)) }

test "no name gets out of its isolate, or loses a letter to it" (seed: u32) {
  var rng = random.new(seed)
  name = awkward_name(edit rng)
  label = Potato { ..Setup.opening().potatoes[0], name }.label()
  expect starred("1. {label} 2.") == "1. * 2." and letters_of(label) == letters_of(name)
}

// Plays a match that three friends share, and returns all that the page and its posters say.
fn all_that_is_said(names: [Text], browser: Str) -> List<Text> {
  tab = open_tab(address_of(three_way_tie(names)), browser: browser)
  var said = poster_words(tab)
  for time in 0..=running_time(tab) by 1000 {
    scrub_to(tab, time)
    said += tab.texts(css("main"))
  }

  tab.click("Play a match")
  finish_heats(tab, 3)
  expect celebration(tab).ends_with(" share the match!")
  said + tab.texts(css("main")) + poster_words(tab)
}

test "whatever the names, all else on the page and its posters is as it is with plain ones" {
  set_time_limit(480s)
  var rng = random.new(each(1, 2, 3))
  names = List.filled_by(3, i => "{awkward_name(edit rng)}{i}")
  plain = all_that_is_said(["Zzz0", "Zzz1", "Zzz2"], "plain")
  for i, line in all_that_is_said(names, "awkward") {
    expect starred(line) == plain[i].replace("Zzz0", "*").replace("Zzz1", "*").replace("Zzz2", "*")
  }
}
