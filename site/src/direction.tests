// A name that reads from right to left mustn't move the words around it.
import test_tabs { BrowserTab, open_tab }
import ./art/projector { Film }
import ./choosing { finish_heats }
import ./reading { celebration }

with test_tabs

// Puts a * for each isolate in a line. By Unicode's rules for bidirectional text, a browser orders
// the rest as if that were all there was, and gives the isolate the direction of its first letter.
// Isolates nest, and the end of a paragraph ends them all.
fn starred(line: Str) -> Text {
  var outside = "", depth = 0
  for character in line.chars {
    if Int(character) is 0x0a | 0x0d | 0x1c..=0x1e | 0x85 | 0x2029 { depth = 0 }
    if depth == 0 {
      outside.push_char(if character == '\u{2068}' { '*' } else { character })
    }

    if character is '\u{2066}'..='\u{2068}' { depth += 1 }
    if character == '\u{2069}' and depth > 0 { depth -= 1 }
  }

  outside
}

fn poster_words(tab: BrowserTab) -> List<Text> {
  tab.click("Save a poster")
  Film(tab.downloads().last()?.text() else panic("nothing was downloaded")).words_at(none)
}

test "a Hebrew name comes between its place and its points in a poster's standings" {
  set_time_limit(120s)
  tab = open_tab("/")
  tab.type("Name of potato 1", "שרה")
  tab.click("Play a match")
  last = poster_words(tab).first_where(it => it.starts_with("3. ")) else ""
  expect starred(last) == "3. * · 0 points · wrote 96 tiles" and last.contains("שרה")
}

test "a name that begins with U+202E doesn't turn the champion's announcement around" {
  set_time_limit(120s)
  tab = open_tab("/")
  tab.type("Name of potato 3", "\u{202e}Priya")
  tab.click("Play a match")
  finish_heats(tab, 3)
  expect starred(celebration(tab)) == "* wins the match!" and celebration(tab).contains("Priya")
  expect poster_words(tab).has(celebration(tab))
}
