// Links that people may have sent, and the races that they gave on 2027-01-08. If a test here
// fails, a change has given those people different races, so undo it and don't paste in the new
// answers.
import codec
import sha256
import unicode
import ./link
import ./phrase { Phrase, spell }
import ./samples { Sample, Staged, any_phrase, stage }
import ./setup { Setup, Spot }
import ./variety { Variety }

// `results` is each potato's score, in the words that the page uses.
pub data SentLink { code: Text, results: List<Text>, fingerprint: Text }

pub const sent_links: List<SentLink> = [
  // The race that the page opens on.
  SentLink {
    code: "eyJwaHJhc2UiOiJCZXN0IHNwdWRzIGZvcmV2ZXIiLCJzZWVkIjozMTEsInBvdGF0b2VzIjpbeyJuYW1lIjoi"
      + "T3RpcyIsInZhcmlldHkiOiJydXNzZXQiLCJzcG90Ijp7IngiOjE2MCwieSI6MjIwfX0seyJuYW1lIjoiTWFi"
      + "ZWwiLCJ2YXJpZXR5Ijoicm9zZSIsInNwb3QiOnsieCI6NDgwLCJ5Ijo4NTB9fSx7Im5hbWUiOiJQcml5YSIs"
      + "InZhcmlldHkiOiJ2aXRlbG90dGUiLCJzcG90Ijp7IngiOjg0MCwieSI6MjIwfX1dfQ",
    results: [
      "Otis: Wrote 96 tiles, stalled 7 tiles short",
      "Mabel: Wrote 91 tiles, stalled 1 tile short",
      "Priya: Wrote 70 tiles, reached the light",
    ],
    fingerprint: "4c7d4fce3aeb7d5a",
  },
  // All five varieties, out of their usual order, write “Happy 40th, Zoë ❤” with seed 2027.
  SentLink {
    code: "eyJwaHJhc2UiOiJIYXBweSA0MHRoLCBab8OrIOKdpCIsInNlZWQiOjIwMjcsInBvdGF0b2VzIjpbeyJuYW1l"
      + "IjoiV2VuIiwidmFyaWV0eSI6ImZyb3N0Iiwic3BvdCI6eyJ4IjoxMjAsInkiOjIwMH19LHsibmFtZSI6Ilpv"
      + "w6siLCJ2YXJpZXR5Ijoicm9zZSIsInNwb3QiOnsieCI6ODgwLCJ5IjoxODB9fSx7Im5hbWUiOiJDaGlwIiwi"
      + "dmFyaWV0eSI6ImZpbmdlcmxpbmciLCJzcG90Ijp7IngiOjE1MCwieSI6ODYwfX0seyJuYW1lIjoiT3RpcyIs"
      + "InZhcmlldHkiOiJydXNzZXQiLCJzcG90Ijp7IngiOjUwMCwieSI6OTAwfX0seyJuYW1lIjoiUHJpeWEiLCJ2"
      + "YXJpZXR5Ijoidml0ZWxvdHRlIiwic3BvdCI6eyJ4Ijo4NTAsInkiOjg0MH19XX0",
    results: [
      "Wen: Wrote 48 tiles, stalled 6 tiles short",
      "Zoë: Wrote 37 tiles, reached the light",
      "Chip: Wrote 38 tiles, beaten by 1 tile",
      "Otis: Wrote 38 tiles, beaten by 1 tile",
      "Priya: Wrote 37 tiles, beaten by 2 tiles",
    ],
    fingerprint: "c4f372b50c315029",
  },
  // Four potatoes are dropped on one spot in “Supercalifragilistic!”, which takes two lines.
  SentLink {
    code: "eyJwaHJhc2UiOiJTdXBlcmNhbGlmcmFnaWxpc3RpYyEiLCJzZWVkIjo5OTk5LCJwb3RhdG9lcyI6W3sibmFt"
      + "ZSI6IkFsIiwidmFyaWV0eSI6InZpdGVsb3R0ZSIsInNwb3QiOnsieCI6NTAwLCJ5Ijo1MDB9fSx7Im5hbWUi"
      + "OiJCbyIsInZhcmlldHkiOiJmaW5nZXJsaW5nIiwic3BvdCI6eyJ4Ijo1MDAsInkiOjUwMH19LHsibmFtZSI6"
      + "IkN5IiwidmFyaWV0eSI6ImZyb3N0Iiwic3BvdCI6eyJ4Ijo1MDAsInkiOjUwMH19LHsibmFtZSI6IkRpIiwi"
      + "dmFyaWV0eSI6InJ1c3NldCIsInNwb3QiOnsieCI6NTAwLCJ5Ijo1MDB9fV19",
    results: [
      "Al: Wrote 76 tiles, beaten by 1 tile",
      "Bo: Wrote 58 tiles, beaten by 3 tiles",
      "Cy: Wrote 86 tiles, stalled 7 tiles short",
      "Di: Wrote 70 tiles, reached the light",
    ],
    fingerprint: "27279dcbc9debfa2",
  },
  // The phrase is “.”, and it's full before the root from the far corner has got there.
  SentLink {
    code: "eyJwaHJhc2UiOiIuIiwic2VlZCI6MSwicG90YXRvZXMiOlt7Im5hbWUiOiJOZWFyIiwidmFyaWV0eSI6ImZy"
      + "b3N0Iiwic3BvdCI6eyJ4Ijo1MDAsInkiOjgwMH19LHsibmFtZSI6IkZhciIsInZhcmlldHkiOiJmaW5nZXJs"
      + "aW5nIiwic3BvdCI6eyJ4IjowLCJ5IjowfX1dfQ",
    results: ["Near: Wrote 1 tile, reached the light", "Far: Wrote 0 tiles, beaten by 8 tiles"],
    fingerprint: "e7ea6ddddee39036",
  },
]

// Stands for where every potato lies, and for the place and time of every move.
fn fingerprint(staged: Staged) -> Text {
  race = staged.race
  var record = "{staged.cellar.width} {race.phrase_full_at} {race.won_at} {race.winner}"
  for i, plant in race.plants {
    entrant = staged.entrants[i]
    record.add("\n{entrant.variety.name} {entrant.center.x} {entrant.center.y} {plant.leaves}")
    for steps in [plant.root, plant.creeps, plant.lettering, plant.climb] {
      record.add("\n")
      for it in steps {
        record.add("{it.from.x} {it.from.y} {it.to.x} {it.to.y} {it.start} {it.end};")
      }
    }
  }

  for cut in race.cuts {
    record.add("\n{cut.time} {cut.letter} {cut.taker} {cut.loser}")
  }

  digest(record)
}

fn digest(text: Str) -> Text { codec.hex(sha256.sha256(text)[..8]) }

fn setup_of(sent: SentLink) -> Setup { link.decode(sent.code) else panic("the link is refused") }

test "a link that was sent gives the race that it gave then, move for move" {
  sent = sent_links[each(0..sent_links.size)]
  expect fingerprint(stage(setup_of(sent))) == sent.fingerprint
}

test "each variety is in a link that was sent" {
  variety = Variety.all[each(0..Variety.all.size)]
  expect sent_links.any(sent => setup_of(sent).position_of(variety) is not none)
}

// A few links can't notice a change to a letter that they lack, or to a choice that's seldom made.
test "sixty more races are as they were, with every character and every size of lineup" {
  set_time_limit(120s)
  prints = List.filled_by(60, n => {
    spots = List.filled_by(5, i => Spot { x: (n * 173 + i * 389) % 1000, y: (n + i) * 617 % 1000 })
    sample = Sample {
      letters: List.filled_by(1 + n % 32, i => u8((n + i * 7) % 59)),
      rivals: 2 + n % 4,
      first: Variety.all[n % 5],
      spots: (spots[0], spots[1], spots[2], spots[3], spots[4]),
      seed: 1 + n * 167,
    }

    fingerprint(stage(sample.setup()))
  })

  expect digest(prints.join(" ")) == "af1c48ffe331d9ed"
}

// A word of 17 to 20 characters used to be cut, so links with one are free to change.
test "two thousand phrases break into the lines that they did" {
  set_time_limit(120s)
  phrases = List
    .filled_by(2000, n => any_phrase(u32(n)))
    .filter(it => it.words().list().all(word => word.char_count() is not 17..=20))
  expect digest(phrases.map(it => Phrase(it).lines.join("\n")).join("\n\n")) == "d5ac232f5a97c9e2"
}

// So are links with one of these letters, which used to be left out.
test "every other character in Unicode is written as it was" {
  set_time_limit(120s)
  respelled = "ØøǾǿŁłĐđÐðĦħÆæǢǣǼǽŒœÞþẞ".chars.list()
  var record = ""
  for code in 0..0x110000 {
    character = Char.of(code) else continue
    if unicode.category(character) == :unassigned or respelled.has(character) { continue }
    written = spell("Q{character}Q").text
    if written != "QQ" { record.add("{code} {written}\n") }
  }

  expect digest(record) == "d60d503bc8bde396"
}
