import ../rules/phrase { Phrase }
import ../rules/samples { Sample, heap, odd_phrases }
import ../rules/setup { Setup, Spot }
import ../rules/arranging

// The cellar's width in a window of 360 pixels.
const phone = 336.0

// Its width when that window is only 320 high.
const smallest = 296.0

const odd_names: List<Text> = ["I", "Mabel", "Zoë & co", "Maximilianus", "山".repeat(12)]

data Laid { cellar: Cellar, entrants: List<Entrant>, tags: List<NameTag>, font_size: Int }

fn lay_out(setup: Setup, names: [Text], pixels: F64) -> Laid {
  cellar = Cellar(Phrase(setup.phrase), setup.potatoes.size)
  entrants = placement.settle(cellar, setup.potatoes)
  font_size = readable_size(cellar, pixels)
  tags = arrange(cellar, entrants, names[..entrants.size], font_size)
  Laid { cellar, entrants, tags, font_size }
}

fn cells_under(area: Area) -> List<Cell> {
  Area {
    left: area.left.floor_div(20),
    top: area.top.floor_div(20),
    right: area.right.floor_div(20),
    bottom: area.bottom.floor_div(20),
  }.cells()
}

fn expect_nothing_hidden(laid: Laid) {
  for i, tag in laid.tags {
    expect not tag.area.overlaps(face_room(laid.cellar, laid.entrants[i]))
    expect laid.tags.count(it => it.area.overlaps(tag.area)) == 1
    tie = string(laid.entrants[i], tag.area).map(it => it.span())
    if tie is some(span) { expect laid.tags.count(it => it.area.overlaps(span)) == 1 }
    for cell in cells_under(tag.area) + (tie.map(it => cells_under(it)) else []) {
      expect 0 < cell.x < laid.cellar.width - 1 and 0 < cell.y < laid.cellar.height - 1
      expect not laid.cellar.panel.has(cell) and not laid.cellar.shaft().has(cell)
      for j, rival in laid.entrants { expect i == j or not rival.bed.has(cell) }
    }
  }
}

// The opening cellar is 1,760 units wide.
test "the readable size is the least that comes to 12 pixels" {
  cellar = Cellar(Phrase("Best spuds forever"), 3)
  expect [366.0, 352.0, 351.9, 960.0].map(it => readable_size(cellar, it)) == [58, 60, 61, 22]
}

test "no tag or string covers anything that it shouldn't" (sample: Sample, turn: u8, wider: u8) {
  names = List.filled_by(5, i => odd_names[(i + Int(turn)) % 5])
  expect_nothing_hidden(lay_out(sample.setup(), names, phone + F64(wider)))
}

test "nor does one in a heap of long names" {
  set_time_limit(120s)
  spot = Spot { x: each(0, 500, 999), y: each(0, 999) }
  setup = heap(odd_phrases[each(0..odd_phrases.size)], 5, spot)
  expect_nothing_hidden(lay_out(setup, List.filled(5, odd_names[each(3, 4)]), phone))
}

test "where the page puts potatoes, twelve letters are readable with any phrase" (seed: u32) {
  var setup = Setup { ..Setup.opening(), phrase: samples.any_phrase(seed) }
  for _ in 0..seed % 3 { arranging.add(edit setup, arranging.roomiest_spot(setup)) }
  laid = lay_out(setup, List.filled(5, "Maximilianus"), each(phone, smallest))
  expect laid.tags.all(it => it.font_size == laid.font_size)
}

test "only the tag that's too small grows" {
  names: List<Text> = ["Otis", "山".repeat(12), "Priya"]
  laid = lay_out(Setup.opening(), names, 960.0)
  expect laid.tags.map(it => it.font_size) == [34, 22, 34]
  for i in [0, 2] { expect laid.tags[i] == NameTag(laid.entrants[i], names[i]) }
}

test "in a tight row, long names are narrowed, and each stays under its own potato" {
  setup = heap("Who buys lunch?", 5, Spot { x: 500, y: 999 })
  laid = lay_out(setup, List.filled(5, "Christopher"), phone)
  expect laid.tags.any(it => it.percent < 100)
  for i, tag in laid.tags {
    expect tag.font_size == laid.font_size and string(laid.entrants[i], tag.area) is none
  }
}

test "under the widest phrase, a potato on the floor has no room below, and its tag is tied on" {
  setup = heap(odd_phrases[4], 5, Spot { x: 500, y: 999 })
  laid = lay_out(setup, List.filled(5, "Christopher"), phone)
  for i in [1, 2] {
    expect laid.tags[i].font_size == laid.font_size
    expect string(laid.entrants[i], laid.tags[i].area) is not none
  }

  // The first is walled in by its rivals, so its name is only as large as its own bed allows.
  expect NameTag(laid.entrants[0], "Christopher").font_size
    < laid.tags[0].font_size
    < laid.font_size
  expect string(laid.entrants[0], laid.tags[0].area) is none
}
