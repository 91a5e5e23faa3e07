import ./samples { heap }
import ./setup { Potato, Spot }

test "a setup comes back from its code" {
  var setup = Setup.opening()
  setup.phrase = "\"É\" & ♥?#"
  setup.potatoes[0].name = "🥔 \\ <b>"
  expect decode(encode(setup)) == setup
}

test "a code that's cut short or tampered with is refused" {
  honest = json.encode(Setup.opening())
  (from, to) = each(
    ("rose", "russet"),
    ("311", "0"),
    ("160", "1000"),
    ("Otis", "Otis the 13th"),
    ("forever", "forever and ever again"),
    ("]", ""),
  )
  expect honest.contains(from)
  expect decode(codec.base64_url(honest.replace(from, to).bytes)) is none
}

test "a race needs rivals" {
  expect decode(codec.base64_url(`{"phrase":"A","seed":1,"potatoes":[]}`.bytes)) is none
}

fn code_for(first: Setup, heat: Int, counted: Int) -> Text {
  text = `{"setup":`
    + json.encode(first)
    + `,"progress":{"heat":`
    + "{heat},\"counted\":{counted}"
    + `}}`
  codec.base64_url(text.bytes)
}

test "a link opens a match at just the places that its controls lead to" {
  first = heap("I", each(2, 3, 4, 5), Spot { x: 0, y: 0 })
  named = Setup { ..first, potatoes: first.potatoes.map(it => Potato { ..it, name: it.label() }) }
  var reached: List<Contest> = [Contest.new_match(named)], next = 0
  while next < reached.size {
    for press in 0..=6 {
      var contest = reached[next]
      if contest.can_show(press) { contest.show(press) } else { contest.count_heat() }
      if not reached.has(contest) { reached.push(contest) }
    }

    next += 1
  }

  for contest in reached { expect decode_match(encode_match(contest)) == contest }
  for heat in -1..=7 {
    for counted in -1..=7 {
      expect decode_match(code_for(named, heat, counted))
        == reached.first_where(it => it.heat() == heat and it.counted() == counted)
    }
  }
}

test "a match that couldn't have been started is refused" {
  honest = json.encode(Contest.new_match(Setup.opening()))
  (from, to) = each(
    ("Mabel", "Otis"),
    ("Mabel", " otis"),
    ("Mabel", ""),
    ("Best spuds forever", "%"),
    ("rose", "russet"),
    ("Otis", "Otis the 13th"),
    ("progress", "regress"),
    (`"counted":0`, `"counted":-9223372036854775808`),
  )
  expect honest.contains(from)
  expect decode_match(codec.base64_url(honest.replace(from, to).bytes)) is none
}
