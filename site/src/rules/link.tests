test "a setup comes back from its code" {
  var setup = Setup.opening()
  setup.phrase = "\"É\" & ♥?#"
  setup.potatoes[0].name = "🥔 \\ <b>"
  expect decode(encode(setup)) == setup
}

test "a code that's cut short or tampered with is refused" {
  honest = json.encode(Setup.opening())
  (from, to) = each(
    ("rose", "russet"),
    ("311", "0"),
    ("160", "1000"),
    ("Otis", "Otis the 13th"),
    ("forever", "forever and ever again"),
    ("]", ""),
  )
  expect honest.contains(from)
  expect decode(codec.base64_url(honest.replace(from, to).bytes)) is none
}

test "a race needs rivals" {
  expect decode(codec.base64_url(`{"phrase":"A","seed":1,"potatoes":[]}`.bytes)) is none
}
