// Packs a setup into a code that can go in the page's address.
import codec
import json
import ./phrase { max_characters }
import ./setup { Setup, max_name_length }

pub fn encode(setup: Setup) -> Text { codec.base64_url(json.encode(setup).bytes) }

// Anyone can write a link, so this refuses any setup that's outside the controls' limits.
pub fn decode(code: Str) -> Setup? {
  bytes = try codec.from_base64(code)
  setup = try json.try_decode<Setup>(try bytes.utf8())
  if is_allowed(setup) { setup } else { none }
}

// A Setup's own types limit its seed, its places and its number of potatoes.
pub fn is_allowed(setup: Setup) -> Bool {
  if setup.phrase.char_count() > max_characters { return false }
  for position, potato in setup.potatoes {
    if potato.name.char_count() > max_name_length { return false }
    if setup.position_of(potato.variety) != position { return false }
  }

  true
}
