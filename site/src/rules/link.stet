// Packs a setup into a code that can go in the page's address.
import codec
import json
import ./phrase { max_characters }
import ./setup { Setup, max_name_length }

pub fn encode(setup: Setup) -> Text { codec.base64_url(json.encode(setup).bytes) }

// Anyone can write a link, so this refuses any setup that's outside the controls' limits.
pub fn decode(code: Str) -> Setup? {
  bytes = try codec.from_base64(code)
  setup = try json.try_decode<Setup>(try bytes.utf8())
  if setup.phrase.char_count() > max_characters { return none }
  for position, potato in setup.potatoes {
    if potato.name.char_count() > max_name_length { return none }
    if setup.position_of(potato.variety) != position { return none }
  }

  setup
}
