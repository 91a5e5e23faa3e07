// Packs a setup or a match into a code that can go in the page's address.
import codec
import json
import ./contest { Contest }
import ./heats
import ./phrase { max_characters }
import ./setup { Setup, max_name_length }

pub fn encode(setup: Setup) -> Text { codec.base64_url(json.encode(setup).bytes) }

// Anyone can write a link, so this refuses any setup that's outside the controls' limits.
pub fn decode(code: Str) -> Setup? {
  setup = try json.try_decode<Setup>(try unpack(code))
  if is_allowed(setup) { setup } else { none }
}

pub fn encode_match(contest: Contest) -> Text { codec.base64_url(json.encode(contest).bytes) }

pub fn decode_match(code: Str) -> Contest? {
  contest = try json.try_decode<Contest>(try unpack(code))
  if contest.is_match() and can_reach(contest) { contest } else { none }
}

fn unpack(code: Str) -> Text? {
  bytes = try codec.from_base64(code)
  try bytes.utf8()
}

// A Contest's own type limits its heat, and how many have counted.
pub fn can_reach(contest: Contest) -> Bool {
  is_allowed(contest.setup) and (not contest.is_match() or heats.can_start(contest.setup))
}

// A Setup's own types limit its seed, its places and its number of potatoes.
pub fn is_allowed(setup: Setup) -> Bool {
  if setup.phrase.char_count() > max_characters { return false }
  for position, potato in setup.potatoes {
    if potato.name.char_count() > max_name_length { return false }
    if setup.position_of(potato.variety) != position { return false }
  }

  true
}
