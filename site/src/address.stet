// How the page's address holds a contest. Only this file knows the names in its query.
import router
import ./rules/contest { Contest }
import ./rules/link

pub fn query_for(contest: Contest) -> Href {
  if contest.is_match() {
    "?match={link.encode_match(contest)}"
  } else {
    "?race={link.encode(contest.setup)}"
  }
}

// This is true even of a code that's refused.
pub fn has_code() -> Bool {
  router.query("race") is not none or router.query("match") is not none
}

// If the address has both, the match is the one that counts.
pub fn read() -> Contest? {
  if router.query("match") is some(code) { return link.decode_match(code) }
  Contest { setup: try link.decode(try router.query("race")) }
}

pub fn write(contest: Contest) { router.replace(query_for(contest)) }
