// The kinds of potato. Each has its own sprout color, so a race has at most one of each.
//
// `length` is a potato's width as a percentage of its height. The four speeds are percentages of
// the usual: to the phrase, along a stroke, between letters, and up to the keyhole.
pub table Variety | title: Str     | length: Int | root: Int | write: Int | hop: Int | climb: Int {
  russet          | "Ivory Russet" | 145         | 100       | 102        | 100      | 100
  rose            | "Pink Désirée" | 130         | 80        | 106        | 85       | 101
  vitelotte       | "Violet Baron" | 160         | 100       | 94         | 125      | 101
  fingerling      | "Amber Finger" | 195         | 100       | 97         | 105      | 102
  frost           | "Blue Boffin"  | 115         | 160       | 98         | 100      | 100
}

pub table knack(variety: Variety) -> Str {
  :russet     => "Steady from start to finish"
  :rose       => "Writes fast, and never counts"
  :vitelotte  => "Sneaks from letter to letter"
  :fingerling => "Dawdles, and then sprints"
  :frost      => "Quick off the mark"
}
