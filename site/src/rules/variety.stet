// The kinds of potato. Each has its own sprout color, so a race has at most one of each.
//
// `length` is a potato's width as a percentage of its height. The speeds are percentages of the
// usual: along a stroke, across the gaps between letters, and up to the keyhole.
pub table Variety | title: Str | knack: Str | length: Int | writing: Int | creeping: Int
    | bolting: Int {
  russet     | "Ivory Russet" | "Steady, and strong on the climb" | 145 | 100 | 95  | 105
  rose       | "Pink Désirée" | "Writes fast, and never counts"   | 130 | 112 | 100 | 100
  vitelotte  | "Violet Baron" | "Sneaks between the letters"      | 160 | 95  | 150 | 100
  fingerling | "Amber Finger" | "Dawdles, and then sprints"       | 195 | 88  | 100 | 104
  frost      | "Blue Boffin"  | "Quick to find the first groove"  | 115 | 100 | 130 | 98
}
