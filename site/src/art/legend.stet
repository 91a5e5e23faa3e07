// Where a poster's words go. They fill the strip that makes the 4 by 3 cellar up to a square, and a
// heat has a second strip for its standings.
//
// Every size and distance here is a percentage of a strip's height. Each list of rows is centered,
// and the lines around it are placed from its ends. legend.tests fails if a new line doesn't fit.
import ./shape { Tint }
import ./tints

pub const strip = 100

const headline_size = 16
const announcement_size = 14
const heading_size = 10
const row_size = 8
const footnote_size = 6

// These are depths below the cellar. A heat's title pushes its result down.
const title_depth = 15
const room_for_title = 14
const middle_of_results = 61
const middle_of_standings = strip + 44

// These are distances to a baseline: from the next one, the legend's middle, or its bottom edge.
const row_spacing = 10
const heading_above_rows = 11
const celebration_below_rows = 19
const question_below_middle = 2
const footnote_above_bottom = 6

// The headline closes up as there are more rows, so that five still fit in the strip.
fn headline_above_rows(rows: Int) -> Int { 28 - 2 * rows }

const gold = Tint(44, 90, 64)

pub type Row = (Text, Tint)

// `names` and `results` have an item for each actor.
pub data Captions {
  title: Text,
  headline: Text,
  names: List<Text>,
  results: List<Row>,
  footnote: Text,
  heat: HeatCaptions? = none,
}

// Only a match's last heat has a `celebration`.
pub data HeatCaptions { title: Text, standings: List<Row>, celebration: Text? }

// `depth` is that of its baseline.
pub data Line { words: Text, depth: Int, size: Int, tint: Tint }

fn Line.new(words: Str, depth: Int, size: Int, tint: Tint) -> Line {
  Line { words, depth, size, tint }
}

// The `answer` takes the place of the `question` once the race is won.
pub data Legend { height: Int, title: Line?, question: Line, answer: List<Line>, footnote: Line }

pub fn Legend.new(captions: Captions) -> Legend {
  height = if captions.heat is none { strip } else { 2 * strip }
  question_depth = height / 2 + question_below_middle
  Legend {
    height,
    title: captions.heat.map(it => Line(it.title, title_depth, heading_size, tints.faint)),
    question: Line("Who will reach the light?", question_depth, announcement_size, gold),
    answer: result_lines(captions) + (captions.heat.map(it => standings_lines(it)) else []),
    footnote: Line(captions.footnote, height - footnote_above_bottom, footnote_size, tints.faint),
  }
}

fn result_lines(captions: Captions) -> List<Line> {
  middle = middle_of_results + if captions.heat is none { 0 } else { room_for_title }
  rows = centered(captions.results, middle)
  headline_depth = rows[0].depth - headline_above_rows(rows.size)
  [Line(captions.headline, headline_depth, headline_size, gold)] + rows
}

fn standings_lines(heat: HeatCaptions) -> List<Line> {
  rows = centered(heat.standings, middle_of_standings)
  (first, last) = (rows[0].depth, rows[rows.size - 1].depth)
  var lines = [Line("Standings", first - heading_above_rows, heading_size, tints.faint)] + rows
  if heat.celebration is some(words) {
    lines.push(Line(words, last + celebration_below_rows, announcement_size, gold))
  }

  lines
}

fn centered(rows: [Row], middle: Int) -> List<Line> {
  first = middle - (rows.size - 1) * row_spacing / 2
  List.filled_by(rows.size, i => Line(rows[i].0, first + i * row_spacing, row_size, rows[i].1))
}
