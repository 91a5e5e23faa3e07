// Helpers that read the page back, and change nothing on it.
import test_tabs { BrowserTab, css }
import ./rules/grid { Cell }

// These are the opening race's, by the names that the page's classes use.
pub const opening_varieties: List<Text> = ["russet", "rose", "vitelotte"]

// Returns where a potato's tiles of one kind are drawn, such as its "letter" tiles.
pub fn cells_of(tab: BrowserTab, variety: Str, part: Str) -> List<Cell> {
  List.filled_by(tab.count(css(".tiles.{variety} .{part}")), i => {
    cell_of(attribute(tab, css(".tiles.{variety} > :nth-child({i + 1} of .{part})"), "transform"))
  })
}

// The same for all of the opening race's potatoes, in the lineup's order.
pub fn all_cells_of(tab: BrowserTab, part: Str) -> List<Cell> {
  opening_varieties.flat_map(variety => cells_of(tab, variety, part))
}

pub fn place_of(tab: BrowserTab, variety: Str) -> Cell {
  cell_of(attribute(tab, css(".{variety} .face"), "transform"))
}

pub fn attribute(tab: BrowserTab, target: Str, name: Str) -> Text {
  tab.attribute(target, name) else panic("the attribute is missing")
}

// Reads the cell from a transform that begins like "translate(250 90)".
pub fn cell_of(transform: Str) -> Cell {
  numbers =
    transform.cut(')').0.replace("translate(", "").words().list().filter_map(it => it.to_int())
  Cell(numbers[0] / 20, numbers[1] / 20)
}

// Draws the cells as rows of # and spaces, cropped to fit them.
pub fn picture(cells: [Cell]) -> List<Text> {
  (xs, ys) = (cells.map(it => it.x).sorted(), cells.map(it => it.y).sorted())
  List.filled_by(ys[ys.size - 1] - ys[0] + 1, y => {
    row = List.filled_by(xs[xs.size - 1] - xs[0] + 1, x => cells.has(Cell(xs[0] + x, ys[0] + y)))
    row.map(is_set => if is_set { "#" } else { " " }).join("")
  })
}

pub fn running_time(tab: BrowserTab) -> Int {
  attribute(tab, "Time in the race", "max").to_int() else panic("the slider has no end")
}

pub fn entries(tab: BrowserTab) -> List<Text> { tab.texts(css(".history button")) }

pub fn heat(tab: BrowserTab) -> Text { tab.texts(css(".heat span")).join("") }

pub fn celebration(tab: BrowserTab) -> Text { tab.texts(css(".heat strong")).join("") }

// Each line has a place, a name, points by heat, a total and the tiles written.
pub fn standings(tab: BrowserTab) -> List<Text> {
  tab.texts(css(".standings td")).chunks(5).map(cells => cells.join(" "))
}

// Gives each friend's name and total, in the standings' order.
pub fn totals(tab: BrowserTab) -> Text {
  tab.texts(css(".standings td:is(:nth-child(2), :nth-child(4))")).join(" ")
}
