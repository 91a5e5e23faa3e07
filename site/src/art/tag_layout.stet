// Grows the name tags that are too small to read, and finds room for them. The potatoes stay where
// they are, and the race isn't consulted, so a tag keeps still while it plays. Lengths here are in
// the drawing's units.
import ../rules/cellar { Cellar }
import ../rules/grid { Area, Cell }
import ../rules/placement { Entrant }
import ./expressions
import ./name_tag { NameTag }
import ./shape { in_units, unit }
import ./tints

const readable_pixels = 12.0

// The widths at which a name may be set, as percentages of its natural one.
const widths = [100, 90, 80, 70, 60, 50, 40]

// The smallest font size that's readable when the cellar is this many pixels wide.
pub fn readable_size(cellar: Cellar, pixels: F64) -> Int {
  size = readable_pixels * F64(cellar.width * unit) / pixels
  size.ceil().to_int() else panic("the cellar has no width")
}

// Each tag in turn grows to `font_size`, or as near to that as there's room for.
pub fn arrange(
  cellar: Cellar,
  entrants: [Entrant],
  names: [Text],
  font_size: Int,
) -> List<NameTag> {
  require names.size == entrants.size
  claim result.size == entrants.size
  claim every i, tag in result {
    usual = NameTag(entrants[i], names[i])
    tag.tint == tints.sprout(entrants[i].variety)
      and (tag == usual or usual.font_size < tag.font_size <= font_size)
  }

  // A tag that has changed hides nothing, and is plainly its own potato's.
  claim every i, tag in result {
    tag == NameTag(entrants[i], names[i]) or is_well_placed(cellar, entrants, i, tag.area)
  }

  claim every i, tag in result {
    tag == NameTag(entrants[i], names[i])
      or every j, other in result { i == j or not other.area.overlaps(tag.area) }
  }

  var tags = List.filled_by(entrants.size, i => NameTag(entrants[i], names[i]))
  for i in 0..entrants.size {
    invariant tags.size == entrants.size
    invariant every k in i..tags.size { tags[k] == NameTag(entrants[k], names[k]) }
    invariant every k, tag in tags {
      usual = NameTag(entrants[k], names[k])
      tag.tint == tints.sprout(entrants[k].variety)
        and (tag == usual or usual.font_size < tag.font_size <= font_size)
    }

    invariant every k, tag in tags {
      tag == NameTag(entrants[k], names[k]) or is_well_placed(cellar, entrants, k, tag.area)
    }

    invariant every k, tag in tags {
      tag == NameTag(entrants[k], names[k])
        or every j, other in tags { k == j or not other.area.overlaps(tag.area) }
    }

    room = Room(cellar, entrants, tags, i)
    if room.grow(names[i], tags[i].font_size, font_size) is some(tag) { tags[i] = tag }
  }

  tags
}

spec fn is_well_placed(cellar: Cellar, entrants: [Entrant], owner: Int, tag: Area) -> Bool {
  in_units(cellar.inside()).holds(tag)
    and not face_room(cellar, entrants[owner]).overlaps(tag)
    and is_in_the_open(cellar, entrants, owner, tag)
    and if string(entrants[owner], tag) is some(it) {
      is_in_the_open(cellar, entrants, owner, it.span())
    }
}

spec fn is_in_the_open(cellar: Cellar, entrants: [Entrant], owner: Int, area: Area) -> Bool {
  not in_units(cellar.panel).overlaps(area)
    and not in_units(cellar.shaft()).overlaps(area)
    and every i, rival in entrants { i == owner or not in_units(rival.bed).overlaps(area) }
}

// Where a potato's tag may go. Its string may pass behind its own face, but nothing that's `taken`.
data Room { owner: Entrant, inside: Area, face: Area, taken: List<Area> }

fn Room.new(cellar: Cellar, entrants: [Entrant], tags: [NameTag], owner: Int) -> Room {
  proved require 0 <= owner < entrants.size and tags.size == entrants.size
  claim result.owner == entrants[owner] and result.inside == in_units(cellar.inside())
  claim result.face == face_room(cellar, entrants[owner])
  claim result.taken.has(in_units(cellar.panel)) and result.taken.has(in_units(cellar.shaft()))
  claim every i, rival in entrants {
    i == owner or (result.taken.has(in_units(rival.bed)) and result.taken.has(tags[i].area))
  }

  var taken: List<Area> = [in_units(cellar.panel), in_units(cellar.shaft())]
  for i, rival in entrants {
    if i == owner { continue }
    taken += [in_units(rival.bed), tags[i].area]
    if string(rival, tags[i].area) is some(it) { taken.push(it.span()) }
  }

  face = face_room(cellar, entrants[owner])
  Room { owner: entrants[owner], inside: in_units(cellar.inside()), face, taken }
}

fn face_room(cellar: Cellar, entrant: Entrant) -> Area {
  expressions.room(entrant.center, cellar.body(entrant.variety).cells.size)
}

fn Room.fits(self, tag: Area) -> Bool {
  if not @inside.holds(tag) or @face.overlaps(tag) or @is_taken(tag) { return false }
  not @is_taken(string(@owner, tag)?.span() else return true)
}

fn Room.is_taken(self, area: Area) -> Bool { @taken.any(it => it.overlaps(area)) }

// Returns the best tag of the largest size that fits, unless that's no larger than the usual one.
fn Room.grow(self, name: Str, usual_size: Int, font_size: Int) -> NameTag? {
  claim if result is some(tag) {
    @fits(tag.area)
      and usual_size < tag.font_size <= font_size
      and tag.tint == tints.sprout(@owner.variety)
  }

  for size in reverse usual_size + 1..=font_size {
    var choices = List<NameTag>()
    for percent in widths {
      wish = name_tag.of_size(@owner, name, size, percent)
      for area in @places_for(wish.area) { choices.push(NameTag { ..wish, area }) }
    }

    if choices.min_by(tag => awkwardness(@owner, tag)) is some(best) { return best }
  }

  none
}

// Along each axis, this tries where the tag wishes to be, and up against each edge.
fn Room.places_for(self, wish: Area) -> List<Area> {
  claim every area in result { @fits(area) }

  var across: List<Int> = [0, @inside.left - wish.left, @inside.right - wish.right]
  var down: List<Int> = [0, @inside.top - wish.top, @inside.bottom - wish.bottom]
  for it in @taken + [@face] {
    across += [it.left - 1 - wish.right, it.right + 1 - wish.left]
    down += [it.top - 1 - wish.bottom, it.bottom + 1 - wish.top]
  }

  var places = List<Area>()
  for y in down {
    for x in across {
      area = wish.moved(Cell(x, y))
      if @fits(area) { places.push(area) }
    }
  }

  places
}

// It costs a point to narrow a name by one percent. A string costs as much as narrowing it by a
// quarter, and more the further it leads from the bed, or if it slants, since the tag may then be
// squarely over a rival. Of equals, the best centered wins.
fn awkwardness(owner: Entrant, tag: NameTag) -> (Int, Int) {
  narrowing = 100 - tag.percent
  tie = string(owner, tag.area)
    else return (narrowing, tag.area.middle().squared_distance_to(home(owner)))
  gap = tie.to.steps_to(in_units(owner.bed).nearest_to(tie.to))
  slant = if tie.from.x == tie.to.x or tie.from.y == tie.to.y { 0 } else { 30 }
  cost = narrowing + 25 + 15 * gap / tag.font_size + slant
  (cost, tag.area.middle().squared_distance_to(tie.from))
}

// The middle of a tag's usual place.
fn home(owner: Entrant) -> Cell { in_units(owner.tag_area()).middle() }

pub data TagString { from: Cell, to: Cell }

// A tag that has left its usual place is tied to the middle of its potato.
pub fn string(owner: Entrant, tag: Area) -> TagString? {
  if tag.has(home(owner)) { return none }
  from = Cell(owner.center.x * unit + unit / 2, owner.center.y * unit + unit / 2)
  TagString { from, to: tag.nearest_to(from) }
}

fn TagString.span(self) -> Area {
  Area {
    left: min(@from.x, @to.x),
    top: min(@from.y, @to.y),
    right: max(@from.x, @to.x),
    bottom: max(@from.y, @to.y),
  }
}
