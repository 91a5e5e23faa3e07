// Moving a potato, by pointer or by keyboard.
import ./art/shape { Point, in_units, unit }
import ./game
import ./playback
import ./rules/grid { Area, Cell }
import ./rules/placement { Entrant }
import ./rules/variety { Variety }

// A press that moves fewer pixels than this isn't a drag, and leaves the race alone.
const slack = 4.0

// `start` is in the window's pixels. `offset` is in the drawing's units, once there is a drag.
data Grip { variety: Variety, pointer: Int, start: Point, offset: Point? = none }

var grip: Grip? = none

// Where the potato that's being dragged would settle if it were let go.
pub live landing = landing_of(@grip, game.entrants)

// A match has no handles, so a potato that was being held as it began would never be let go.
task drop_for_match {
  run while game.is_match

  @grip = none
}

pub fn offset_of(variety: Variety) -> Point? {
  if @grip is some(grip) and grip.variety == variety { grip.offset } else { none }
}

// An invisible button that lies over a potato, and reaches out to wherever its name tag is.
pub view Handle(entrant: Entrant, name: Str, tag: Area) {
  live bed = in_units(entrant.bed)

  <button
    class="plain handle"
    aria-label="Move {name}"
    data-tip="Drag, or use the arrow keys"
    style.left="{percent(entrant.bed.left, game.cellar.width)}%"
    style.top="{percent(entrant.bed.top, game.cellar.height)}%"
    style.width="{percent(entrant.bed.width(), game.cellar.width)}%"
    style.height="{percent(entrant.bed.height(), game.cellar.height)}%"
    on.pointerdown={grab(entrant, event)}
    on.pointermove={pull(entrant, event)}
    on.pointerup={let_go(event)}
    on.pointercancel={if @grip?.pointer == event.id { @grip = none }}
    on.keydown={press_key(entrant, event)}
  >
    <span
      style.left="{percent(tag.left - @bed.left, @bed.width())}%"
      style.top="{percent(tag.top - @bed.top, @bed.height())}%"
      style.width="{percent(tag.width(), @bed.width())}%"
      style.height="{percent(tag.height(), @bed.height())}%"
    ></span>
  </button>
}

fn percent(part: Int, whole: Int) -> F64 { F64(part) * 100.0 / F64(whole) }

fn grab(entrant: Entrant, event: PointerEvent) {
  if event.button != 0 { return }
  @grip = Grip {
    variety: entrant.variety,
    pointer: event.id,
    start: Point(event.client_x, event.client_y),
  }
}

fn pull(entrant: Entrant, event: PointerEvent) {
  held = @grip else return
  (across, down) = (event.client_x - held.start.x, event.client_y - held.start.y)
  if held.pointer != event.id or held.variety != entrant.variety { return }
  if held.offset is none and across.abs() + down.abs() < slack { return }
  scale = F64(entrant.bed.width() * unit) / event.width
  @grip = Grip { ..held, offset: Point(across * scale, down * scale) }
  playback.pause_at(0)
}

fn let_go(event: PointerEvent) {
  if @grip?.pointer != event.id { return }
  if @landing is some(landing) { game.move_potato(landing) }
  @grip = none
}

fn press_key(entrant: Entrant, event: KeyEvent) {
  if event.key == "Escape" { @grip = none }
  if event.alt or event.ctrl or event.meta { return }
  direction = arrow(event.key) else return
  event.prevent_default()
  others = game.entrants.filter(it => it.variety != entrant.variety)
  if placement.next_place(game.cellar, others, entrant, direction) is some(moved) {
    game.move_potato(moved)
  }
}

table arrow(key: Str) -> Cell? {
  "ArrowLeft"  => Cell(-1, 0)
  "ArrowRight" => Cell(1, 0)
  "ArrowUp"    => Cell(0, -1)
  "ArrowDown"  => Cell(0, 1)
  else         => none
}

fn landing_of(maybe_held: Grip?, entrants: [Entrant]) -> Entrant? {
  held = try maybe_held
  home = try entrants.first_where(it => it.variety == held.variety)
  wish = shape.center_of(home.center).plus(try held.offset).cell()
  placement.nearest_place(game.cellar, entrants.filter(it => it != home), held.variety, wish)
}
