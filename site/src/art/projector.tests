// Plays a poster's file by SVG's rules for animation, and knows nothing of the race behind it.
import html { Tag }
import ./frames { Frame, Mark, numbers_in, points_in }
import ./shape { blend }

data Element { tag: Tag, parent: Int?, text: Text = "", animation: Animation? = none }

data Animation { attribute: Text, times: List<F64>, values: List<Text>, is_discrete: Bool }

// `length` is the loop's, in milliseconds.
pub type Film { elements: List<Element>, pub readonly length: Int }

pub fn Film.new(svg: Str) -> Film {
  var elements = List<Element>(), open = List<Int>(), lengths = List<Int>()
  for token in html.tokens(svg) {
    match token {
      :start(tag) if tag.name.starts_with("animate") => {
        length = required(tag, "dur").strip_suffix("ms")?.to_int() else panic("it has no length")
        edit target = elements[open[open.size - 1]]
        expect target.animation is none and tag.is_self_closing
        target.animation = Animation(tag, length)
        lengths.push(length)
      }
      :start(tag) => {
        elements.push(Element { tag, parent: open.last() })
        if not tag.is_self_closing { open.push(elements.size - 1) }
      }
      :end(name) => expect elements[open.pop() else panic("nothing is open")].tag.name == name
      :text(text) => if open.last() is some(at) { elements[at].text.add(text) }
      :comment(_) => {}
    }
  }

  expect open.is_empty() and Set.of(lengths).size == 1
  Film { elements, length: lengths[0] }
}

// A browser ignores an animation whose times are out of order, or don't match its values.
fn Animation.new(tag: Tag, length: Int) -> Animation {
  shares = numbers_in(required(tag, "keytimes").replace(";", " "))
  values = required(tag, "values").split(';').list().map(it => "{it}")
  is_discrete = tag.get("calcmode") == "discrete"
  last = shares[shares.size - 1]
  expect shares.size == values.size and every i in 1..shares.size { shares[i - 1] <= shares[i] }
  expect shares[0] == 0.0 and (last == 1.0 or (is_discrete and last < 1.0))
  expect tag.get("repeatcount") == "indefinite" and tag.get("begin") is none
  expect tag.name == "animate" or tag.get("type") == "translate"
  times = shares.map(share => share * F64(length))
  Animation { attribute: required(tag, "attributename"), times, values, is_discrete }
}

fn Animation.value_at(self, now: F64) -> Text {
  at = @times.find_last_where(time => time <= now) else panic("the first time is 0")
  if @is_discrete or @values[at] == @values[at + 1] { return @values[at] }
  share = (now - @times[at]) / (@times[at + 1] - @times[at])
  (from, to) = (numbers_in(@values[at]), numbers_in(@values[at + 1]))
  List.filled_by(from.size, i => "{blend(from[i], to[i], share)}").join(" ")
}

fn required(tag: Tag, name: Str) -> Text { tag.get(name) else panic("an attribute is missing") }

fn Element.look(self, names: [Str]) -> Text { names.map(name => required(@tag, name)).join(" ") }

// Here and below, a `now` of none gives what's seen in a viewer that can't animate.
fn Element.value(self, name: Str, now: Int?) -> Text? {
  if now is some(time) and @animation is some(it) and it.attribute == name {
    value = it.value_at(F64(time))
    return if name == "transform" { "translate({value})" } else { value }
  }

  "{try @tag.get(name)}"
}

fn Film.is_shown(self, element: Element, now: Int?) -> Bool {
  if element.value("display", now) == "none" { return false }
  @is_shown(@elements[element.parent else return true], now)
}

fn Film.transform_around(self, element: Element, now: Int?) -> Text? {
  parent = @elements[try element.parent]
  parent.value("transform", now) else try @transform_around(parent, now)
}

pub fn Film.words_at(self, now: Int?) -> List<Text> {
  @elements.filter(it => it.tag.name == "text" and @is_shown(it, now)).map(it => it.text)
}

pub fn Film.frame_at(self, now: Int?) -> Frame {
  var frame = Frame {}
  for element in @elements {
    if element.tag.name != "path" or not @is_shown(element, now) { continue }
    if element.tag.get("pathlength") is not none { add_stem(edit frame, element, now) }
    around = @transform_around(element, now) else continue
    if element.tag.get("transform")?.strip_prefix("translate(0 0)") is some(turn) {
      frame.add_tile(element.look(["class", "d", "fill"]), around + turn)
    } else {
      frame.faces.push("{around} {element.look(["d", "fill", "stroke", "stroke-width"])}")
    }
  }

  frame
}

// A stem is one long dash that slides along its curve. The curves are gentle, so this takes a share
// of the way along one to be that share of its length.
fn add_stem(edit frame: Frame, element: Element, now: Int?) {
  (look, path) = (element.look(["stroke", "stroke-width", "stroke-opacity"]), element.look(["d"]))
  [length, dash] = numbers_in(element.look(["pathlength", "stroke-dasharray"])) else never
  expect dash == length and element.tag.get("fill") == "none"
  share = 1.0 - numbers_in(element.value("stroke-dashoffset", now) else "0")[0] / length
  if share == 1.0 { return frame.add_stem(look, path, true) }
  [from, bend, to] = points_in(path) else panic("it isn't one curve")
  early = from.toward(bend, share)
  frame.shoots.push(Mark {
    look,
    points: [from, early, early.toward(bend.toward(to, share), share)],
  })
}
