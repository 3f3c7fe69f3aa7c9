// Reads a finished sheet, so that tests can judge what's really on the page.
import ./geometry { Rect, Square }
import ./plan { Clue, Plan }
import ./room { Room }

// The elements of a class. Each is on a line of its own.
pub fn elements(svg: Str, class: Str) -> List<Str> {
  svg.lines().filter(line => line.contains(" class=\"{class}\""))
}

fn between(text: Str, start: Str, end: Str) -> Str {
  rest = text.cut_text(start).1 else panic("it has the start")
  rest.cut_text(end).0
}

pub fn whole(text: Str) -> Int { text.to_int() else panic("it's a whole number") }
pub fn numbers_in(text: Str) -> List<Int> { text.words().filter_map(word => word.to_int()) }
pub fn attribute(element: Str, name: Str) -> Int { whole(between(element, " {name}=\"", "\"")) }
pub fn content(element: Str) -> Str { between(element, ">", "<") }
pub fn fill(element: Str) -> Str { between(element, " fill=\"", "\"") }

// What's written on the page, apart from the plan's numbers and labels.
pub fn wording(svg: Str) -> List<Str> {
  svg.lines()
    .filter(line => line.starts_with("<text ") and not line.contains(" class="))
    .map(line => content(line))
}

pub type Hue = red | orange | yellow | cool | gray

// What a reader would call an element's color.
pub fn hue(element: Str) -> Hue {
  [red, green, blue] = [1, 3, 5].map(at => {
    Int(fill(element)[at..at + 2].parse_digits(16) else panic("a color is in hex"))
  }) else panic("there are three")

  if max(red, max(green, blue)) - min(red, min(green, blue)) < 32 { return :gray }
  if red <= green or red <= blue { return :cool }
  degrees = 60 * (green - blue) / (red - min(green, blue))
  if degrees < 20 { :red } else if degrees < 45 { :orange } else { :yellow }
}

// The square that an element's x and y are in.
pub fn square_of(element: Str) -> Square {
  Square { x: attribute(element, "x") / 100, y: attribute(element, "y") / 100 }
}

// The squares that a rect element touches.
pub fn rect_of(element: Str) -> Rect {
  Rect {
    left: attribute(element, "x") / 100,
    top: attribute(element, "y") / 100,
    right: (attribute(element, "x") + attribute(element, "width")).ceil_div(100),
    bottom: (attribute(element, "y") + attribute(element, "height")).ceil_div(100),
  }
}

pub fn plan_in(svg: Str) -> Plan {
  var squares = List<Rect>()
  for piece in between(elements(svg, "floor")[0], " d=\"M", "\"").split('M') {
    (x, some(y)) = piece.cut('h').0.cut(' ') else panic("a square starts at a point")
    squares.push(Rect(whole(x) / 100, whole(y) / 100, 1, 1))
  }

  numbers = elements(svg, "number")
  blanks = numbers.filter(text => content(text) == "?").map(text => square_of(text))
  clues = numbers
    .filter(text => content(text) != "?")
    .map(text => Clue { square: square_of(text), area: whole(content(text)) })
  Plan { room: Room(40, 40, squares), clues, blanks }
}

pub fn tables_in(svg: Str) -> List<Rect> { elements(svg, "table").map(cloth => rect_of(cloth)) }

// The options that a key gives for making its puzzle again.
pub fn options_in(svg: Str) -> Text { between(svg, "To make it again: ", "<") }

pub fn underlined_in(svg: Str) -> List<Square> {
  elements(svg, "underline").map(line => square_of(line))
}

// A line on the floor, from one point to another, in floor units.
pub data Stroke { start: (Int, Int), end: (Int, Int) }

pub fn walls_in(svg: Str) -> List<Stroke> {
  [wall] = elements(svg, "wall") else panic("one path has all the walls")
  between(wall, " d=\"M", "\"").split('M').map(piece => {
    is_level = piece.contains("h")
    (point, some(length)) = piece.cut(if is_level { 'h' } else { 'v' }) else panic("it's a line")
    (x, some(y)) = point.cut(' ') else panic("a line starts at a point")
    (dx, dy) = if is_level { (whole(length), 0) } else { (0, whole(length)) }
    Stroke { start: (whole(x), whole(y)), end: (whole(x) + dx, whole(y) + dy) }
  })
}

// The part of the page that's printed, in page units.
pub fn frame_of(svg: Str) -> Rect {
  [left, top, width, height] = between(svg, " viewBox=\"", "\"").words().map(word => whole(word))
    else panic("there are four numbers")
  Rect(left, top, width, height)
}

// The sheet's "width" or "height" on paper.
pub fn millimeters(svg: Str, name: Str) -> F64 {
  between(svg.lines()[0], " {name}=\"", "mm\"").to_float() else panic("it's a number")
}

// Where these squares land on the page, in page units.
pub fn on_page(svg: Str, squares: Rect) -> Rect {
  [plan] = elements(svg, "plan") else panic("one group has the whole plan")
  (x, some(y)) = between(plan, "transform=\"translate(", ")").cut(' ') else panic("it's a point")
  scale = between(plan, ") scale(", ")\"").to_float() else panic("it's a number")
  side = (100.0 * scale).round().to_int() else panic("it's finite")
  Rect {
    left: whole(x) + side * squares.left,
    top: whole(y) + side * squares.top,
    right: whole(x) + side * squares.right,
    bottom: whole(y) + side * squares.bottom,
  }
}
