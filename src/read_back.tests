// Reads a finished sheet, so that tests can judge what's really on the page.
import ./geometry { Rect, Square }
import ./plan { Clue, Plan }
import ./room { Room }

// The elements of a class. Each is on a line of its own.
pub fn elements(svg: Str, class: Str) -> List<Str> {
  svg.lines().filter(line => line.contains(" class=\"{class}\""))
}

fn between(text: Str, start: Str, end: Str) -> Str {
  rest = text.cut_text(start).1 else panic("it has the start")
  rest.cut_text(end).0
}

pub fn whole(text: Str) -> Int { text.to_int() else panic("it's a whole number") }
pub fn attribute(element: Str, name: Str) -> Int { whole(between(element, " {name}=\"", "\"")) }
pub fn content(element: Str) -> Str { between(element, ">", "<") }

// The square that an element's x and y are in.
pub fn square_of(element: Str) -> Square {
  Square { x: attribute(element, "x") / 100, y: attribute(element, "y") / 100 }
}

// The squares that a rect element touches.
pub fn rect_of(element: Str) -> Rect {
  Rect {
    left: attribute(element, "x") / 100,
    top: attribute(element, "y") / 100,
    right: (attribute(element, "x") + attribute(element, "width")).ceil_div(100),
    bottom: (attribute(element, "y") + attribute(element, "height")).ceil_div(100),
  }
}

pub fn plan_in(svg: Str) -> Plan {
  var squares = List<Rect>()
  for piece in between(elements(svg, "floor")[0], " d=\"M", "\"").split('M') {
    (x, some(y)) = piece.cut('h').0.cut(' ') else panic("a square starts at a point")
    squares.push(Rect(whole(x) / 100, whole(y) / 100, 1, 1))
  }

  clues = elements(svg, "number")
    .map(text => Clue { square: square_of(text), area: whole(content(text)) })
  Plan { room: Room(40, 40, squares), clues }
}
