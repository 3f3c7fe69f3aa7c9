// Lets tests draw their rooms and tables as rows of text.
import random
import ./geometry { Rect, Square, hull_of }
import ./plan { Clue, Plan }
import ./room { Room }

// The squares that hold a character that's wanted, in reading order.
pub fn squares_of(rows: [Str], is_wanted: fn(u8) -> Bool) -> List<Square> {
  Rect(0, 0, rows[0].size, rows.size).squares().filter(at => is_wanted(rows[at.y].bytes[at.x]))
}

// `#` is a wall or a pillar, and everything else is floor.
pub fn room_of(rows: [Str]) -> Room {
  Room(rows[0].size, rows.size, squares_of(rows, c => c != '#').map(square => square.rect()))
}

// Each letter is a table. They're returned in alphabetical order.
pub fn tables_of(rows: [Str]) -> List<Rect> {
  "abcdefghijklmnopqrstuvwxyz".bytes.filter_map(letter => {
    hull_of(squares_of(rows, c => c == letter).map(square => square.rect()))
  })
}

// Each digit is a number on the floor, and each `?` is a blank.
pub fn plan_of(rows: [Str]) -> Plan {
  clues = squares_of(rows, c => c.is_digit()).map(square => {
    Clue { square, area: Int(rows[square.y].bytes[square.x] - '0') }
  })

  Plan { room: room_of(rows), clues, blanks: squares_of(rows, c => c == '?') }
}

// A few overlapping pieces of floor, with a few blocks taken out. Many such rooms have pillars and
// alcoves, or something that nearly is one, and most don't reach all four of their bounds.
pub fn random_room(seed: Int) -> Room {
  var rng = random.new(seed)
  var pieces: List<Rect> = [Rect(2, 2, rng.between(4, 8), rng.between(4, 7))], blocks = List<Rect>()
  for _ in 0..rng.below(6) {
    pieces.push(Rect(rng.below(8), rng.below(7), rng.between(1, 5), rng.between(1, 5)))
  }

  for _ in 0..rng.below(4) {
    blocks.push(Rect(rng.between(3, 7), rng.between(3, 6), rng.between(1, 3), rng.between(1, 3)))
  }

  squares = pieces
    .flat_map(piece => piece.squares())
    .filter(square => not blocks.any(block => block.covers(square)))
  Room(12, 11, squares.map(square => square.rect()))
}

// Throws small tables at a small room. Whatever they miss is solid. Returns the tables too.
pub fn random_plan(seed: Int) -> (Plan, List<Rect>) {
  var rng = random.new(seed), tables = List<Rect>()
  for _ in 0..200 {
    rect = Rect(rng.below(6), rng.below(6), rng.between(1, 3), rng.between(1, 3))
    is_free = Rect(0, 0, 6, 6).contains(rect) and not tables.any(other => other.overlaps(rect))
    if is_free and rect.area() > 1 { tables.push(rect) }
  }

  var clues = List<Clue>()
  for rect in tables {
    clues.push(Clue { square: rect.squares()[rng.below(rect.area())], area: rect.area() })
  }

  (Plan { room: Room(6, 6, tables), clues }, tables)
}
