// Lets tests draw their rooms and tables as rows of text.
import ./geometry { Rect, Square, hull_of }
import ./plan { Clue, Plan }
import ./room { Room }

// The squares that hold a character that's wanted, in reading order.
pub fn squares_of(rows: [Str], is_wanted: fn(u8) -> Bool) -> List<Square> {
  Rect(0, 0, rows[0].size, rows.size).squares().filter(at => is_wanted(rows[at.y].bytes[at.x]))
}

// `#` is a wall or a pillar, and everything else is floor.
pub fn room_of(rows: [Str]) -> Room {
  Room(rows[0].size, rows.size, squares_of(rows, c => c != '#').map(square => square.rect()))
}

// Each letter is a table. They're returned in alphabetical order.
pub fn tables_of(rows: [Str]) -> List<Rect> {
  "abcdefghijklmnopqrstuvwxyz".bytes.filter_map(letter => {
    hull_of(squares_of(rows, c => c == letter).map(square => square.rect()))
  })
}

// Each digit is a number on the floor.
pub fn plan_of(rows: [Str]) -> Plan {
  clues = squares_of(rows, c => c.is_digit()).map(square => {
    Clue { square, area: Int(rows[square.y].bytes[square.x] - '0') }
  })

  Plan { room: room_of(rows), clues }
}
