// What a pupil is handed, and what counts as an answer.
import ./geometry { Rect, Square }
import ./room { Room }

// A number that's printed on the floor.
pub data Clue { square: Square, area: Int }

// Each of the `blanks` has a "?" in place of a clue, which may stand for any number.
pub data Plan { room: Room, clues: List<Clue>, blanks: List<Square> = [] }

// The same room with a "?" on each of `blanks`, and no trace of the numbers that were there.
pub fn Plan.hiding(self, blanks: [Square]) -> Plan {
  Plan { room: @room, clues: @clues.filter(clue => not blanks.has(clue.square)), blanks }
}

pub spec fn is_under(square: Square, rect: Rect) -> Bool {
  rect.left <= square.x < rect.right and rect.top <= square.y < rect.bottom
}

// A table stands wholly on the floor, and holds one blank or one number, which is its area. It may
// have any shape, whatever the lesson is.
pub spec fn is_table(plan: Plan, rect: Rect) -> Bool {
  plan.clues.count(clue => is_under(clue.square, rect))
        + plan.blanks.count(blank => is_under(blank, rect))
      == 1
    and every clue in plan.clues {
      if is_under(clue.square, rect) {
        clue.area == (rect.right - rect.left) * (rect.bottom - rect.top)
      }
    }
    and every square: Square {
      if is_under(square, rect) { plan.room.is_floor(square) }
    }
}

// An answer: tables that cover each floor square exactly once.
pub spec fn is_division(plan: Plan, tables: [Rect]) -> Bool {
  every rect in tables { is_table(plan, rect) } and every square: Square {
    if plan.room.is_floor(square) { tables.count(rect => is_under(square, rect)) == 1 }
  }
}

pub fn Plan.fits(self, rect: Rect) -> Bool {
  claim result == is_table(self, rect)

  @clues.all(clue => not rect.covers(clue.square) or clue.area == rect.area())
    and @room.is_all_floor(rect)
    and @clues.count(clue => rect.covers(clue.square)) + @blanks.count(blank => rect.covers(blank))
      == 1
}

pub fn Plan.is_divided_by(self, tables: [Rect]) -> Bool {
  claim result == is_division(self, tables)

  tables.all(rect => @fits(rect))
    and @room.floor_squares().all(square => tables.count(rect => rect.covers(square)) == 1)
}

pub spec fn is_position(plan: Plan, clue: Clue, rect: Rect) -> Bool {
  claim if result {
    rect.right - rect.left <= plan.room.bounds().right
      and clue.area % (rect.right - rect.left) == 0
      and clue.area / (rect.right - rect.left) == rect.bottom - rect.top
  }

  prove if is_table(plan, rect) and is_under(clue.square, rect) {
    plan.room.is_floor(Square { x: rect.left, y: rect.top })
      and plan.room.is_floor(Square { x: rect.right - 1, y: rect.top })
  }

  plan.clues.has(clue) and is_table(plan, rect) and is_under(clue.square, rect)
}

// The order in which positions are tried: by width, then from the top, then from the left.
spec fn comes_before(rect: Rect, width: Int, top: Int, left: Int) -> Bool {
  rect.right - rect.left < width
    or (rect.right - rect.left == width
      and (rect.top < top or (rect.top == top and rect.left < left)))
}

// Every place where a number's table could stand, if there were no other tables.
pub fn Plan.positions_for(self, clue: Clue) -> List<Rect> {
  claim every rect in result { is_table(self, rect) and is_under(clue.square, rect) }
  claim every rect: Rect {
    if is_position(self, clue, rect) { result.has(rect) }
  }

  claim result.all_distinct(rect => rect)

  Square { x, y } = clue.square
  var found = List<Rect>()
  for width in 1..@room.bounds().right + 1 {
    if clue.area % width != 0 { continue }
    height = clue.area / width
    for top in y + 1 - height..y + 1 {
      for left in x + 1 - width..x + 1 {
        invariant every rect in found { comes_before(rect, width, top, left) }
        invariant every rect: Rect {
          if is_position(self, clue, rect) and comes_before(rect, width, top, left) {
            found.has(rect)
          }
        }

        position = Rect(left, top, width, height)
        if @fits(position) { found.push(position) }
      }
    }
  }

  found
}

// Every place where a blank's table could stand, if there were no other tables.
fn Plan.positions_for_blank(self, blank: Square) -> List<Rect> {
  var found = List<Rect>()
  for left in reverse 0..blank.x + 1 {
    for right in blank.x + 1..@room.bounds().right + 1 {
      // A rectangle that runs into something can't be made to fit by growing.
      if not @fits(Rect { ..blank.rect(), left, right }) { break }
      for top in reverse 0..blank.y + 1 {
        for bottom in blank.y + 1..@room.bounds().bottom + 1 {
          position = Rect { left, top, right, bottom }
          if not @fits(position) { break }
          found.push(position)
        }
      }
    }
  }

  found
}

pub fn Plan.positions(self) -> List<Rect> {
  claim every rect: Rect {
    if is_table(self, rect) { result.has(rect) }
  }

  var found = List<Rect>()
  for at, clue in @clues {
    invariant every rect: Rect {
      if any done in @clues[..at] { is_position(self, done, rect) } { found.has(rect) }
    }

    found.append(@positions_for(clue))
  }

  for blank in @blanks { found.append(@positions_for_blank(blank)) }

  found
}
