// What a pupil is handed, and what counts as an answer.
import ./geometry { Rect, Square }
import ./room { Room }

// A number that's printed on the floor.
pub data Clue { square: Square, area: Int }

// Each of the `blanks` has a "?" in place of a clue, which may stand for any number.
pub data Plan { room: Room, clues: List<Clue>, blanks: List<Square> = [] }

// The same room with a "?" on each of `blanks`, and no trace of the numbers that were there.
pub fn Plan.hiding(self, blanks: [Square]) -> Plan {
  Plan { room: @room, clues: @clues.filter(clue => not blanks.has(clue.square)), blanks }
}

pub spec fn is_under(square: Square, rect: Rect) -> Bool {
  rect.left <= square.x < rect.right and rect.top <= square.y < rect.bottom
}

// A table stands wholly on the floor, and holds one blank or one number, which is its area. It may
// have any shape, whatever the lesson is.
pub spec fn is_table(plan: Plan, rect: Rect) -> Bool {
  plan.clues.count(clue => is_under(clue.square, rect))
        + plan.blanks.count(blank => is_under(blank, rect))
      == 1
    and every clue in plan.clues {
      if is_under(clue.square, rect) {
        clue.area == (rect.right - rect.left) * (rect.bottom - rect.top)
      }
    }
    and every square: Square {
      if is_under(square, rect) { plan.room.is_floor(square) }
    }
}

// An answer: tables that cover each floor square exactly once.
pub spec fn is_division(plan: Plan, tables: [Rect]) -> Bool {
  every rect in tables { is_table(plan, rect) } and every square: Square {
    if plan.room.is_floor(square) { tables.count(rect => is_under(square, rect)) == 1 }
  }
}

pub fn Plan.fits(self, rect: Rect) -> Bool {
  claim result == is_table(self, rect)

  @clues.all(clue => not rect.covers(clue.square) or clue.area == rect.area())
    and @room.is_all_floor(rect)
    and @clues.count(clue => rect.covers(clue.square)) + @blanks.count(blank => rect.covers(blank))
      == 1
}

pub fn Plan.is_divided_by(self, tables: [Rect]) -> Bool {
  claim result == is_division(self, tables)

  tables.all(rect => @fits(rect))
    and @room.floor_squares().all(square => tables.count(rect => rect.covers(square)) == 1)
}

pub spec fn is_position(plan: Plan, clue: Clue, rect: Rect) -> Bool {
  claim if result {
    rect.right - rect.left <= plan.room.bounds().right
      and clue.area % (rect.right - rect.left) == 0
      and clue.area / (rect.right - rect.left) == rect.bottom - rect.top
  }

  prove if is_table(plan, rect) and is_under(clue.square, rect) {
    plan.room.is_floor(Square { x: rect.left, y: rect.top })
      and plan.room.is_floor(Square { x: rect.right - 1, y: rect.top })
  }

  plan.clues.has(clue) and is_table(plan, rect) and is_under(clue.square, rect)
}

// The order in which positions are tried: by width, then from the top, then from the left.
spec fn comes_before(rect: Rect, width: Int, top: Int, left: Int) -> Bool {
  rect.right - rect.left < width
    or (rect.right - rect.left == width
      and (rect.top < top or (rect.top == top and rect.left < left)))
}

// Every place where a number's table could stand, if there were no other tables.
pub fn Plan.positions_for(self, clue: Clue) -> List<Rect> {
  claim every rect in result { is_table(self, rect) and is_under(clue.square, rect) }
  claim every rect: Rect {
    if is_position(self, clue, rect) { result.has(rect) }
  }

  claim result.all_distinct(rect => rect)

  Square { x, y } = clue.square
  var found = List<Rect>()
  for width in 1..@room.bounds().right + 1 {
    if clue.area % width != 0 { continue }
    height = clue.area / width
    for top in y + 1 - height..y + 1 {
      for left in x + 1 - width..x + 1 {
        invariant every rect in found { comes_before(rect, width, top, left) }
        invariant every rect: Rect {
          if is_position(self, clue, rect) and comes_before(rect, width, top, left) {
            found.has(rect)
          }
        }

        position = Rect(left, top, width, height)
        if @fits(position) { found.push(position) }
      }
    }
  }

  found
}

spec fn is_blank_position(plan: Plan, blank: Square, rect: Rect) -> Bool {
  claim if result { plan.room.bounds().contains(rect) }

  prove if is_table(plan, rect) and is_under(blank, rect) {
    plan.room.is_floor(Square { x: rect.left, y: rect.top })
      and plan.room.is_floor(Square { x: rect.right - 1, y: rect.bottom - 1 })
  }

  plan.blanks.has(blank) and is_table(plan, rect) and is_under(blank, rect)
}

// The order in which a blank's positions are tried: each side moves outward, the bottom fastest.
spec fn grows_before(rect: Rect, left: Int, right: Int, top: Int, bottom: Int) -> Bool {
  rect.left > left
    or (rect.left == left
      and (rect.right < right
        or (rect.right == right
          and (rect.top > top or (rect.top == top and rect.bottom < bottom)))))
}

// Every place where a blank's table could stand, if there were no other tables.
fn Plan.positions_for_blank(self, blank: Square) -> List<Rect> {
  claim every rect: Rect {
    if is_blank_position(self, blank, rect) { result.has(rect) }
  }

  var found = List<Rect>()
  for left in reverse 0..blank.x + 1 {
    for right in blank.x + 1..@room.bounds().right + 1 {
      invariant every rect: Rect {
        if is_blank_position(self, blank, rect)
            and grows_before(rect, left, right, blank.y, blank.y + 1) {
          found.has(rect)
        }
      }

      row = Rect { ..blank.rect(), left, right }
      if not @fits(row) {
        proof growing_never_helps(self, blank, row)
        break
      }

      for top in reverse 0..blank.y + 1 {
        for bottom in blank.y + 1..@room.bounds().bottom + 1 {
          invariant every rect: Rect {
            if is_blank_position(self, blank, rect)
                and grows_before(rect, left, right, top, bottom) {
              found.has(rect)
            }
          }

          position = Rect { left, top, right, bottom }
          if not @fits(position) {
            proof growing_never_helps(self, blank, position)
            break
          }

          found.push(position)
        }
      }
    }
  }

  found
}

pub fn Plan.positions(self) -> List<Rect> {
  claim every rect: Rect {
    if is_table(self, rect) { result.has(rect) }
  }

  var found = List<Rect>()
  for at, clue in @clues {
    invariant every rect: Rect {
      if any done in @clues[..at] { is_position(self, done, rect) } { found.has(rect) }
    }

    found.append(@positions_for(clue))
  }

  for at, blank in @blanks {
    invariant every rect: Rect {
      if (any clue in @clues { is_position(self, clue, rect) })
          or (any done in @blanks[..at] { is_blank_position(self, done, rect) }) {
        found.has(rect)
      }
    }

    found.append(@positions_for_blank(blank))
  }

  found
}

// A rectangle around a blank that runs into something can't be made to fit by growing.
proof fn growing_never_helps(plan: Plan, blank: Square, small: Rect) {
  require is_under(blank, small), not is_table(plan, small)
  claim every rect: Rect {
    if rect.contains(small) { not is_blank_position(plan, blank, rect) }
  }
}
