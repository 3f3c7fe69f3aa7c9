// A slow model that follows the spec's words, and shares no logic with the solver.
import ./geometry { Rect, Square }
import ./plan { Plan }

// Every way of dividing the floor into rectangles that each hold one number equal to their area,
// or one "?".
pub fn answers(plan: Plan) -> List<List<Rect>> {
  var free = List<List<Bool>>(), found = List<List<Rect>>(), placed = List<Rect>()
  for y in 0..plan.room.bounds().bottom {
    free.push(List.filled_by(plan.room.bounds().right, x => plan.room.is_floor(Square { x, y })))
  }

  search(plan, edit free, edit placed, edit found)
  found
}

// The first free square has to be the top left corner of some table.
fn search(
  plan: Plan,
  edit free: List<List<Bool>>,
  edit placed: List<Rect>,
  edit found: List<List<Rect>>,
) {
  top = free.find_where(row => row.has(true)) else {
    found.push(placed)
    return
  }

  left = free[top].find(true) else panic("the row has a free square")
  for right in left + 1..=free[top].size {
    for bottom in top + 1..=free.size {
      if free[bottom - 1][left..right].has(false) { break }
      inside =
        plan.clues.filter(clue => left <= clue.square.x < right and top <= clue.square.y < bottom)
      blanks = plan.blanks.count(blank => left <= blank.x < right and top <= blank.y < bottom)
      if inside.size + blanks > 1 { break }
      if inside.size + blanks == 0 { continue }
      if inside.size == 1 and inside[0].area != (right - left) * (bottom - top) { continue }

      rect = Rect { left, top, right, bottom }
      mark(edit free, rect, false)
      placed.push(rect)
      search(plan, edit free, edit placed, edit found)
      _ = placed.pop()
      mark(edit free, rect, true)
    }
  }
}

fn mark(edit free: List<List<Bool>>, rect: Rect, is_free: Bool) {
  for y in rect.top..rect.bottom {
    for x in rect.left..rect.right { free[y][x] = is_free }
  }
}
