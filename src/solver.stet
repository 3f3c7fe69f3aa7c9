// Solves a plan by elimination alone, and never guesses.
//
// It has one rule. Some table has to cover each square. Whatever all the positions over a square
// have in common will belong to that table, so any other position that cuts into it is struck out.
// That includes the steps that a pupil takes: a number with one position left, the squares that a
// number covers whichever way it lies, and a square that only one number can reach.
import ./geometry { Rect, Square }
import ./plan { Plan, is_division, is_table, is_under }

// A step is one look at a position. Listing it in the first place takes about this many.
const steps_to_list = 150

spec fn keeps_every_answer(plan: Plan, positions: [Rect]) -> Bool {
  every answer: List<Rect> {
    if is_division(plan, answer) {
      every rect in answer { positions.has(rect) }
    }
  }
}

// The `survivors` are the positions that can't be struck out. If that's one for each number, the
// plan is solved. `steps` is the work that it took.
pub data Elimination { survivors: List<Rect>, steps: Int }

pub fn eliminate(plan: Plan) -> Elimination {
  // No table of any answer is ever struck out.
  claim every answer: List<Rect> {
    if is_division(plan, answer) {
      every rect in answer { result.survivors.has(rect) }
    }
  }

  squares = plan.room.floor_squares()
  var positions = plan.positions()
  var steps = steps_to_list * positions.size
  loop {
    invariant keeps_every_answer(plan, positions)

    count_before = positions.size
    for square in squares {
      steps += positions.size
      strike_out(plan, square, edit positions)
    }

    if positions.size == count_before { return Elimination { survivors: positions, steps } }
  }
}

fn strike_out(plan: Plan, square: Square, edit positions: List<Rect>) {
  proved require plan.room.is_floor(square), keeps_every_answer(plan, positions)
  claim keeps_every_answer(plan, positions)

  taken = common_part(positions, square, plan.room.bounds())
  if taken == square.rect() { return }  // Only the positions over the square can cut into it.
  prove every answer: List<Rect> {
    if is_division(plan, answer) {
      every rect in answer { rect.covers(square) or not rect.overlaps(taken) }
    }
  } by {
    only_its_table_overlaps(plan, answer, square, taken)
  }

  positions.retain(position => position.covers(square) or not position.overlaps(taken))
}

// The part of `bounds` that lies under every position that covers the square.
fn common_part(positions: [Rect], square: Square, bounds: Rect) -> Rect {
  claim every position in positions {
    if is_under(square, position) { position.contains(result) }
  }

  var common = bounds
  for position in positions {
    if not position.covers(square) { continue }
    common = common.intersection(position)
    if common == square.rect() { return common }
  }

  common
}

proof fn only_its_table_overlaps(plan: Plan, answer: [Rect], square: Square, taken: Rect) {
  require is_division(plan, answer), plan.room.is_floor(square)
  require every rect in answer {
    if is_under(square, rect) { rect.contains(taken) }
  }

  claim every rect in answer { rect.covers(square) or not rect.overlaps(taken) }

  prove answer.count(rect => is_under(square, rect)) == 1

  if answer.first_where(rect => is_under(square, rect)) is some(owner) {
    prove every rect in answer {
      if rect.overlaps(taken) { rect == owner }
    } by {
      corner = Square { x: max(rect.left, taken.left), y: max(rect.top, taken.top) }
      tables_are_apart(plan, answer, rect, owner, corner)
    }
  }
}

// Two tables of an answer that share a square are the same table.
pub proof fn tables_are_apart(plan: Plan, answer: [Rect], a: Rect, b: Rect, square: Square) {
  require is_division(plan, answer), answer.has(a), answer.has(b)
  require is_under(square, a), is_under(square, b)
  claim a == b
}
