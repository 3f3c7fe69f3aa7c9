// A plan with its key. A Puzzle can only be made here, so whatever is printed keeps these rules.
import ./geometry { Rect, Square }
import ./lesson { Lesson }
import ./pinwheel
import ./plan { Clue, Plan, is_division, is_table, is_under }
import ./solver

pub type Puzzle {
  pub readonly plan: Plan,     // with every number showing
  pub readonly handout: Plan,  // as the pupil sees it, with any blanks
  pub readonly key: List<Rect>,
  pub readonly lesson: Lesson,
}
  // The key covers each floor square once, with tables that each hold their own area.
  claim is_division(@plan, @key) and @plan.blanks.is_empty()
  // No table is on a pillar or in a wall.
  claim every rect in @key {
    every square: Square {
      if is_under(square, rect) { @plan.room.is_floor(square) }
    }
  }
  // No number is on a pillar or in a wall, where no table could hold it.
  claim every clue in @plan.clues { @plan.room.is_floor(clue.square) }
  // A pupil who follows the rules has drawn just the tables in the key.
  claim every answer: List<Rect> {
    if is_division(@plan, answer) {
      every rect: Rect { answer.has(rect) == @key.has(rect) }
    }
  }
  // So has one who was handed blanks, whatever numbers they put in them.
  claim is_division(@handout, @key)
  claim every answer: List<Rect> {
    if is_division(@handout, answer) {
      every rect: Rect { answer.has(rect) == @key.has(rect) }
    }
  }
  // The handout is the same hall. Each blank takes the place of a different number, which is gone.
  claim identical(@handout.room, @plan.room)
  claim every blank in @handout.blanks { @handout.blanks.count(other => other == blank) == 1 }
  claim every blank in @handout.blanks {
    any clue in @plan.clues { clue.square == blank }
  }
  claim every clue: Clue {
    @handout.clues.has(clue) == (@plan.clues.has(clue) and not @handout.blanks.has(clue.square))
  }
  // Every table comes from a chosen times table, between its start and its end.
  claim every rect in @key {
    is_in_lesson(@lesson, rect.right - rect.left, rect.bottom - rect.top)
  }
  // Every fact that was asked for is the shape of a table, one way round or the other.
  claim every fact in @lesson.facts {
    any rect in @key {
      (rect.right - rect.left == fact.smaller and rect.bottom - rect.top == fact.larger)
        or (rect.right - rect.left == fact.larger and rect.bottom - rect.top == fact.smaller)
    }
  }

spec fn is_in_lesson(lesson: Lesson, width: Int, height: Int) -> Bool {
  any times_table in lesson.times_tables {
    (width == times_table and lesson.from <= height <= lesson.up_to)
      or (height == times_table and lesson.from <= width <= lesson.up_to)
  }
}

// Returns none unless the key is an answer, suits the lesson and can be reached without guessing.
// The plan has to show every number.
pub fn Puzzle.checked(plan: Plan, key: List<Rect>, lesson: Lesson) -> Puzzle? {
  claim if result is some(puzzle) {
    identical(puzzle.plan, plan) and puzzle.key == key and puzzle.lesson == lesson
  }

  if not plan.blanks.is_empty() { return none }
  if not plan.clues.all(clue => plan.room.is_floor(clue.square)) { return none }
  if not key.all(rect => lesson.allows(rect)) or not lesson.has_every_fact_in(key) { return none }
  if not is_only_answer(plan, key) { return none }
  Puzzle { plan, handout: plan, key, lesson }
}

// Returns none unless each blank is on a different number, and the key can still be reached without
// guessing.
pub fn Puzzle.with_blanks(self, blanks: [Square]) -> Puzzle? {
  claim if result is some(puzzle) {
    identical(puzzle.plan, @plan)
      and puzzle.key == @key
      and puzzle.lesson == @lesson
      and puzzle.handout.blanks == blanks
  }

  if not blanks.all(blank => @plan.clues.any(clue => clue.square == blank)) { return none }
  if not blanks.all(blank => blanks.count(other => other == blank) == 1) { return none }
  handout = @plan.hiding(blanks)
  if not is_only_answer(handout, @key) { return none }
  Puzzle { ..self, handout }
}

// Also false if it would take a guess to find the key.
fn is_only_answer(plan: Plan, key: [Rect]) -> Bool {
  claim if result {
    is_division(plan, key) and every answer: List<Rect> {
      if is_division(plan, answer) {
        every rect: Rect { answer.has(rect) == key.has(rect) }
      }
    }
  }

  if not plan.is_divided_by(key) { return false }
  if not solver.eliminate(plan).survivors.all(position => key.has(position)) { return false }

  prove every answer: List<Rect> {
    if is_division(plan, answer) {
      every rect in key { answer.has(rect) }
    }
  } by {
    no_table_is_spare(plan, answer, key)
  }

  true
}

// Such as "13 tables, 1 pillar, 4 alcoves and 1 pinwheel".
pub fn Puzzle.census(self) -> Text {
  tables = @key.size.with_noun("table", "tables")
  pillars = @plan.room.pillars().size.with_noun("pillar", "pillars")
  alcoves = @plan.room.alcoves().size.with_noun("alcove", "alcoves")
  pinwheels = pinwheel.count_shown(@plan.room, @key).with_noun("pinwheel", "pinwheels")
  "{tables}, {pillars}, {alcoves} and {pinwheels}"
}

// An answer that only uses tables from the key has to use them all.
proof fn no_table_is_spare(plan: Plan, answer: [Rect], key: [Rect]) {
  require is_division(plan, answer), is_division(plan, key), every rect in answer { key.has(rect) }
  claim every rect in key { answer.has(rect) }

  prove every rect in key { answer.has(rect) } by {
    corner = Square { x: rect.left, y: rect.top }
    prove is_table(plan, rect) and is_under(corner, rect)
    prove answer.count(other => is_under(corner, other)) == 1
    if answer.first_where(other => is_under(corner, other)) is some(other) {
      solver.tables_are_apart(plan, key, rect, other, corner)
    }
  }
}
