import ./lesson { Fact }
import ./pictures { plan_of, tables_of }

fn lesson_of(times_tables: List<Int>) -> Lesson { Lesson { times_tables, up_to: 12 } }

fn pinwheel_key() -> List<Rect> { tables_of(["aaab", "ceeb", "ceeb", "cddd"]) }
fn pinwheel_plan() -> Plan { plan_of([".3..", "..4.", "...3", "3.3."]) }

test "accepts a plan whose only answer is the key" {
  expect Puzzle.checked(pinwheel_plan(), pinwheel_key(), lesson_of([2, 3])) is not none
}

test "refuses a plan with a second answer" {
  plan = plan_of([".3..", "..4.", "3..3", "..3."])
  expect plan.is_divided_by(pinwheel_key())
  expect Puzzle.checked(plan, pinwheel_key(), lesson_of([2, 3])) is none
}

test "refuses a second answer that uses shapes from outside the lesson" {
  plan = plan_of(["4...", "...4"])
  expect plan.is_divided_by(tables_of(["aabb", "aabb"]))
  expect Puzzle.checked(plan, tables_of(["aabb", "aabb"]), lesson_of([2])) is none
}

test "refuses a key that isn't the answer" {
  key = tables_of(["abbb", "aeec", "aeec", "dddc"])
  expect Puzzle.checked(pinwheel_plan(), key, lesson_of([2, 3])) is none
}

test "refuses a number that's on no table" {
  key = tables_of(["aa#"])
  var plan = plan_of(["2.#"])
  expect Puzzle.checked(plan, key, lesson_of([2])) is not none
  plan.clues.push(Clue { square: Square { x: each(2, 3), y: 0 }, area: 2 })
  expect Puzzle.checked(plan, key, lesson_of([2])) is none
}

test "refuses a table from another times table" {
  expect Puzzle.checked(pinwheel_plan(), pinwheel_key(), lesson_of([3])) is none
}

test "refuses a table from before the start of its times table" {
  lesson = Lesson { ..lesson_of([2, 3]), from: 2 }
  expect Puzzle.checked(pinwheel_plan(), pinwheel_key(), lesson) is none
}

test "refuses a key that lacks a fact, even if a table has its area" {
  has_them = Lesson { ..lesson_of([1, 2, 3]), facts: [Fact(1, 3), Fact(2, 2)] }
  expect Puzzle.checked(pinwheel_plan(), pinwheel_key(), has_them) is not none
  lacks_one = Lesson { ..has_them, facts: [Fact(1, 3), Fact(1, 4)] }
  expect Puzzle.checked(pinwheel_plan(), pinwheel_key(), lacks_one) is none
}

fn two_rows() -> Puzzle {
  Puzzle.checked(plan_of(["3..", "..3"]), tables_of(["aaa", "bbb"]), lesson_of([3]))
    else panic("it has one answer")
}

test "a blank takes the place of a number on the handout alone" {
  expect two_rows().handout == two_rows().plan
  made = two_rows().with_blanks([Square { x: 2, y: 1 }]) else panic("it has one answer")
  expect made.handout == plan_of(["3..", "..?"])
  expect made.plan == two_rows().plan and made.key == two_rows().key
}

test "refuses blanks that let in a second answer" {
  expect plan_of(["?..", "..?"]).is_divided_by(tables_of(["abb", "abb"]))
  expect two_rows().with_blanks([Square { x: 0, y: 0 }, Square { x: 2, y: 1 }]) is none
}

test "refuses a blank that's on no number, or is given twice" {
  extra = each(Square { x: 0, y: 0 }, Square { x: 1, y: 1 }, Square { x: 9, y: 9 })
  expect two_rows().with_blanks([Square { x: 0, y: 0 }, extra]) is none
}

test "refuses a plan that lacks a number for the key to show" {
  expect Puzzle.checked(plan_of(["3..", "..?"]), two_rows().key, lesson_of([3])) is none
}
