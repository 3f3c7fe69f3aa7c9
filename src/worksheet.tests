import ./geometry { Rect, Square }
import ./lesson { Fact, Lesson }
import ./pictures { plan_of }
import ./plan { Clue }
import ./read_back
import ./sample

fn order_for(times_tables: List<Int>) -> Order {
  Order { lesson: Lesson { times_tables, up_to: 12 }, width: 6, height: 6, level: :medium, seed: 8 }
}

fn small_plan() -> Plan { plan_of(["##2.##", "6....3", "..#...", "..4..."]) }

test "shows the plan's floor, pillars and numbers" {
  svg = draw(order_for([2, 3]), small_plan())
  shown = read_back.plan_in(svg)
  expect shown.room.floor_squares() == small_plan().room.floor_squares()
  expect shown.clues == small_plan().clues

  // The first pillar is the one in the instructions.
  expect read_back.elements(svg, "pillar")[1..].map(rect => read_back.rect_of(rect))
    == [Rect(2, 2, 1, 1)]
}

test "the order of the clues leaves no trace" {
  shuffled = Plan { ..small_plan(), clues: small_plan().clues.reversed() }
  expect draw(order_for([2]), shuffled) == draw(order_for([2]), small_plan())
}

test "the facts and the start of the times tables leave no trace" {
  plain = order_for([2, 3])
  lesson = Lesson { ..plain.lesson, from: 2, facts: [Fact(2, 2), Fact(2, 3)] }
  expect draw(Order { ..plain, lesson }, small_plan()) == draw(plain, small_plan())
}

test "the heading names the times tables and the level" {
  expect draw(order_for([7]), small_plan()).contains(">The 7 times table · ★★☆ medium<")
  expect draw(Order { ..order_for([7]), level: :easy }, small_plan()).contains(" · ★☆☆ easy<")
  expect draw(Order { ..order_for([7]), level: :hard }, small_plan()).contains(" · ★★★ hard<")
  expect draw(order_for([2, 3, 4, 7, 9, 10]), small_plan())
    .contains(">Times tables 2 to 4, 7, 9, 10 ·")
}

test "gives the pupil the rules and the hall's number, and nothing from the key" {
  seed = each(0, 731, -5)
  svg = draw(sample.order(seed), sample.made().plan)
  expect read_back.wording(svg) == [
    "Divide the Banquet Hall",
    "Times tables 2, 3 · ★★☆ medium",
    "Name",
    "Date",
    "Divide the whole floor into rectangular tables.",
    "Each table holds one number: how many squares it covers.",
    "Tables can't overlap, or cover a pillar.",
    "There is only one answer, and you never have to guess.",
    "6",
    "6",
    "A 6 could be 2 × 3 …",
    "… or 1 × 6.",
    "Hall {seed} · worksheet",
  ]
  expect svg.contains("<title>Divide the Banquet Hall: worksheet for hall {seed}</title>")
}

const two_blanks: List<Square> = [Square { x: 2, y: 0 }, Square { x: 5, y: 1 }]

test "shows a question mark on each blank, and says what it stands for" {
  svg = draw(order_for([2, 3]), small_plan().hiding(two_blanks))
  expect read_back.plan_in(svg).blanks == two_blanks
  expect read_back.plan_in(svg).clues.map(clue => clue.area) == [6, 4]

  var wording = read_back.wording(draw(order_for([2, 3]), small_plan())).map(line => "{line}")
  wording.insert(6, "A “?” stands for its table's number, which you work out.")
  expect read_back.wording(svg).map(line => "{line}") == wording
}

test "a blank's number leaves no trace, and nor does the order of the blanks" {
  var other = small_plan()
  other.clues[0] = Clue { square: two_blanks[0], area: each(9, 10, 144, 1024) }
  expect draw(order_for([2]), other.hiding(two_blanks.reversed()))
    == draw(order_for([2]), small_plan().hiding(two_blanks))
}
