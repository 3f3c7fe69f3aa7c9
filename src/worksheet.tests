import ./lesson { Lesson }
import ./pictures { plan_of }
import ./read_back

fn order_for(times_tables: List<Int>) -> Order {
  Order { lesson: Lesson { times_tables, up_to: 12 }, width: 6, height: 6, level: :medium, seed: 8 }
}

fn small_plan() -> Plan { plan_of(["##2.##", "6....3", "..#...", "..4..."]) }

test "shows the plan's floor, pillars and numbers" {
  svg = draw(order_for([2, 3]), small_plan())
  shown = read_back.plan_in(svg)
  expect shown.room.floor_squares() == small_plan().room.floor_squares()
  expect shown.clues == small_plan().clues

  // The first pillar is the one in the instructions.
  expect read_back.elements(svg, "pillar")[1..].map(rect => read_back.rect_of(rect))
    == [Rect(2, 2, 1, 1)]
}

test "the order of the clues leaves no trace" {
  shuffled = Plan { ..small_plan(), clues: small_plan().clues.reversed() }
  expect draw(order_for([2]), shuffled) == draw(order_for([2]), small_plan())
}

test "the heading names the times tables and the level" {
  expect draw(order_for([7]), small_plan()).contains(">The 7 times table · ★★☆ medium<")
  expect draw(order_for([2, 3, 4, 7, 9, 10]), small_plan())
    .contains(">Times tables 2 to 4, 7, 9, 10 ·")
}
