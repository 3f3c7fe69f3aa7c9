import ./brute_force
import ./by_the_book
import ./geometry { Rect }
import ./grade { Level }
import ./lesson { Fact, Lesson }
import ./order { usual_side }

pub fn usual_order(times_tables: List<Int>, level: Level, seed: Int) -> Order {
  usual_order_for(Lesson { times_tables, up_to: 12 }, level, seed)
}

pub fn usual_order_for(lesson: Lesson, level: Level, seed: Int) -> Order {
  Order { lesson, width: usual_side(lesson), height: usual_side(lesson), level, seed }
}

pub fn expect_every_rule(order: Order, made: Puzzle) {
  expect brute_force.answers(made.plan).map(answer => Set.of(answer)) == [Set.of(made.key)]
  for clue in made.plan.clues {
    expect order.lesson.times_tables.any(
      each => clue.area % each == 0 and order.lesson.from <= clue.area / each <= order.lesson.up_to
    )
  }

  shapes =
    made.key.map(rect => (min(rect.width(), rect.height()), max(rect.width(), rect.height())))
  expect order.lesson.facts.all(fact => shapes.has((fact.smaller, fact.larger)))

  expect made.plan.room.bounds() == Rect(0, 0, order.width, order.height)
  expect made.plan.room.pillars().size > 0 and made.plan.room.alcoves().size > 0
  expect pinwheel.find_all(made.plan.room, made.key).size > 0
  expect grade.of(made.plan).level() == order.level

  expect by_the_book.pillars(made.plan.room).size > 0
  expect by_the_book.alcoves(made.plan.room).size > 0
  expect by_the_book.pinwheels(made.plan.room, made.key).size > 0
  expect by_the_book.work(made.plan, made.key).level == order.level.name
}

test "puzzles for mixed times tables keep every rule" {
  set_time_limit(120s)
  lessons: List<List<Int>> = [[2, 3, 4, 5], [2, 5, 10], [3, 4, 8], [6, 7, 8, 9]]
  order = usual_order(lessons[each(0..4)], each(Level.all), each(1..3))
  expect_every_rule(order, make(order))
}

test "puzzles for one times table keep every rule" {
  set_time_limit(120s)
  order = usual_order([each(1, 2, 3, 4, 7)], each(Level.all), 1)
  expect_every_rule(order, make(order))
}

test "the usual room is large enough for times tables that start late" {
  set_time_limit(120s)
  lesson = each(
    Lesson { times_tables: [6, 7, 8, 9], from: 3, up_to: 12 },
    Lesson { times_tables: [2, 3, 4, 5], from: 8, up_to: 12 },
  )

  order = usual_order_for(lesson, each(Level.all), 1)
  expect_every_rule(order, make(order))
}

pub fn lesson_with(facts: [(Int, Int)]) -> Lesson {
  Lesson {
    times_tables: [2, 3, 4, 5, 6, 7, 8],
    up_to: 12,
    facts: facts.map(((a, b)) => Fact(a, b)),
  }
}

test "puzzles with facts have them all, and keep every rule" {
  set_time_limit(120s)
  lesson = each(
    lesson_with([(7, 8)]),
    lesson_with([(1, 2), (2, 12)]),
    lesson_with([(2, 12), (3, 8), (4, 6), (5, 5), (6, 7), (7, 8)]),
  )

  order = usual_order_for(lesson, each(Level.all), 1)
  expect_every_rule(order, make(order))
}

test "a fact that no pillar in the middle would leave space for still gets a puzzle" {
  order = Order {
    lesson: lesson_with([(7, 8)]),
    width: 12,
    height: 12,
    level: :easy,
    seed: each(1..=3),
  }

  expect_every_rule(order, make(order))
}

test "small and narrow rooms keep every rule" {
  (width, height) = each((6, 6), (6, 14), (15, 6), (7, 8))
  order = Order {
    lesson: Lesson { times_tables: [2, 3], up_to: 5 },
    width,
    height,
    level: :easy,
    seed: each(-1, 0, 9),
  }

  expect_every_rule(order, make(order))
}

test "a lesson with few shapes still fills its room" {
  order = Order {
    ..usual_order([2], :easy, 1),
    lesson: Lesson { times_tables: [2], up_to: each(1, 2) },
  }

  made = make(order)
  expect_every_rule(order, made)
  expect made.plan.room.floor_squares().size >= 100
}

test "a room that's narrower than its order still has an alcove" {
  // This order used to get a room whose only recess was more than half as wide as the floor.
  order = Order { ..usual_order([4], :easy, 22), width: 9, height: 14 }
  expect by_the_book.alcoves(make(order).plan.room).size > 0
}

test "a seed repeats its puzzle, and another seed doesn't" {
  first = make(usual_order([2, 3], :medium, 5))
  expect make(usual_order([2, 3], :medium, 5)).plan.clues == first.plan.clues
  expect make(usual_order([2, 3], :medium, 6)).plan.clues != first.plan.clues
}

test "says whether it was the room or the level that couldn't be had" {
  set_time_limit(120s)
  cramped = Order { ..usual_order([12], :easy, 1), width: 10, height: 10 }
  expect make(cramped) fails :cannot_tile

  // There's space for only about five tables, which leaves few choices.
  crowded = Order { ..usual_order([5], :hard, 1), width: 10, height: 10 }
  expect make(crowded) fails :cannot_reach_level
}

test "facts that are too long or have too many squares are refused without a search" {
  (lesson, width, height) = each(
    (lesson_with([(2, 12)]), 11, 11),
    (lesson_with([(7, 8)]), 6, 40),
    (lesson_with([(7, 8)]), 40, 6),
    (lesson_with([(3, 6), (2, 6), (1, 6)]), 6, 6),
  )

  expect make(Order { lesson, width, height, level: :easy, seed: 1 }) fails :facts_too_large
}

test "a fact only has to fit one way round" {
  (width, height) = each((8, 16), (16, 8))
  order = Order { lesson: lesson_with([(2, 12)]), width, height, level: :easy, seed: 1 }
  expect_every_rule(order, make(order))
}

test "an order gets a hall just when it would with its sides swapped" {
  set_time_limit(120s)
  (times_table, short, long) = each((3, 6, 7), (4, 6, 10), (4, 7, 9), (5, 8, 11))
  usual = usual_order([times_table], each(Level.all), 1)
  orders = [
    Order { ..usual, width: short, height: long },
    Order { ..usual, width: long, height: short },
  ]
  var found = 0
  for order in orders {
    expect_every_rule(order, make(order) catch _ { continue })
    found += 1
  }

  expect found != 1
}

test "a hall that's only found the other way round is turned clockwise, and can have blanks" {
  set_time_limit(120s)
  order = Order { ..usual_order([4], :easy, 1), width: 6, height: 10, blanks: 1 }
  lying = make(Order { ..order, width: 10, height: 6, blanks: 0 })
  standing = make(order)
  expect standing.key
    == lying.key.map(rect => Rect(6 - rect.bottom, rect.left, rect.height(), rect.width()))
  expect standing.plan.clues.map(clue => (clue.square.x, clue.square.y, clue.area))
    == lying.plan.clues.map(clue => (5 - clue.square.y, clue.square.x, clue.area))

  expect standing.handout.blanks.size == 1 and brute_force.answers(standing.handout).size == 1
  expect make(Order { ..order, blanks: standing.key.size + 1 }) fails :too_many_blanks
}

test "an order that fails both ways round gives the reason for the way that was asked" {
  set_time_limit(120s)
  order = usual_order([4], :hard, 1)
  expect make(Order { ..order, width: 6, height: 10 }) fails :cannot_tile
  expect make(Order { ..order, width: 10, height: 6 }) fails :cannot_reach_level
}

test "any hall keeps every rule, and its grade, when it's turned" {
  set_time_limit(120s)
  order = Order { ..usual_order([3, 4], each(Level.all), each(1..=6)), width: 9, height: 12 }
  lying = make(Order { ..order, width: 12, height: 9 })
  standing = turn_to_fit(lying, order)
  expect_every_rule(order, standing)
  expect grade.of(standing.plan) == grade.of(lying.plan)
}
