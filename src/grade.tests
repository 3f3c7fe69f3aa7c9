import ./by_the_book { Work }
import ./pictures { plan_of, random_plan }

test "counts the wrong factor pairs and positions that fit on the floor" {
  // Each 4 could be a row or a square, and the first has two squares. A column is too long.
  plan = plan_of([".4..", "...4"])
  expect wrong_choices(plan, plan.clues[0]) == WrongChoices { factor_pairs: 1, positions: 2 }
  expect wrong_choices(plan, plan.clues[1]) == WrongChoices { factor_pairs: 1, positions: 1 }
  expect of(plan) == Grade { wrong_pairs: 2, wrong_positions: 3, floor_area: 8 }
}

test "a pair that's turned around is another position, and not another pair" {
  expect of(plan_of(["2.", ".2"])) == Grade { wrong_pairs: 0, wrong_positions: 2, floor_area: 4 }
}

test "a plan with no choices has nothing to eliminate" {
  expect of(plan_of(["3..#", "2.##"]))
    == Grade { wrong_pairs: 0, wrong_positions: 0, floor_area: 5 }
}

fn level_at(eliminations: Int) -> Level {
  Grade { wrong_pairs: 10, wrong_positions: eliminations - 10, floor_area: 200 }.level()
}

test "the levels begin at 40 and 60 eliminations for each 100 squares" {
  expect level_at(10) == :easy and level_at(79) == :easy
  expect level_at(80) == :medium and level_at(119) == :medium
  expect level_at(120) == :hard and level_at(5000) == :hard
}

test "random plans get the grade that the README describes" {
  var levels = Set<Level>()
  for seed in 0..400 {
    (plan, key) = random_plan(seed)
    graded = of(plan)
    expect by_the_book.work(plan, key) == Work {
      factor_pairs: graded.wrong_pairs,
      positions: graded.wrong_positions,
      level: graded.level().name,
    }

    levels.add(graded.level())
  }

  expect levels.size == 3
}
