import ./pictures { plan_of, random_plan, tables_of }
import ./brute_force

test "solves a plan where the numbers crowd each other out" {
  survivors = eliminate(plan_of([".3..", "..4.", "...3", "3.3."])).survivors
  expect Set.of(survivors) == Set.of(tables_of(["aaab", "ceeb", "ceeb", "cddd"]))
}

test "uses a square that only one number can reach" {
  expect eliminate(plan_of([".2.2"])).survivors == tables_of(["aabb"])
}

test "leaves both answers of an ambiguous plan" {
  expect eliminate(plan_of(["2.", ".2"])).survivors.size == 4

  // This pinwheel can turn either way.
  plan = plan_of([".3..", "..4.", "3..3", "..3."])
  both = tables_of(["aaab", "ceeb", "ceeb", "cddd"]) + tables_of(["abbb", "aeec", "aeec", "dddc"])
  expect Set.of(brute_force.answers(plan).flat_map(answer => answer)) == Set.of(both)
  expect both.all(rect => eliminate(plan).survivors.has(rect))
}

test "agrees with brute force, and solves nearly every plan that has one answer" {
  var unique = 0, solved = 0, ambiguous = 0
  for seed in 0..400 {
    (plan, _) = random_plan(seed)
    answers = brute_force.answers(plan)
    survivors = eliminate(plan).survivors
    expect answers.size > 0
    expect answers.all(answer => plan.is_divided_by(answer))
    expect answers.all(answer => answer.all(rect => survivors.has(rect)))
    if answers.size > 1 { ambiguous += 1 } else { unique += 1 }
    if survivors.size == plan.clues.size { solved += 1 }
  }

  expect ambiguous >= 20 and unique >= 200
  expect solved * 100 >= unique * 99
}

test "works out a blank's table from the others" {
  survivors = eliminate(plan_of([".3..", "..?.", "...3", "3.3."])).survivors
  expect Set.of(survivors) == Set.of(tables_of(["aaab", "ceeb", "ceeb", "cddd"]))
}

test "a blank may be a single square" {
  expect Set.of(eliminate(plan_of(["?.?"])).survivors)
    == Set.of(tables_of(["abb"]) + tables_of(["aab"]))
}

test "with blanks, agrees with brute force, and solves nearly every plan that has one answer" {
  var unique = 0, solved = 0, ambiguous = 0
  for seed in 0..400 {
    (whole, tables) = random_plan(seed)
    count = 1 + seed % 5
    blanks = whole.clues[..count].map(clue => clue.square)
    plan = Plan { room: whole.room, clues: whole.clues[count..], blanks }
    answers = brute_force.answers(plan)
    survivors = eliminate(plan).survivors
    expect answers.any(answer => Set.of(answer) == Set.of(tables))
    expect answers.all(answer => plan.is_divided_by(answer))
    expect answers.all(answer => answer.all(rect => survivors.has(rect)))
    if answers.size > 1 { ambiguous += 1 } else { unique += 1 }
    if survivors.size == tables.size { solved += 1 }
  }

  expect ambiguous >= 100 and unique >= 100
  expect solved * 100 >= unique * 95
}
