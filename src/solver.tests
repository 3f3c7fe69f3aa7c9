import random
import ./pictures { plan_of, tables_of }
import ./plan { Clue }
import ./room { Room }
import ./brute_force

test "solves a plan where the numbers crowd each other out" {
  survivors = surviving_positions(plan_of([".3..", "..4.", "...3", "3.3."]))
  expect Set.of(survivors) == Set.of(tables_of(["aaab", "ceeb", "ceeb", "cddd"]))
}

test "uses a square that only one number can reach" {
  expect surviving_positions(plan_of([".2.2"])) == tables_of(["aabb"])
}

test "leaves both answers of an ambiguous plan" {
  expect surviving_positions(plan_of(["2.", ".2"])).size == 4

  // This pinwheel can turn either way.
  plan = plan_of([".3..", "..4.", "3..3", "..3."])
  both = tables_of(["aaab", "ceeb", "ceeb", "cddd"]) + tables_of(["abbb", "aeec", "aeec", "dddc"])
  expect Set.of(brute_force.answers(plan).flat_map(answer => answer)) == Set.of(both)
  expect both.all(rect => surviving_positions(plan).has(rect))
}

// Throws small tables at a small room. Whatever they miss is solid.
fn random_plan(seed: Int) -> Plan {
  var rng = random.new(seed), tables = List<Rect>()
  for _ in 0..200 {
    rect = Rect(rng.below(6), rng.below(6), rng.between(1, 3), rng.between(1, 3))
    is_free = Rect(0, 0, 6, 6).contains(rect) and not tables.any(other => other.overlaps(rect))
    if is_free and rect.area() > 1 { tables.push(rect) }
  }

  var clues = List<Clue>()
  for rect in tables {
    clues.push(Clue { square: rect.squares()[rng.below(rect.area())], area: rect.area() })
  }

  Plan { room: Room(6, 6, tables), clues }
}

test "agrees with brute force, and solves nearly every plan that has one answer" {
  var unique = 0, solved = 0, ambiguous = 0
  for seed in 0..400 {
    plan = random_plan(seed)
    answers = brute_force.answers(plan)
    survivors = surviving_positions(plan)
    expect answers.size > 0
    expect answers.all(answer => plan.is_divided_by(answer))
    expect answers.all(answer => answer.all(rect => survivors.has(rect)))
    if answers.size > 1 { ambiguous += 1 } else { unique += 1 }
    if survivors.size == plan.clues.size { solved += 1 }
  }

  expect ambiguous >= 20 and unique >= 200
  expect solved * 100 >= unique * 99
}
