// Chooses a square for each table's number: first to reach a level, and then to remove ambiguity.
import random { Rng }
import ./geometry { Rect, Square }
import ./grade { Level }
import ./plan { Clue, Plan }
import ./room { Room }
import ./solver

const grading_moves_per_square = 4
const repair_moves_per_table = 6

// Returns a plan that the solver can finish, with a clue for each table in order. Returns none if
// moving the numbers wasn't enough, and the room has to be retiled.
pub fn number(room: Room, tables: [Rect], level: Level, edit rng: Rng) -> Plan? {
  claim if result is some(plan) {
    identical(plan.room, room) and grade.of(plan).level() == level
  }

  var plan = Plan { room, clues: [] }
  for rect in tables { plan.clues.push(random_clue(rect, edit rng)) }

  approach(edit plan, tables, level, edit rng)
  if grade.of(plan).level() != level { return none }
  if remove_ambiguity(edit plan, tables, level, edit rng) { plan } else { none }
}

fn random_clue(rect: Rect, edit rng: Rng) -> Clue {
  square = Square {
    x: rng.between(rect.left, rect.right - 1),
    y: rng.between(rect.top, rect.bottom - 1),
  }

  Clue { square, area: rect.area() }
}

// Moves numbers at random, and keeps each move that doesn't lead away from the level's aim.
fn approach(edit plan: Plan, tables: [Rect], level: Level, edit rng: Rng) {
  floor_area = tables.sum(rect => rect.area())
  wanted = level.aim * floor_area / 100
  var counts = plan.clues.map(clue => grade.wrong_choices(plan, clue).total())
  for _ in 0..floor_area * grading_moves_per_square {
    miss = (counts.sum() - wanted).abs()
    if miss == 0 { return }
    index = rng.below(tables.size)
    after = random_clue(tables[index], edit rng)
    before = replace(edit plan.clues[index], after)

    // Only the numbers nearby need to be counted again.
    new_counts = List.filled_by(counts.size, other => {
      clue = plan.clues[other]
      is_near = could_reach(clue, before.square) or could_reach(clue, after.square)
      if is_near { grade.wrong_choices(plan, clue).total() } else { counts[other] }
    })

    if (new_counts.sum() - wanted).abs() <= miss {
      counts = new_counts
    } else {
      plan.clues[index] = before
    }
  }
}

fn could_reach(clue: Clue, square: Square) -> Bool {
  clue.square.rect().hull(square.rect()).area() <= clue.area
}

// Moves the numbers that the solver is left unsure of, without leaving the level.
fn remove_ambiguity(edit plan: Plan, tables: [Rect], level: Level, edit rng: Rng) -> Bool {
  proved require grade.of(plan).level() == level
  claim grade.of(plan).level() == level and identical(plan.room, old plan.room)

  var doubtful = doubtful_clues(plan)
  for _ in 0..tables.size * repair_moves_per_table {
    index = rng.choice(doubtful) else break
    before = replace(edit plan.clues[index], random_clue(tables[index], edit rng))
    if grade.of(plan).level() == level {
      still_doubtful = doubtful_clues(plan)
      if still_doubtful.size <= doubtful.size {
        doubtful = still_doubtful
        continue
      }
    }

    plan.clues[index] = before
  }

  doubtful.is_empty()
}

// The index of each clue that the solver leaves with more than one position.
fn doubtful_clues(plan: Plan) -> List<Int> {
  survivors = solver.eliminate(plan).survivors
  var doubtful = List<Int>()
  for index, clue in plan.clues {
    if survivors.count(rect => rect.covers(clue.square)) > 1 { doubtful.push(index) }
  }

  doubtful
}
