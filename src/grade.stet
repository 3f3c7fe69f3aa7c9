// How hard a plan is, by how much the solver has to eliminate.
//
// A position counts if it looks right at first: it has the number's area, stands on the floor and
// holds no other number. A factor pair counts if it has such a position. Each number has one right
// pair and one right position, and the rest have to be eliminated.
import ./plan { Clue, Plan }

// A level runs from its `least_effort` up to the next level's. `aim` is a typical puzzle's effort.
pub table Level | least_effort: Int | aim: Int {
  easy          | 0                 | 20
  medium        | 40                | 50
  hard          | 60                | 100
}

pub data Grade { factor_pairs: Int, positions: Int, floor_area: Int }

// The plan has to have an answer.
pub fn of(plan: Plan) -> Grade {
  counts = plan.clues.map(clue => wrong_choices(plan, clue))
  Grade {
    factor_pairs: counts.sum(each => each.factor_pairs),
    positions: counts.sum(each => each.positions),
    floor_area: plan.room.floor_squares().size,
  }
}

pub data WrongChoices { factor_pairs: Int, positions: Int }

pub fn wrong_choices(plan: Plan, clue: Clue) -> WrongChoices {
  fitting = plan.positions_for(clue)
  short_sides = Set.of(fitting.map(rect => min(rect.width(), rect.height())))
  WrongChoices { factor_pairs: short_sides.size - 1, positions: fitting.size - 1 }
}

pub fn WrongChoices.total(self) -> Int { @factor_pairs + @positions }

// Eliminations for each 100 squares of floor, so that a level means the same in any size of room.
pub fn Grade.effort(self) -> Int { 100 * (@factor_pairs + @positions) / @floor_area }

pub fn Grade.level(self) -> Level {
  Level.all.last_where(level => @effort() >= level.least_effort)
    else panic("effort is never negative")
}

pub fn Grade.describe(self) -> Text {
  pairs = @factor_pairs.with_noun("factor pair", "factor pairs")
  "{@level().name}, with {pairs} and {@positions.with_noun("position", "positions")} to eliminate"
}
