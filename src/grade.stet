// How hard a plan is, by how much the solver has to eliminate.
//
// A position counts if it looks right at first: it has the number's area, stands on the floor and
// holds no other number. A factor pair counts if it has such a position. Each number has one right
// pair and one right position, and the rest have to be eliminated.
import ./geometry { Rect }
import ./plan { Clue, Plan, is_position }

// A level runs from its `least_effort` up to the next level's. `aim` is a typical puzzle's effort.
pub table Level | least_effort: Int | aim: Int {
  easy          | 0                 | 20
  medium        | 40                | 50
  hard          | 60                | 100
}

// The wrong factor pairs and positions of all the numbers together.
pub data Grade { wrong_pairs: Int, wrong_positions: Int, floor_area: Int }

// How many factor pairs have a position. Each pair is known by its smaller factor.
spec fn factor_pair_count(plan: Plan, clue: Clue) -> Int {
  range_list(1, clue.area + 1).count(factor => is_short_side(plan, clue, factor))
}

spec fn is_short_side(plan: Plan, clue: Clue, factor: Int) -> Bool {
  any rect: Rect {
    is_position(plan, clue, rect) and min(rect.right - rect.left, rect.bottom - rect.top) == factor
  }
}

// The plan has to have an answer.
pub fn of(plan: Plan) -> Grade {
  // `positions_for` and `floor_squares` are proved to list each position or square just once.
  claim result.wrong_pairs == plan.clues.sum(clue => factor_pair_count(plan, clue) - 1)
  claim result.wrong_positions == plan.clues.sum(clue => plan.positions_for(clue).size - 1)
  claim result.floor_area == plan.room.floor_squares().size

  counts = plan.clues.map(clue => wrong_choices(plan, clue))
  Grade {
    wrong_pairs: counts.sum(each => each.factor_pairs),
    wrong_positions: counts.sum(each => each.positions),
    floor_area: plan.room.floor_squares().size,
  }
}

pub data WrongChoices { factor_pairs: Int, positions: Int }

pub fn wrong_choices(plan: Plan, clue: Clue) -> WrongChoices {
  claim if plan.clues.has(clue) { result.factor_pairs == factor_pair_count(plan, clue) - 1 }
  claim result.positions == plan.positions_for(clue).size - 1

  fitting = plan.positions_for(clue)
  short_sides = Set.of(fitting.map(rect => min(rect.width(), rect.height())))
  prove if plan.clues.has(clue) { short_sides.size == factor_pair_count(plan, clue) } by {
    prove every factor: Int { short_sides.has(factor) == is_short_side(plan, clue, factor) }
    prove every rect in fitting { 1 <= min(rect.width(), rect.height()) <= clue.area }
    distinct_factors_count(short_sides.keys(), clue.area)
  }

  WrongChoices { factor_pairs: short_sides.size - 1, positions: fitting.size - 1 }
}

pub fn WrongChoices.total(self) -> Int { @factor_pairs + @positions }

// Eliminations for each 100 squares of floor, so that a level means the same in any size of room.
pub fn Grade.effort(self) -> Int { 100 * (@wrong_pairs + @wrong_positions) / @floor_area }

pub fn Grade.level(self) -> Level {
  spec eliminations = @wrong_pairs + @wrong_positions
  claim if @floor_area > 0 {
    match result {
      :easy => 100 * eliminations < 40 * @floor_area
      :medium => 40 * @floor_area <= 100 * eliminations < 60 * @floor_area
      :hard => 60 * @floor_area <= 100 * eliminations
    }
  }

  Level.all.last_where(level => @effort() >= level.least_effort)
    else panic("effort is never negative")
}

pub fn Grade.describe(self) -> Text {
  pairs = @wrong_pairs.with_noun("factor pair", "factor pairs")
  "{@level().name}, with {pairs} and {@wrong_positions.with_noun("position", "positions")} to eliminate"
}

proof fn distinct_factors_count(factors: [Int], area: Int) {
  require factors.all_distinct(factor => factor), every factor in factors { 1 <= factor <= area }
  claim factors.size == range_list(1, area + 1).count(factor => factors.has(factor))

  if factors.last() is some(last) {
    rest = factors[..factors.size - 1]
    distinct_factors_count(rest, area)
    count_differs_at(
      range_list(1, area + 1),
      last - 1,
      factor => factors.has(factor),
      factor => rest.has(factor),
    )
  }
}
