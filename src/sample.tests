// A puzzle that was drawn by hand, with 13 tables, 1 pillar, 3 alcoves and 2 pinwheels.
import ./lesson { Lesson }
import ./order { Order }
import ./pictures { plan_of, tables_of }
import ./puzzle { Puzzle }

// Tables a to d turn around the pillar, and f to i turn around table e.
const tables: List<Str> = [
  "#jj#####",
  "aabfffg#",
  "d#bieegl",
  "dccieegl",
  "kkkihhh#",
  "###mmm##",
]

const numbers: List<Str> = [
  "#2.#####",
  ".22.3.3#",
  ".#..4..2",
  "2.23....",
  ".3...3.#",
  "###3..##",
]

pub fn order(seed: Int) -> Order {
  Order {
    lesson: Lesson { times_tables: [2, 3], up_to: 5 },
    width: 8,
    height: 6,
    level: :medium,
    seed,
  }
}

pub fn made() -> Puzzle {
  Puzzle.checked(plan_of(numbers), tables_of(tables), order(0).lesson)
    else panic("it has one answer")
}
