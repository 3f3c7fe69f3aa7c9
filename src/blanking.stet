// Chooses which numbers to leave blank, so that the solver can still finish.
//
// A clash is a few numbers that can't all be blank, whatever else is showing. The search starts
// with any blanks, finds the clashes among them, and swaps blanks until no known clash is left. It
// repeats that until it finds no new one, or has done all the work that it may.
import random { Rng }
import ./geometry { Rect, Square }
import ./plan { Plan }
import ./puzzle { Puzzle }
import ./room { Room }
import ./solver { Elimination }

// Swaps and the solver's steps stand in for time, so that a seed picks the same blanks on any
// machine.
const swaps_per_number = 200
const max_solver_steps = 5_000_000_000  // about six seconds

type OutOfSteps {}

// Numbers are known by their index in the plan's clues. A clash gains weight each time that it has
// to be mended, so that the search doesn't keep going back to it.
data Clash { numbers: List<Int>, weight: Int = 1 }

// The search's state. `tables` has the table for each of the plan's clues.
data Search { plan: Plan, tables: List<Rect>, solver_steps: Int = 0 }

// Returns `count` of the numbers' squares, or none if it finds no such choice.
pub fn choose(made: Puzzle, count: Int, edit rng: Rng) -> List<Square>? {
  clues = made.plan.clues
  if count > clues.size { return none }
  tables = clues.map(
    clue => made.key.first_where(rect => rect.covers(clue.square))
      else panic("a number is on a table")
  )
  var search = Search { plan: made.plan, tables }

  var is_blank = List.filled_by(clues.size, number => number < count)
  rng.shuffle(edit is_blank)
  var clashes = List<Clash>()
  loop {
    found = search.find_clashes(is_blank) catch OutOfSteps(_) { return none }
    if found.is_empty() { break }
    clashes.append(found)
    if not avoid(edit clashes, edit is_blank, edit rng) { return none }
  }

  search.numbers().filter(number => is_blank[number]).map(number => clues[number].square)
}

fn Search.numbers(self) -> List<Int> { List.filled_by(@tables.size, number => number) }

// Returns some of the clashes among the blanks, or an empty list if the solver can finish.
fn Search.find_clashes(edit self, is_blank: [Bool]) -> List<Clash> {
  // Most clashes are between neighbors, and a small part of the hall is much quicker to solve.
  blanks = @numbers().filter(number => is_blank[number])
  for margin in [1, 5] {
    found = @clashes_in(blanks.map(number => @around(number, margin)), is_blank)
    if not found.is_empty() { return found }
  }

  @clashes_in([@numbers()], is_blank)
}

// A number, with those whose tables come within `margin` squares of its table.
fn Search.around(self, number: Int, margin: Int) -> List<Int> {
  @numbers().filter(other => @tables[other].overlaps(@tables[number].grown(margin)))
}

// Returns clashes that have no number in common, and at least one unless each part can be solved.
fn Search.clashes_in(edit self, parts: [List<Int>], take is_blank: List<Bool>) -> List<Clash> {
  var found = List<Clash>()
  for part in parts {
    var doubtful = @doubtful(part, is_blank)
    while not doubtful.is_empty() {
      clash = @narrow(doubtful, is_blank)
      is_blank[clash.numbers[0]] = false
      found.push(clash)
      doubtful = @doubtful(doubtful, is_blank)
    }
  }

  found
}

// Shows each blank in turn, and leaves it showing if there's still a doubt. The rest are a clash.
fn Search.narrow(edit self, take doubtful: List<Int>, take is_blank: List<Bool>) -> Clash {
  for number in copy doubtful {
    if not is_blank[number] or not doubtful.has(number) { continue }
    is_blank[number] = false
    still_doubtful = @doubtful(doubtful, is_blank)
    if still_doubtful.is_empty() { is_blank[number] = true } else { doubtful = still_doubtful }
  }

  Clash { numbers: doubtful.filter(number => is_blank[number]) }
}

// The numbers of `part` that the solver is left unsure of, even if it's given all the other tables.
fn Search.doubtful(edit self, part: [Int], is_blank: [Bool]) -> List<Int> {
  if @solver_steps > max_solver_steps { fail OutOfSteps {} }
  bounds = @plan.room.bounds()
  room = Room(bounds.right, bounds.bottom, part.map(number => @tables[number]))
  blanks = part.filter(number => is_blank[number]).map(number => @plan.clues[number].square)
  plan = Plan { room, clues: part.map(number => @plan.clues[number]) }.hiding(blanks)
  Elimination { survivors, steps } = solver.eliminate(plan)
  @solver_steps += steps
  part.filter(number => survivors.count(rect => rect.covers(@plan.clues[number].square)) > 1)
}

// Swaps blanks for numbers until each clash has a number showing. Returns false if it gives up.
fn avoid(edit clashes: List<Clash>, edit is_blank: List<Bool>, edit rng: Rng) -> Bool {
  for _ in 0..swaps_per_number * is_blank.size {
    var unmended = List<Int>()
    for index, clash in clashes {
      if clash.numbers.all(number => is_blank[number]) { unmended.push(index) }
    }

    index = rng.choice(unmended) else return true
    clashes[index].weight += 1
    shown = rng.choice(clashes[index].numbers) else panic("a clash has a number")
    is_blank[shown] = false

    // It costs a clash's weight to blank the only number that it has showing.
    var costs = List.filled(is_blank.size, 0)
    for clash in clashes {
      if clash.numbers.count(number => not is_blank[number]) == 1 {
        for number in clash.numbers { costs[number] += clash.weight }
      }
    }

    var showing =
      List.filled_by(is_blank.size, number => number).filter(number => not is_blank[number])
    rng.shuffle(edit showing)
    cheapest = showing.min_by(number => costs[number]) else panic("one was just shown")
    is_blank[cheapest] = true
  }

  false
}
