// Makes a puzzle to order: has a hall found, turns it if it has to, and picks its blanks.
import random
import ./blanking
import ./geometry { Rect }
import ./grade
import ./order { GaveUp, Order }
import ./pinwheel { has_pinwheel }
import ./plan { Clue, Plan }
import ./puzzle { Puzzle }
import ./room { Room, has_alcove, has_pillar }
import ./search { find_hall, has_every_feature, is_hall_for }

// Whether each fact fits one way round or the other, and together they leave a square for a pillar.
fn has_space_for_facts(order: Order) -> Bool {
  (short, long) = (min(order.width, order.height), max(order.width, order.height))
  order.lesson.facts.all(fact => fact.smaller <= short and fact.larger <= long)
    and order.lesson.facts.sum(fact => fact.area()) < order.width * order.height
}

// It can't read a clock, so the puzzle doesn't depend on how fast or busy the machine is.
pub fn make(order: Order) -> Puzzle uses nothing {
  claim if succeeds {
    result.lesson == order.lesson
      and grade.of(result.plan).level() == order.level
      and result.plan.room.bounds() == Rect(0, 0, order.width, order.height)
  }

  claim if succeeds { result.handout.blanks.size == order.blanks }

  claim if succeeds {
    has_pillar(result.plan.room)
      and has_alcove(result.plan.room)
      and has_pinwheel(result.plan.room, result.key)
  }

  if not has_space_for_facts(order) { fail GaveUp.facts_too_large }

  var rng = random.new(order.seed)
  made = find_hall(order, edit rng) catch reason {
    if order.width == order.height { fail reason }

    // Sketches differ across and down, so a hall may only be found the other way round.
    rng = random.new(order.seed)
    swapped = Order { ..order, width: order.height, height: order.width }
    turn_to_fit(find_hall(swapped, edit rng) catch _ { fail reason }, order)
  }

  if order.blanks == 0 { return made }

  // The blanks come last, so that they can't change the hall.
  blanks = blanking.choose(made, order.blanks, edit rng) else fail GaveUp.too_many_blanks
  if blanks.size != order.blanks { panic("the search keeps the number of blanks") }
  made.with_blanks(blanks) else panic("the blanks leave one answer")
}

// Turns a hall that was made for the order with its sides swapped.
fn turn_to_fit(made: Puzzle, order: Order) -> Puzzle {
  claim is_hall_for(order, result)

  tables = made.key.map(rect => rect.turned(order.width))
  clues = made.plan.clues.map(clue => Clue { ..clue, square: clue.square.turned(order.width) })
  plan = Plan { room: Room(order.width, order.height, tables), clues }
  if not has_every_feature(plan.room, tables) or grade.of(plan).level() != order.level {
    panic("a turned hall keeps its features and its level")
  }

  Puzzle.checked(plan, tables, order.lesson) else panic("a turned plan keeps its one answer")
}
