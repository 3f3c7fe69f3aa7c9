// Makes a puzzle to order: draws a hall, tiles it and numbers it, until everything holds.
import random { Rng }
import ./blanking
import ./geometry { Rect }
import ./grade
import ./lesson { Lesson }
import ./numbering
import ./order { GaveUp, Order, max_side, middling, min_side, usual_side }
import ./pinwheel { has_pinwheel }
import ./plan { Clue, Plan }
import ./puzzle { Puzzle }
import ./room { Room, has_alcove, has_pillar }
import ./sketch { Sketch }
import ./tiler { Tiling }

const max_sketches = 300
const max_numberings = 25

// An oversized room starts to shrink once the failed sketches add up to this many squares, and then
// loses a row and a column for each `squares_per_shrink` more. Squares stand in for time, so that a
// seed makes the same puzzle on any machine.
const squares_before_shrinking = 12_000
const squares_per_shrink = 1_500

// Large tables may seldom fill even a room of the usual size. Once the tiler has done this much
// work in one, which takes several seconds, the search tries some smaller rooms.
const tiling_work_before_detour = 500_000_000
const sketches_per_smaller_room = 3

// Whether a room has more squares than the lesson needs. The more it has, the harder it is to fill
// and to keep easy.
fn is_oversized(lesson: Lesson, width: Int, height: Int) -> Bool {
  width * height > usual_side(lesson) * usual_side(lesson)
}

// The width and height of the next sketch, when the failed ones add up to `squares_tried`.
fn size_to_try(order: Order, squares_tried: Int) -> (Int, Int) {
  usual = usual_side(order.lesson)
  var width: Int = order.width, height: Int = order.height
  for _ in 0..(squares_tried - squares_before_shrinking) / squares_per_shrink {
    if not is_oversized(order.lesson, width, height) { break }
    if width > usual { width -= 1 }
    if height > usual { height -= 1 }
  }

  (width, height)
}

// Whether each fact fits one way round or the other, and together they leave a square for a pillar.
fn has_space_for_facts(order: Order) -> Bool {
  (short, long) = (min(order.width, order.height), max(order.width, order.height))
  order.lesson.facts.all(fact => fact.smaller <= short and fact.larger <= long)
    and order.lesson.facts.sum(fact => fact.area()) < order.width * order.height
}

// It can't read a clock, so the puzzle doesn't depend on how fast or busy the machine is.
pub fn make(order: Order) -> Puzzle uses nothing {
  claim if succeeds {
    result.lesson == order.lesson
      and grade.of(result.plan).level() == order.level
      and result.plan.room.bounds() == Rect(0, 0, order.width, order.height)
  }

  claim if succeeds { result.handout.blanks.size == order.blanks }

  claim if succeeds {
    has_pillar(result.plan.room)
      and has_alcove(result.plan.room)
      and has_pinwheel(result.plan.room, result.key)
  }

  if not has_space_for_facts(order) { fail GaveUp.facts_too_large }

  var rng = random.new(order.seed)
  made = search(order, edit rng) catch reason {
    if order.width == order.height { fail reason }

    // Sketches differ across and down, so a hall may only be found the other way round.
    rng = random.new(order.seed)
    swapped = Order { ..order, width: order.height, height: order.width }
    turn_to_fit(search(swapped, edit rng) catch _ { fail reason }, order)
  }

  if order.blanks == 0 { return made }

  // The blanks come last, so that they can't change the hall.
  blanks = blanking.choose(made, order.blanks, edit rng) else fail GaveUp.too_many_blanks
  if blanks.size != order.blanks { panic("the search keeps the number of blanks") }
  made.with_blanks(blanks) else panic("the blanks leave one answer")
}

// The puzzle is all that was ordered, but has no blanks yet.
spec fn is_hall_for(order: Order, made: Puzzle) -> Bool {
  made.lesson == order.lesson
    and grade.of(made.plan).level() == order.level
    and made.plan.room.bounds() == Rect(0, 0, order.width, order.height)
    and made.handout.blanks.is_empty()
    and has_pillar(made.plan.room)
    and has_alcove(made.plan.room)
    and has_pinwheel(made.plan.room, made.key)
}

// Turns a hall that was made for the order with its sides swapped.
fn turn_to_fit(made: Puzzle, order: Order) -> Puzzle {
  claim is_hall_for(order, result)

  tables = made.key.map(rect => rect.turned(order.width))
  clues = made.plan.clues.map(clue => Clue { ..clue, square: clue.square.turned(order.width) })
  plan = Plan { room: Room(order.width, order.height, tables), clues }
  if not has_every_feature(plan.room, tables) or grade.of(plan).level() != order.level {
    panic("a turned hall keeps its features and its level")
  }

  Puzzle.checked(plan, tables, order.lesson) else panic("a turned plan keeps its one answer")
}

fn has_every_feature(room: Room, tables: [Rect]) -> Bool {
  claim if result {
    has_pillar(room) and has_alcove(room) and has_pinwheel(room, tables)
  }

  room.is_hall() and not pinwheel.find_all(room, tables).is_empty()
}

fn search(order: Order, edit rng: Rng) -> Puzzle {
  claim if succeeds { is_hall_for(order, result) }

  var numberings = 0, squares_tried = 0, work = 0, has_made_detour = false
  var reason = GaveUp.cannot_tile
  for failures in 0..max_sketches {
    (width, height) = size_to_try(order, squares_tried)
    squares_tried += width * height

    drawn = next_sketch(order.lesson, width, height, failures, edit rng)
    Attempt { outcome, tiling_work } = furnish(drawn, order, edit rng)
    if outcome is :made(made) { return made }
    if outcome is :not_numbered { reason = :cannot_reach_level }

    // An oversized room is going to shrink anyway, so its failures don't count.
    if is_oversized(order.lesson, width, height) { continue }

    if outcome is :not_numbered { numberings += 1 }
    if numberings == max_numberings { break }

    work += tiling_work
    if work >= tiling_work_before_detour and not has_made_detour {
      if search_smaller_rooms(order, rng) is some(made) { return made }
      has_made_detour = true
    }
  }

  fail reason
}

// Tries square rooms, the largest first, down to half the usual side. It draws on a copy of
// `seeded`, so that if it finds nothing, the search goes on to whatever it would have found without
// it.
fn search_smaller_rooms(order: Order, seeded: Rng) -> Puzzle? {
  claim if result is some(made) { is_hall_for(order, made) }

  usual = usual_side(order.lesson)
  largest = min(usual, min(order.width, order.height)) * 5 / 6
  var rng = copy seeded, failures = 0
  for side in reverse max(usual / 2, min_side)..=largest {
    for _ in 0..sketches_per_smaller_room {
      drawn = next_sketch(order.lesson, side, side, failures, edit rng)
      if furnish(drawn, order, edit rng).outcome is :made(made) { return made }
      failures += 1
    }
  }

  none
}

fn next_sketch(lesson: Lesson, width: Int, height: Int, failures: Int, edit rng: Rng) -> Sketch {
  // A coarser sketch has fewer pillars, and is likelier to be filled.
  grain = middling(lesson) + rng.between(0, min(failures / 3, max_side / 3))
  var drawn = sketch.draw(width, height, grain, edit rng)

  // A large fact may never fit between rows of pillars, or beside one in the middle.
  if not lesson.facts.is_empty() and failures % 2 == 1 { drawn.use_one_pillar(edit rng) }
  drawn
}

type Outcome = not_tiled | not_numbered | made(Puzzle)

data Attempt { outcome: Outcome, tiling_work: Int }

// Tiles and numbers one sketch.
fn furnish(drawn: Sketch, order: Order, edit rng: Rng) -> Attempt {
  claim if result.outcome is :made(made) { is_hall_for(order, made) }

  Tiling { tables, work } = tiler.tile(drawn, order.lesson, edit rng)
  outcome = if tables is some(laid) {
    build_around(laid, order, edit rng)
  } else {
    Outcome.not_tiled
  }

  Attempt { outcome, tiling_work: work }
}

// Builds the room around the tables, and numbers them.
fn build_around(tables: List<Rect>, order: Order, edit rng: Rng) -> Outcome {
  claim if result is :made(made) { is_hall_for(order, made) }

  room = Room(order.width, order.height, tables)
  if not has_every_feature(room, tables) { return :not_tiled }

  plan = numbering.number(room, tables, order.level, edit rng) else return :not_numbered
  :made(Puzzle.checked(plan, tables, order.lesson) else panic("a numbered plan has one answer"))
}
