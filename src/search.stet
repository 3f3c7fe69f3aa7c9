// Finds a hall for an order: draws a sketch, tiles it and numbers it, until everything holds.
import random { Rng }
import ./geometry { Rect }
import ./grade
import ./lesson { Lesson }
import ./numbering
import ./order { GaveUp, Order, max_side, middling }
import ./pinwheel { has_pinwheel }
import ./puzzle { Puzzle }
import ./room { Room, has_alcove, has_pillar }
import ./shrinking { Schedule, SketchSize }
import ./sketch { Sketch }
import ./tiler { Tiling }

const max_sketches = 300   // oversized and settled together
const max_numberings = 25  // at the settled size

// Large tables may seldom fill even a room of the settled size. Once the tiler has done this much
// work there, which takes several seconds, the search makes a detour through some smaller rooms.
const tiling_work_before_detour = 500_000_000

// The puzzle is all that was ordered, but has no blanks yet.
pub spec fn is_hall_for(order: Order, made: Puzzle) -> Bool {
  made.lesson == order.lesson
    and grade.of(made.plan).level() == order.level
    and made.plan.room.bounds() == Rect(0, 0, order.width, order.height)
    and made.handout.blanks.is_empty()
    and has_pillar(made.plan.room)
    and has_alcove(made.plan.room)
    and has_pinwheel(made.plan.room, made.key)
}

// Fails with `cannot_reach_level` if some room was tiled, and with `cannot_tile` if none was.
pub fn find_hall(order: Order, edit rng: Rng) -> Puzzle {
  claim if succeeds { is_hall_for(order, result) }

  Schedule { oversized, settled } = shrinking.schedule(order)
  var reason = GaveUp.cannot_tile
  for failures, size in oversized {
    match try_sketch(order, size, failures, edit rng).outcome {
      :made(made) => return made
      :not_numbered => reason = :cannot_reach_level
      :not_tiled => {}
    }
  }

  search_settled_size(order, settled, oversized.size, edit rng) catch :cannot_tile { fail reason }
}

fn search_settled_size(
  order: Order,
  size: SketchSize,
  earlier_failures: Int,
  edit rng: Rng,
) -> Puzzle {
  claim if succeeds { is_hall_for(order, result) }

  var numberings = 0, work = 0
  for failures in earlier_failures..max_sketches {
    Attempt { outcome, tiling_work } = try_sketch(order, size, failures, edit rng)
    if outcome is :made(made) { return made }
    if outcome is :not_numbered { numberings += 1 }
    if numberings == max_numberings { break }

    is_detour_due = work < tiling_work_before_detour <= work + tiling_work
    if is_detour_due and make_detour(order, rng) is some(made) { return made }
    work += tiling_work
  }

  if numberings > 0 { fail GaveUp.cannot_reach_level }
  fail GaveUp.cannot_tile
}

// It draws on a copy of `seeded`, so that if it finds nothing, the search goes on to whatever it
// would have found without it.
fn make_detour(order: Order, seeded: Rng) -> Puzzle? {
  claim if result is some(made) { is_hall_for(order, made) }

  var rng = copy seeded
  for failures, size in shrinking.detour(order) {
    if try_sketch(order, size, failures, edit rng).outcome is :made(made) { return made }
  }

  none
}

type Outcome = not_tiled | not_numbered | made(Puzzle)

data Attempt { outcome: Outcome, tiling_work: Int }

// `failures` is how many sketches came before this one.
fn try_sketch(order: Order, size: SketchSize, failures: Int, edit rng: Rng) -> Attempt {
  claim if result.outcome is :made(made) { is_hall_for(order, made) }

  drawn = next_sketch(order.lesson, size, failures, edit rng)
  Tiling { tables, work } = tiler.tile(drawn, order.lesson, edit rng)
  laid = tables else return Attempt { outcome: :not_tiled, tiling_work: work }
  Attempt { outcome: build_around(laid, order, edit rng), tiling_work: work }
}

fn next_sketch(lesson: Lesson, size: SketchSize, failures: Int, edit rng: Rng) -> Sketch {
  // A coarser sketch has fewer pillars, and is likelier to be filled.
  grain = middling(lesson) + rng.between(0, min(failures / 3, max_side / 3))
  var drawn = sketch.draw(size.width, size.height, grain, edit rng)

  // A large fact may never fit between rows of pillars, or beside one in the middle.
  if not lesson.facts.is_empty() and failures % 2 == 1 { drawn.use_one_pillar(edit rng) }
  drawn
}

// Builds the room around the tables, and numbers them.
fn build_around(tables: List<Rect>, order: Order, edit rng: Rng) -> Outcome {
  claim if result is :made(made) { is_hall_for(order, made) }

  room = Room(order.width, order.height, tables)
  if not has_every_feature(room, tables) { return :not_tiled }

  plan = numbering.number(room, tables, order.level, edit rng) else return :not_numbered
  :made(Puzzle.checked(plan, tables, order.lesson) else panic("a numbered plan has one answer"))
}

pub fn has_every_feature(room: Room, tables: [Rect]) -> Bool {
  claim if result {
    has_pillar(room) and has_alcove(room) and has_pinwheel(room, tables)
  }

  room.is_hall() and not pinwheel.find_all(room, tables).is_empty()
}
