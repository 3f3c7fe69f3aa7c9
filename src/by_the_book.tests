// Slow models that follow the words of NOTES.md and README.md. They ask a room only which squares
// are floor, and share no other logic with the program.
import ./geometry { Rect, Square }
import ./plan { Plan }
import ./read_back { Stroke }
import ./room { Room }

// How many squares are floor, from (left, top) up to but not including (right, bottom).
fn floor_in(room: Room, left: Int, top: Int, right: Int, bottom: Int) -> Int {
  var count = 0
  for y in top..bottom {
    for x in left..right {
      if room.is_floor(Square { x, y }) { count += 1 }
    }
  }

  count
}

// "A pillar is at most 2 by 2, with floor all around it."
pub fn pillars(room: Room) -> List<Rect> {
  var found = List<Rect>()
  for top in 0..room.bounds().bottom {
    for left in 0..room.bounds().right {
      for (width, height) in [(1, 1), (1, 2), (2, 1), (2, 2)] {
        (right, bottom) = (left + width, top + height)
        ring = 2 * width + 2 * height + 4
        if floor_in(room, left, top, right, bottom) == 0
            and floor_in(room, left - 1, top - 1, right + 1, bottom + 1) == ring {
          found.push(Rect { left, top, right, bottom })
        }
      }
    }
  }

  found
}

// Each length of grid line that has the room, with its pillars, on just one side.
pub fn walls(room: Room) -> List<Stroke> {
  blocks = pillars(room)
  var found = List<Stroke>()
  for y in 0..=room.bounds().bottom {
    for x in 0..=room.bounds().right {
      start = (100 * x, 100 * y)
      if is_indoors(room, blocks, x, y) != is_indoors(room, blocks, x, y - 1) {
        found.push(Stroke { start, end: (100 * x + 100, 100 * y) })
      }

      if is_indoors(room, blocks, x, y) != is_indoors(room, blocks, x - 1, y) {
        found.push(Stroke { start, end: (100 * x, 100 * y + 100) })
      }
    }
  }

  found
}

fn is_indoors(room: Room, blocks: [Rect], x: Int, y: Int) -> Bool {
  room.is_floor(Square { x, y }) or blocks.any(block => holds(block, Square { x, y }))
}

// "An alcove has wall on three sides, and is at most half as wide as the room." Its fourth side
// opens onto floor that's wider at both ends.
pub fn alcoves(room: Room) -> List<Rect> {
  floor = room.floor_squares()
  across = spread(floor.map(square => square.x))
  down = spread(floor.map(square => square.y))
  var found = List<Rect>()
  for Square { x: left, y: top } in floor {
    for right in left + 1..=room.bounds().right {
      for bottom in top + 1..=room.bounds().bottom {
        (width, height) = (right - left, bottom - top)
        if floor_in(room, left, bottom - 1, right, bottom) < width { break }
        north = floor_in(room, left, top - 1, right, top)
        south = floor_in(room, left, bottom, right, bottom + 1)
        west = floor_in(room, left - 1, top, left, bottom)
        east = floor_in(room, right, top, right + 1, bottom)
        if [north, south, west, east].count(side => side == 0) != 3 { continue }

        (mouth, opening, room_width) = if north > 0 {
          (width, floor_in(room, left - 1, top - 1, right + 1, top), across)
        } else if south > 0 {
          (width, floor_in(room, left - 1, bottom, right + 1, bottom + 1), across)
        } else if west > 0 {
          (height, floor_in(room, left - 1, top - 1, left, bottom + 1), down)
        } else {
          (height, floor_in(room, right, top - 1, right + 1, bottom + 1), down)
        }

        if opening == mouth + 2 and 2 * mouth <= room_width {
          found.push(Rect { left, top, right, bottom })
        }
      }
    }
  }

  found
}

fn spread(places: [Int]) -> Int { (places.max() else -1) - (places.min() else 0) + 1 }

pub data Wheel { hub: Rect, blades: List<Rect> }

// "Four tables around a pillar or a fifth table, each starting level with one of its corners and
// running past the next." The blades go north, east, south and west.
pub fn pinwheels(room: Room, tables: [Rect]) -> List<Wheel> {
  var found = List<Wheel>()
  for hub in pillars(room) + tables {
    north = tables.filter(rect => rect.bottom == hub.top)
    east = tables.filter(rect => rect.left == hub.right)
    south = tables.filter(rect => rect.top == hub.bottom)
    west = tables.filter(rect => rect.right == hub.left)
    clockwise = north.filter(rect => rect.left == hub.left and rect.right > hub.right)
      + east.filter(rect => rect.top == hub.top and rect.bottom > hub.bottom)
      + south.filter(rect => rect.right == hub.right and rect.left < hub.left)
      + west.filter(rect => rect.bottom == hub.bottom and rect.top < hub.top)
    other_way = north.filter(rect => rect.right == hub.right and rect.left < hub.left)
      + east.filter(rect => rect.bottom == hub.bottom and rect.top < hub.top)
      + south.filter(rect => rect.left == hub.left and rect.right > hub.right)
      + west.filter(rect => rect.top == hub.top and rect.bottom > hub.bottom)
    if clockwise.size == 4 { found.push(Wheel { hub, blades: clockwise }) }
    if other_way.size == 4 { found.push(Wheel { hub, blades: other_way }) }
  }

  found
}

// "The number of pillars and yellow tables with four red and orange tables interlocking around
// them, even where they share tables."
pub fn pinwheels_on(answer_key: Str) -> Int {
  hues = Map.of(
    read_back.elements(answer_key, "table"),
    cloth => (read_back.rect_of(cloth), read_back.hue(cloth)),
  )
  pinwheels(read_back.plan_in(answer_key).room, hues.keys()).count(wheel => {
    hues.get(wheel.hub) is none | some(:yellow)
      and wheel.blades.all(blade => hues.get(blade) is some(:red | :orange))
  })
}

pub data Work { factor_pairs: Int, positions: Int, level: Text }

// "A position has that area, stands on the floor and holds no other number. The grade counts the
// wrong positions, and the wrong factor pairs that have a position." `key` has the right ones.
pub fn work(plan: Plan, key: [Rect]) -> Work {
  var wrong_pairs = Set<(Square, Int, Int)>(), positions = 0
  bounds = plan.room.bounds()
  for top in 0..bounds.bottom {
    for left in 0..bounds.right {
      for right in left + 1..=bounds.right {
        for bottom in top + 1..=bounds.bottom {
          if floor_in(plan.room, left, bottom - 1, right, bottom) < right - left { break }
          rect = Rect { left, top, right, bottom }
          inside = plan.clues.filter(clue => holds(rect, clue.square))
          if inside.size > 1 { break }
          [clue] = inside else continue
          if clue.area != (right - left) * (bottom - top) or key.has(rect) { continue }

          positions += 1
          answer = key.first_where(each => holds(each, clue.square)) else panic("it has a table")
          (small, large) = factors(rect)
          if (small, large) != factors(answer) { wrong_pairs.add((clue.square, small, large)) }
        }
      }
    }
  }

  floor = floor_in(plan.room, 0, 0, bounds.right, bounds.bottom)
  rate = F64(100 * (wrong_pairs.size + positions)) / F64(floor)
  level = if rate < 40.0 { "easy" } else if rate < 60.0 { "medium" } else { "hard" }
  Work { factor_pairs: wrong_pairs.size, positions, level }
}

fn holds(rect: Rect, square: Square) -> Bool {
  rect.left <= square.x < rect.right and rect.top <= square.y < rect.bottom
}

fn factors(rect: Rect) -> (Int, Int) {
  (width, height) = (rect.right - rect.left, rect.bottom - rect.top)
  (min(width, height), max(width, height))
}
