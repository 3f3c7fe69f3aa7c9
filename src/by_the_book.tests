// Slow models that follow the words of NOTES.md and README.md. They ask a room only which squares
// are floor, and share no other logic with the program.
import ./geometry { Rect, Square }
import ./read_back { Stroke }
import ./room { Room }

// How many squares are floor, from (left, top) up to but not including (right, bottom).
fn floor_in(room: Room, left: Int, top: Int, right: Int, bottom: Int) -> Int {
  var count = 0
  for y in top..bottom {
    for x in left..right {
      if room.is_floor(Square { x, y }) { count += 1 }
    }
  }

  count
}

// "A pillar is at most 2 by 2, with floor all around it."
pub fn pillars(room: Room) -> List<Rect> {
  var found = List<Rect>()
  for top in 0..room.bounds().bottom {
    for left in 0..room.bounds().right {
      for (width, height) in [(1, 1), (1, 2), (2, 1), (2, 2)] {
        (right, bottom) = (left + width, top + height)
        ring = 2 * width + 2 * height + 4
        if floor_in(room, left, top, right, bottom) == 0
            and floor_in(room, left - 1, top - 1, right + 1, bottom + 1) == ring {
          found.push(Rect { left, top, right, bottom })
        }
      }
    }
  }

  found
}

// Each length of grid line that has the room, with its pillars, on just one side.
pub fn walls(room: Room) -> List<Stroke> {
  blocks = pillars(room)
  var found = List<Stroke>()
  for y in 0..=room.bounds().bottom {
    for x in 0..=room.bounds().right {
      start = (100 * x, 100 * y)
      if is_indoors(room, blocks, x, y) != is_indoors(room, blocks, x, y - 1) {
        found.push(Stroke { start, end: (100 * x + 100, 100 * y) })
      }

      if is_indoors(room, blocks, x, y) != is_indoors(room, blocks, x - 1, y) {
        found.push(Stroke { start, end: (100 * x, 100 * y + 100) })
      }
    }
  }

  found
}

fn is_indoors(room: Room, blocks: [Rect], x: Int, y: Int) -> Bool {
  room.is_floor(Square { x, y })
    or blocks.any(block => block.left <= x < block.right and block.top <= y < block.bottom)
}

// "An alcove has wall on three sides, and is at most half as wide as the room." Its fourth side
// opens onto floor that's wider at both ends.
pub fn alcoves(room: Room) -> List<Rect> {
  floor = room.floor_squares()
  across = spread(floor.map(square => square.x))
  down = spread(floor.map(square => square.y))
  var found = List<Rect>()
  for Square { x: left, y: top } in floor {
    for right in left + 1..=room.bounds().right {
      for bottom in top + 1..=room.bounds().bottom {
        (width, height) = (right - left, bottom - top)
        if floor_in(room, left, bottom - 1, right, bottom) < width { break }
        north = floor_in(room, left, top - 1, right, top)
        south = floor_in(room, left, bottom, right, bottom + 1)
        west = floor_in(room, left - 1, top, left, bottom)
        east = floor_in(room, right, top, right + 1, bottom)
        if [north, south, west, east].count(side => side == 0) != 3 { continue }

        (mouth, opening, room_width) = if north > 0 {
          (width, floor_in(room, left - 1, top - 1, right + 1, top), across)
        } else if south > 0 {
          (width, floor_in(room, left - 1, bottom, right + 1, bottom + 1), across)
        } else if west > 0 {
          (height, floor_in(room, left - 1, top - 1, left, bottom + 1), down)
        } else {
          (height, floor_in(room, right, top - 1, right + 1, bottom + 1), down)
        }

        if opening == mouth + 2 and 2 * mouth <= room_width {
          found.push(Rect { left, top, right, bottom })
        }
      }
    }
  }

  found
}

fn spread(places: [Int]) -> Int { (places.max() else -1) - (places.min() else 0) + 1 }
