import ./by_the_book
import ./pictures { random_room, room_of }
import ./read_back { Stroke }

test "the wall goes once around the floor" {
  expect Set.of(read_back.walls_in(floor(room_of(["###", "#.."])).xml())) == Set.of([
    Stroke { start: (100, 100), end: (200, 100) },
    Stroke { start: (200, 100), end: (300, 100) },
    Stroke { start: (100, 200), end: (200, 200) },
    Stroke { start: (200, 200), end: (300, 200) },
    Stroke { start: (100, 100), end: (100, 200) },
    Stroke { start: (300, 100), end: (300, 200) },
  ])
}

test "walls and pillars are drawn just where the room has them" {
  room = random_room(each(0..200))
  svg = floor(room).xml()
  expect read_back.walls_in(svg).sorted_by(wall => (wall.start, wall.end))
    == by_the_book.walls(room).sorted_by(wall => (wall.start, wall.end))
  expect read_back.elements(svg, "pillar").map(rect => read_back.rect_of(rect))
    == by_the_book.pillars(room)
  expect read_back.plan_in(svg).room.floor_squares() == room.floor_squares()
}
