import ./by_the_book
import ./pictures { random_room, room_of }

test "finds the pillars and alcoves of a hall" {
  hall = room_of([
    "###..####",
    "#.......#",
    "#.#..##..",
    "#....##..",
    "........#",
    "#.......#",
    "####...##",
    "####...##",
  ])

  expect hall.pillars() == [Rect(2, 2, 1, 1), Rect(5, 2, 2, 2)]
  expect hall.alcoves().size == 4
  expect hall.is_hall()
  expect not hall.is_floor(Square { x: 2, y: 2 }) and not hall.is_floor(Square { x: -1, y: 4 })
}

test "a cut corner or a wide bay isn't an alcove" {
  expect room_of(["..####", "......", "......", "......", "......"]).alcoves().size == 0
  expect room_of(["#....#", "......", "......", "......", "......"]).alcoves().size == 0
}

test "a bay is measured against the room, and not the unused space around it" {
  expect room_of(["#....###", "......##", "......##"]).alcoves().size == 0
  expect room_of(["#...####", "......##", "......##"]).alcoves().size == 1
}

test "a hall needs a pillar and an alcove" {
  expect room_of(["##..##", "......", "..#...", "......"]).is_hall()
  expect not room_of(["##..##", "......", "......", "......"]).is_hall()
  expect not room_of(["......", "......", "..#...", "......"]).is_hall()
}

test "a hall has no odd holes, slits, touching corners or second rooms" {
  expect not room_of(["##..###", ".......", ".#.###.", ".......", "......."]).is_hall()
  expect not room_of(["##..###", ".......", ".#.##..", "...#...", "......."]).is_hall()
  expect not room_of(["##..###", ".......", ".#.#...", "....#..", "......."]).is_hall()
  expect not room_of(["##..###", ".......", ".#.....", ".......", "...#..."]).is_hall()
  expect not room_of(["##..#####", "......##.", "..#...##.", "......##."]).is_hall()
}

test "random rooms have the pillars and alcoves that the notes describe" {
  var with_pillar = 0, with_alcove = 0
  for seed in 0..600 {
    room = random_room(seed)
    expect room.pillars() == by_the_book.pillars(room)
    expect room.alcoves() == by_the_book.alcoves(room)
    if room.pillars().size > 0 { with_pillar += 1 }
    if room.alcoves().size > 0 { with_alcove += 1 }
  }

  expect with_pillar >= 50 and with_alcove >= 50
}
