test "reads lists and ranges of times tables" {
  expect TimesTables.read("7")?.numbers == [7]
  expect TimesTables.read("10, 2-4,3")?.numbers == [2, 3, 4, 10]
  expect TimesTables.read("1,40")?.numbers == [1, 40]
}

test "refuses times tables that make no sense" {
  expect TimesTables.read(
    each("", "0", "41", "2,", "5-2", "-3", "2-", "2-3-4", "two", "1-99999999999")
  ) is none
}

test "reads a size from 6x6 to 40x40" {
  expect RoomSize.read("6x40") == RoomSize { width: 6, height: 40 }
  expect RoomSize.read(each("", "12", "12x", "x12", "5x12", "12x41", "8x8x8")) is none
}

test "each option reaches the order" {
  chosen = Options {
    tables: TimesTables.read("3,7"),
    up_to: 9,
    size: RoomSize.read("11x13"),
    level: :hard,
    seed: none,
    out: none,
    replace: false,
  }

  lesson = Lesson { times_tables: [3, 7], up_to: 9 }
  expect chosen.order(5) == Order { lesson, width: 11, height: 13, level: :hard, seed: 5 }
}

test "the times tables that the key prints read back as the same ones" (wanted: [Bool; 40]) {
  times_tables = List.filled_by(40, at => at + 1).filter(number => wanted[number - 1])
  if times_tables.is_empty() { return }
  printed = Lesson { times_tables, up_to: 12 }.runs("-").join(",")
  expect TimesTables.read(printed)?.numbers == times_tables
}
