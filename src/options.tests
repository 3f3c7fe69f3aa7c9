test "reads lists and ranges of times tables" {
  expect TimesTables.read("7")?.numbers == [7]
  expect TimesTables.read("10, 2-4,3")?.numbers == [2, 3, 4, 10]
  expect TimesTables.read("1,40")?.numbers == [1, 40]
}

test "refuses times tables that make no sense" {
  expect TimesTables.read(
    each("", "0", "41", "2,", "5-2", "-3", "2-", "2-3-4", "two", "1-99999999999")
  ) is none
}

test "reads a size from 6x6 to 40x40" {
  expect RoomSize.read("6x40") == RoomSize { width: 6, height: 40 }
  expect RoomSize.read(each("", "12", "12x", "x12", "5x12", "12x41", "8x8x8")) is none
}
