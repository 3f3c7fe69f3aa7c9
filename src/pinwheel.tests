import ./pictures { room_of, tables_of }

fn pinwheels_in(rows: [Str]) -> List<Pinwheel> { find_all(room_of(rows), tables_of(rows)) }

test "finds a pinwheel around a table" {
  [found] = pinwheels_in(["daaa", "deeb", "deeb", "cccb"]) else panic("there's one")
  expect found.hub == Rect(1, 1, 2, 2) and found.turn == :clockwise
  expect found.blades == [Rect(1, 0, 3, 1), Rect(3, 1, 1, 3), Rect(0, 3, 3, 1), Rect(0, 0, 1, 3)]
  expect found.raggedness() == 0
}

test "finds a ragged pinwheel that turns the other way around a pillar" {
  [found] = pinwheels_in(["aabb", "d#bb", "dcc."]) else panic("there's one")
  expect found.hub == Rect(1, 1, 1, 1) and found.turn == :counterclockwise
  expect found.raggedness() == 1
}

test "tables that a straight cut separates aren't a pinwheel" {
  expect pinwheels_in(["aaa", "d#b", "ccc"]).is_empty()
  expect pinwheels_in(["aab", "d#b", "dcb"]).is_empty()
  expect pinwheels_in(["aabb", "ccdd"]).is_empty()
}
