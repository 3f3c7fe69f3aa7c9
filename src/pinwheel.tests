import ./by_the_book { Wheel }
import ./pictures { random_plan, room_of, tables_of }

fn pinwheels_in(rows: [Str]) -> List<Pinwheel> { find_all(room_of(rows), tables_of(rows)) }

test "finds a pinwheel around a table" {
  [found] = pinwheels_in(["daaa", "deeb", "deeb", "cccb"]) else panic("there's one")
  expect found.hub == Rect(1, 1, 2, 2) and found.turn == :clockwise
  expect found.blades == [Rect(1, 0, 3, 1), Rect(3, 1, 1, 3), Rect(0, 3, 3, 1), Rect(0, 0, 1, 3)]
  expect found.raggedness() == 0
}

test "finds a ragged pinwheel that turns the other way around a pillar" {
  [found] = pinwheels_in(["aabb", "d#bb", "dcc."]) else panic("there's one")
  expect found.hub == Rect(1, 1, 1, 1) and found.turn == :counterclockwise
  expect found.raggedness() == 1
}

test "tables that a straight cut separates aren't a pinwheel" {
  expect pinwheels_in(["aaa", "d#b", "ccc"]).is_empty()
  expect pinwheels_in(["aab", "d#b", "dcb"]).is_empty()
  expect pinwheels_in(["aabb", "ccdd"]).is_empty()
}

fn share_a_piece(a: Wheel, b: Wheel) -> Bool {
  (a.blades + [a.hub]).any(piece => piece == b.hub or b.blades.has(piece))
}

test "colors each pinwheel that the notes describe, or else one that shares a table with it" {
  var with_one = 0, with_overlap = 0
  for seed in 0..2000 {
    (plan, tables) = random_plan(seed)
    every_one = by_the_book.pinwheels(plan.room, tables)
    found =
      to_color(plan.room, tables).map(each => Wheel { hub: each.hub, blades: copy each.blades[..] })
    for wheel in found {
      expect every_one.has(wheel) and found.count(other => share_a_piece(wheel, other)) == 1
    }

    expect every_one.all(wheel => found.any(other => share_a_piece(wheel, other)))
    if found.size > 0 { with_one += 1 }
    if found.size < every_one.size { with_overlap += 1 }
  }

  expect with_one >= 50 and with_overlap >= 5
}
