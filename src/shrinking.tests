import ./maker { lesson_with, usual_order }
import ./order { SideLength, max_side }

type TimesTable = Int where 1 <= it <= max_side

test "an oversized room is tried as ordered, and is soon cut down to the usual number of squares" (
  times_table: TimesTable,
  width: SideLength,
  height: SideLength,
) {
  usual = usual_order([times_table], :easy, 1)
  ordered = SketchSize { width, height }
  Schedule { oversized, settled } = schedule(Order { ..usual, width, height })
  if ordered.area() <= usual.width * usual.height {
    expect oversized.is_empty() and settled == ordered
  } else {
    expect oversized.count(size => size == ordered) * ordered.area() > 10_000
    expect oversized.is_sorted_by(size => -size.area())
    expect oversized.sum(size => size.area()) <= 55_000
  }

  expect min(width, usual.width) <= settled.width <= width
  expect min(height, usual.height) <= settled.height <= height
  expect settled.area() <= usual.width * usual.height
}

test "a room that shrinks stays long enough and large enough for its facts" (
  sides: [TimesTable; 4],
  width: SideLength,
  height: SideLength,
) {
  lesson = lesson_with([(sides[0], sides[1]), (sides[2], sides[3])])
  settled = schedule(Order { lesson, width, height, level: :easy, seed: 1 }).settled
  expect sides.all(
    side => settled.width >= min(side, width) and settled.height >= min(side, height)
  )
  squares = sides[0] * sides[1] + sides[2] * sides[3]
  expect settled.area() >= min(squares + 1, width * height)
}

test "a detour tries each square room three times, from a sixth below the side down to half" {
  order = usual_order([10, 20], :easy, 1)
  expect order.width == 36
  expect detour(order)
    == List.filled_by(39, at => SketchSize { width: 30 - at / 3, height: 30 - at / 3 })

  // None of them fits in a narrow room.
  expect detour(Order { ..order, height: 17 }).is_empty()
}
