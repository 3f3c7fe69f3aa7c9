type Length = Int where 1 <= it <= 40

test "a label stays on its table, and off its number" (width: Length, height: Length, pick: u16) {
  rect = Rect(3, 5, width, height)
  if rect.area() == 1 { return }
  number_at = rect.squares()[Int(pick) % rect.area()]
  label = fit(Multiplication { times_table: width, multiplier: height }, rect, number_at, 60)
  expect rect.contains(label.space) and not label.space.covers(number_at)
  expect label.text == "{width} × {height}" or label.text == "{width} × {height} = {width * height}"

  squares = if label.is_turned { label.space.height() } else { label.space.width() }
  expect 30 <= label.font_size <= 60
    and width_of(label.text) * label.font_size < 100 * unit * squares
}

test "a roomy label is whole and level, and one on a thin column is turned" {
  corner = Square { x: 0, y: 0 }
  expect fit(Multiplication { times_table: 3, multiplier: 4 }, Rect(0, 0, 4, 3), corner, 50)
    == Label { text: "3 × 4 = 12", space: Rect(1, 0, 3, 3), font_size: 50, is_turned: false }
  expect fit(
    Multiplication { times_table: 7, multiplier: 1 },
    Rect(0, 0, 1, 7),
    corner,
    60,
  ).is_turned
  expect fit(Multiplication { times_table: 2, multiplier: 1 }, Rect(0, 0, 2, 1), corner, 50).text
    == "2 × 1"
}
