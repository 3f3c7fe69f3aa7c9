import ./read_back

fn blank_page(extent: Rect) -> Text {
  lesson = Lesson { times_tables: [2], up_to: 12 }
  compose(Order { lesson, width: 40, height: 40, level: :easy, seed: 1 }, "test", "", "", extent)
}

test "the page is A4" {
  expect blank_page(Rect(0, 0, 6, 6))
    .contains(`width="210mm" height="297mm" viewBox="0 0 2100 2970"`)
}

test "a plan of any size lands in the middle of its space, as large as it can be" {
  (width, height) = (each(1..=40), each(1, 6, 10, 11, 23, 40))
  left = each(0, (40 - width) / 2, 40 - width)
  extent = Rect(left, each(0, 40 - height), width, height)
  shown = read_back.on_page(blank_page(extent), extent)
  expect Rect { left: 150, top: 880, right: 1950, bottom: 2720 }.contains(shown)
  expect (shown.left + shown.right - 2100).abs() <= 1
  expect (shown.top + shown.bottom - 3600).abs() <= 1

  side = shown.width() / width
  expect 45 <= side <= 170
  expect side == 170 or (side + 1) * width > 1800 or (side + 1) * height > 1840
}
