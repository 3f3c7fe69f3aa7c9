import ./read_back

fn blank_page(extent: Rect) -> Text {
  lesson = Lesson { times_tables: [2], up_to: 12 }
  compose(Order { lesson, width: 40, height: 40, level: :easy, seed: 1 }, "test", "", "", extent)
}

test "a plan of any size prints whole, within half-inch margins on A4 and on US Letter" {
  (paper_width, paper_height) = each((210.0, 297.0), (215.9, 279.4))
  extent = Rect(0, 0, each(1..=40), each(1..=40))
  svg = blank_page(extent)
  expect read_back.millimeters(svg, "width") <= paper_width - 25.4
  expect read_back.millimeters(svg, "height") <= paper_height - 25.4

  // The wall stands less than a fifth of a square outside the floor.
  shown = read_back.on_page(svg, extent)
  expect read_back.frame_of(svg).contains(shown.grown(shown.width() / extent.width() / 5))
}

test "the page prints at no less than nine tenths of its size as a full sheet of A4" {
  svg = blank_page(Rect(0, 0, 6, 6))
  expect read_back.millimeters(svg, "width") >= 0.09 * F64(read_back.frame_of(svg).width())
  expect read_back.millimeters(svg, "height") >= 0.09 * F64(read_back.frame_of(svg).height())
}

test "a plan of any size lands in the middle of its space, as large as it can be" {
  (width, height) = (each(1..=40), each(1, 6, 10, 11, 23, 40))
  left = each(0, (40 - width) / 2, 40 - width)
  extent = Rect(left, each(0, 40 - height), width, height)
  shown = read_back.on_page(blank_page(extent), extent)
  expect Rect { left: 150, top: 880, right: 1950, bottom: 2720 }.contains(shown)
  expect (shown.left + shown.right - 2100).abs() <= 1
  expect (shown.top + shown.bottom - 3600).abs() <= 1

  side = shown.width() / width
  expect 45 <= side <= 170
  expect side == 170 or (side + 1) * width > 1800 or (side + 1) * height > 1840
}
