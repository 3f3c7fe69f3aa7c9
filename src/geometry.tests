type Small = Int where 0 <= it <= 5
data Sample { left: Small, top: Small, width: Small, height: Small }

fn Sample.rect(self) -> Rect { Rect(@left, @top, @width, @height) }

test "rectangles agree with their lists of squares" (first: Sample, second: Sample) {
  a = first.rect()
  b = second.rect()
  common = a.squares().filter(square => b.squares().has(square))
  expect a.area() == a.squares().size
  expect a.overlaps(b) == (common.size > 0)
  expect a.intersection(b).squares() == common
  expect a.hull(b).contains(a) and a.hull(b).contains(b)
  if b.area() > 0 { expect a.contains(b) == (common.size == b.area()) }
}

test "a rectangle turns with its squares, and is back after four turns" (sample: Sample) {
  rect = sample.rect()
  expect Set.of(rect.turned(11).squares())
    == Set.of(rect.squares().map(square => square.turned(11)))
  expect rect.turned(11).turned(10).turned(11).turned(10) == rect
}

test "a grid changes only where it's filled, and has nothing outside" (sample: Sample) {
  var grid = Grid.filled(10, 11, false)
  grid.fill(sample.rect(), true)
  for square in Rect(-1, -1, 12, 13).squares() {
    if 0 <= square.x < 10 and 0 <= square.y < 11 {
      expect grid.get(square.x, square.y) == sample.rect().covers(square)
    } else {
      expect grid.get(square.x, square.y) is none
    }
  }
}
