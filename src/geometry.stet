// Squares and rectangles on squared paper. x grows to the right and y grows downward.

pub data Square { x: Int, y: Int }

// The squares from `left` up to but not including `right`, and likewise from `top` to `bottom`.
pub data Rect { left: Int, top: Int, right: Int, bottom: Int }

pub type Direction = north | east | south | west

pub fn Rect.new(left: Int, top: Int, width: Int, height: Int) -> Rect {
  Rect { left, top, right: left + width, bottom: top + height }
}

pub fn Rect.width(self) -> Int { @right - @left }
pub fn Rect.height(self) -> Int { @bottom - @top }
pub fn Rect.area(self) -> Int { @width() * @height() }

pub fn Rect.covers(self, square: Square) -> Bool {
  @left <= square.x < @right and @top <= square.y < @bottom
}

pub fn Rect.contains(self, other: Rect) -> Bool {
  @left <= other.left and other.right <= @right and @top <= other.top and other.bottom <= @bottom
}

pub fn Rect.overlaps(self, other: Rect) -> Bool {
  max(@left, other.left) < min(@right, other.right)
    and max(@top, other.top) < min(@bottom, other.bottom)
}

// The part that two overlapping rectangles share.
pub fn Rect.intersection(self, other: Rect) -> Rect {
  Rect {
    left: max(@left, other.left),
    top: max(@top, other.top),
    right: min(@right, other.right),
    bottom: min(@bottom, other.bottom),
  }
}

// The smallest rectangle that contains both.
pub fn Rect.hull(self, other: Rect) -> Rect {
  Rect {
    left: min(@left, other.left),
    top: min(@top, other.top),
    right: max(@right, other.right),
    bottom: max(@bottom, other.bottom),
  }
}

// The smallest rectangle that contains them all, or none if there aren't any.
pub fn hull_of(rects: [Rect]) -> Rect? {
  claim (result is none) == rects.is_empty()
  claim if result is some(hull) {
    (every rect in rects { hull.contains(rect) })
      and (any rect in rects { rect.left == hull.left })
      and (any rect in rects { rect.top == hull.top })
      and (any rect in rects { rect.right == hull.right })
      and (any rect in rects { rect.bottom == hull.bottom })
  }

  var hull = try rects.first()
  for rect in rects { hull = hull.hull(rect) }
  hull
}

pub fn Rect.grown(self, margin: Int) -> Rect {
  Rect {
    left: @left - margin,
    top: @top - margin,
    right: @right + margin,
    bottom: @bottom + margin,
  }
}

// The row or column of squares that lies just outside one side.
pub fn Rect.beside(self, side: Direction) -> Rect {
  match side {
    :north => Rect { ..self, top: @top - 1, bottom: @top }
    :east => Rect { ..self, left: @right, right: @right + 1 }
    :south => Rect { ..self, top: @bottom, bottom: @bottom + 1 }
    :west => Rect { ..self, left: @left - 1, right: @left }
  }
}

pub fn Square.rect(self) -> Rect { Rect(@x, @y, 1, 1) }

// Where it lands when paper that's `height` squares high gets a quarter turn clockwise.
pub fn Square.turned(self, height: Int) -> Square { Square { x: height - 1 - @y, y: @x } }

pub fn Rect.turned(self, height: Int) -> Rect {
  Rect { left: height - @bottom, top: @left, right: height - @top, bottom: @right }
}

// In reading order.
pub fn Rect.squares(self) -> List<Square> {
  claim every square: Square {
    if @covers(square) { result.has(square) }
  }

  claim result.all_distinct(square => square)

  var squares = List<Square>()
  for y in @top..@bottom {
    invariant every done in squares { done.y < y }

    for x in @left..@right { squares.push(Square { x, y }) }
  }

  squares
}

// A value for each square of a rectangle whose top left square is (0, 0).
pub type Grid<T> { pub readonly bounds: Rect, values: List<T> }
  claim @bounds.left == 0 and @bounds.top == 0
  claim @values.size == @bounds.right * @bounds.bottom

pub fn Grid.filled<T: Copy>(width: Int, height: Int, value: T) -> Grid<T> {
  Grid { bounds: Rect(0, 0, width, height), values: List.filled(width * height, value) }
}

// Returns none outside the grid.
pub fn Grid.get(self, x: Int, y: Int) -> read T? {
  if not @bounds.covers(Square { x, y }) { return none }
  @values[y * @bounds.right + x]
}

pub fn Grid.fill<T: Copy>(edit self, rect: Rect, value: T) {
  from value
  require @bounds.contains(rect)

  for y in rect.top..rect.bottom {
    for x in rect.left..rect.right { @values[y * @bounds.right + x] = value }
  }
}

// Splits the squares of `bounds` that belong into groups that are joined edge to edge. The groups
// are in the reading order of their first squares.
pub fn regions(bounds: Rect, belongs: fn(Square) -> Bool) -> List<List<Square>> {
  var found = List<List<Square>>(), seen = Set<Square>()
  for start in bounds.squares() {
    if seen.has(start) or not belongs(start) { continue }
    seen.add(start)
    var region: List<Square> = [start], done = 0
    while done < region.size {
      Square { x, y } = region[done]
      done += 1
      for (dx, dy) in [(1, 0), (0, 1), (-1, 0), (0, -1)] {
        next = Square { x: x + dx, y: y + dy }
        if seen.has(next) or not bounds.covers(next) or not belongs(next) { continue }
        seen.add(next)
        region.push(next)
      }
    }

    found.push(region)
  }

  found
}
