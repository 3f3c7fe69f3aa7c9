// Draws a symmetrical hall, with alcoves and rows of pillars, for the tiler to fill.
import random { Rng }
import ./geometry { Grid, Rect }

pub data Sketch { hall: Rect, alcoves: List<Rect>, pillars: List<Rect>, bounds: Rect }

// `grain` is a typical table's side. A coarse grain gets fewer pillars and wider alcoves.
pub fn draw(width: Int, height: Int, grain: Int, edit rng: Rng) -> Sketch {
  deepest = if min(width, height) < 12 { 1 } else { 2 + min(width, height) / 24 }
  north = rng.between(1, deepest)
  south = if rng.below(3) == 0 { 0 } else { north }
  sides = if width < 9 or rng.below(3) == 0 { 0 } else { rng.between(1, deepest) }
  hall = Rect { left: sides, top: north, right: width - sides, bottom: height - south }

  var alcoves = List<Rect>()
  for span in recesses(hall.width(), grain, edit rng) {
    alcoves.push(Rect(hall.left + span.start, 0, span.size, north))
    if south > 0 {
      alcoves.push(Rect(hall.left + span.start, hall.bottom, span.size, south))
    }
  }

  if sides > 0 {
    for span in recesses(hall.height(), grain, edit rng) {
      for left in [0, hall.right] {
        alcoves.push(Rect(left, hall.top + span.start, sides, span.size))
      }
    }
  }

  pillar_side = if min(hall.width(), hall.height()) >= 14 and rng.below(3) == 0 { 2 } else { 1 }
  columns = colonnade(hall.width(), pillar_side, grain, edit rng)
  var pillars = List<Rect>()
  for row in colonnade(hall.height(), pillar_side, grain, edit rng) {
    for column in columns {
      pillars.push(Rect(hall.left + column, hall.top + row, pillar_side, pillar_side))
    }
  }

  Sketch { hall, alcoves, pillars, bounds: Rect(0, 0, width, height) }
}

// Swaps the rows of pillars for a single one, anywhere in the hall that isn't against a wall.
pub fn Sketch.use_one_pillar(edit self, edit rng: Rng) {
  left = rng.between(@hall.left + 1, @hall.right - 2)
  top = rng.between(@hall.top + 1, @hall.bottom - 2)
  @pillars = [Rect(left, top, 1, 1)]
}

// True where a table may stand.
pub fn Sketch.floor(self) -> Grid<Bool> {
  var floor = Grid.filled(@bounds.width(), @bounds.height(), false)
  for piece in @alcoves + [@hall] { floor.fill(piece, true) }
  for pillar in @pillars { floor.fill(pillar, false) }
  floor
}

// A stretch of wall.
data Span { start: Int, size: Int }

// Where the alcoves go along a wall: in the middle, in a mirrored pair, or both.
fn recesses(length: Int, grain: Int, edit rng: Rng) -> List<Span> {
  widest = max(max(5, grain + 1), length / 6)
  size = rng.between(if length < 10 { 2 } else { 3 }, widest)
  count = rng.between(1, ((length - 1) / (size + 2)).clamp(1, 3))
  var spans = List<Span>()
  if count % 2 == 1 {
    fitted = min(size, length / 2)

    // It can only be centered if it's odd where the wall is odd, so it may lose a square.
    start = (length - fitted + 1) / 2
    spans.push(Span { start, size: length - 2 * start })
  }

  if count > 1 {
    start = max(1, (length - count * size) / (count + 1) - 1)
    spans.append([Span { start, size }, Span { start: length - start - size, size }])
  }

  spans
}

// Where the pillars go along one axis, evenly and with room for tables between them.
fn colonnade(length: Int, pillar_side: Int, grain: Int, edit rng: Rng) -> List<Int> {
  bay = max(max(grain, rng.between(4, 5)), length / 6) + pillar_side
  has_space_for_two = length >= 2 * max(grain, 3) + 2 * pillar_side + 2
  count = max(if has_space_for_two { 2 } else { 1 }, (length + pillar_side) / bay - 1)
  free = length - pillar_side
  inset = (length + pillar_side) / (count + 1) - pillar_side
  if count == 1 { return [(free + rng.below(2)) / 2] }

  var starts = List.filled(count, 0)
  for index in 0..(count + 1) / 2 {
    starts[index] = inset + index * (free - 2 * inset) / (count - 1)
    starts[count - 1 - index] = free - starts[index]
  }

  starts
}
