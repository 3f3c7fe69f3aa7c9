// Fills a sketch with tables. It sets out the pinwheels first, and then keeps forcing in a table
// and refilling around it, with less and less tolerance for changes that make the layout worse.
//
// A lesson such as the 7 times table alone can rarely fill a given outline, so the tiler may leave
// gaps, and the room is then built around the tables.
import random { Rng }
import ./geometry { Rect, Direction, Square }
import ./layout { Layout }
import ./lesson { Lesson }
import ./pinwheel { Pinwheel, Turn }
import ./sketch { Sketch }

const trials_per_square = 60
const first_tolerance = 120
const squares_per_pinwheel = 110
const tries_per_pinwheel = 60
const ragged_cost = 5  // for each square by which a pinwheel falls short of a rectangle

data Shape { width: Int, height: Int }

// One of a rectangle's corners, as the directions that lead from it into the rectangle.
data Corner { dx: Int, dy: Int }

type Tiler { layout: Layout, shapes: List<Shape>, pinwheels: List<Pinwheel> = [] }

// `tables` don't overlap, and are none if no place was found for a pinwheel or for a fact.
//
// `work` stands in for time, and is how many squares the tiler changed. It's 0 if no pinwheel fits,
// whatever it took to find that out. The search goes by it, so seeds depend on just how it's
// counted.
pub data Tiling { tables: List<Rect>?, work: Int }

pub fn tile(sketch: Sketch, lesson: Lesson, edit rng: Rng) -> Tiling {
  var tiler = Tiler {
    layout: Layout(sketch.floor(), lesson),
    shapes: shapes_in(sketch.bounds, lesson),
  }

  if tiler.shapes.is_empty() { return Tiling { tables: none, work: 0 } }

  // Pinwheels make a room harder to fill, as pillars do, so a plain sketch gets few of either.
  wanted = 1 + min(sketch.hall.area() / squares_per_pinwheel, sketch.pillars.size / 2)
  for _ in 0..wanted * tries_per_pinwheel {
    if tiler.pinwheels.size == wanted { break }
    if tiler.start_pinwheel(sketch, edit rng) is some(started) {
      tiler.pinwheels.push(started)
      tiler.layout.keep()
    } else {
      tiler.layout.undo()
    }
  }

  if tiler.pinwheels.is_empty() { return Tiling { tables: none, work: 0 } }
  tiler.improve(sketch.bounds.area() * trials_per_square, edit rng)
  Tiling {
    tables: if tiler.layout.missing_facts().is_empty() { tiler.layout.tables() } else { none },
    work: tiler.layout.squares_changed,
  }
}

// A single square is left out, since it needs no thought and has no space for a label.
fn shapes_in(bounds: Rect, lesson: Lesson) -> List<Shape> {
  var shapes = List<Shape>()
  for height in 1..=bounds.height() {
    for width in 1..=bounds.width() {
      if width * height > 1 and lesson.allows(Rect(0, 0, width, height)) {
        shapes.push(Shape { width, height })
      }
    }
  }

  shapes
}

// The smaller of two random shapes, since large ones are easily placed too often.
fn modest_shape(shapes: [Shape], edit rng: Rng) -> Shape? {
  a = try rng.choice(shapes)
  b = try rng.choice(shapes)
  if a.width * a.height <= b.width * b.height { a } else { b }
}

fn Tiler.is_free(self, rect: Rect) -> Bool { @layout.tables_under(rect) is some([]) }

fn Tiler.start_pinwheel(edit self, sketch: Sketch, edit rng: Rng) -> Pinwheel? {
  var hub = try rng.choice(sketch.pillars)
  if rng.below(3) > 0 {
    shape = try modest_shape(@shapes, edit rng)
    hub = Rect(
      rng.below(sketch.bounds.width()),
      rng.below(sketch.bounds.height()),
      shape.width,
      shape.height,
    )
    if not @is_free(hub) { return none }
    @layout.place(hub)
  }

  turn = try rng.choice(Turn.all)
  for side in Direction.all {
    fitting = @shapes.filter(shape => {
      blade = pinwheel.blade_at(hub, turn, side, shape.width, shape.height)
      pinwheel.runs_past(blade, hub, side) and @is_free(blade)
    })

    chosen = try modest_shape(fitting, edit rng)
    @layout.place(pinwheel.blade_at(hub, turn, side, chosen.width, chosen.height))
  }

  pinwheel.around(hub, turn, square => @layout.table_at(square))
}

// Returns none if one of the pinwheels has been broken. Their blades may change size.
fn Tiler.cost(self) -> Int? {
  var total = @layout.cost
  for started in @pinwheels {
    if not @layout.is_standing(started.hub) { return none }
    current = try pinwheel.around(started.hub, started.turn, square => @layout.table_at(square))
    total += ragged_cost * current.raggedness()
  }

  total
}

fn Tiler.improve(edit self, trials: Int, edit rng: Rng) {
  var cost = @cost() else panic("the pinwheels were just set out")
  for trials_left in reverse 0..trials {
    tolerance = rng.between(0, first_tolerance * trials_left / trials)
    if @shake(edit rng) and @cost() is some(new_cost) and new_cost <= cost + tolerance {
      cost = new_cost
      @layout.keep()
    } else {
      @layout.undo()
    }
  }
}

// Forces in a random table, and refills the space around it. Returns false if it can't go there.
fn Tiler.shake(edit self, edit rng: Rng) -> Bool {
  shape = @shape_to_force(edit rng)
  square = @random_square(edit rng)
  corner = random_corner(edit rng)
  start = match @layout.table_at(square) {
    some(standing) => corner.of(standing)
    none => @slide(square, corner)
  }

  rect = corner.rect_from(start, shape)
  evicted = @layout.tables_under(rect) else return false
  var disturbed = rect
  for other in evicted {
    @layout.lift(other)
    disturbed = disturbed.hull(other)
  }

  @layout.place(rect)
  @refill(disturbed.grown(1), edit rng)
  true
}

// Half the time it's a fact that's still missing, if there is one.
fn Tiler.shape_to_force(self, edit rng: Rng) -> Shape {
  if rng.choice(@layout.missing_facts()) is some(fact) {
    match rng.below(4) {
      0 => return Shape { width: fact.smaller, height: fact.larger }
      1 => return Shape { width: fact.larger, height: fact.smaller }
      else => {}
    }
  }

  modest_shape(@shapes, edit rng) else panic("there are shapes")
}

// A few extra draws make gaps likelier than tables.
fn Tiler.random_square(self, edit rng: Rng) -> Square {
  bounds = @layout.bounds()
  var draws = 0
  loop {
    square = Square { x: rng.below(bounds.width()), y: rng.below(bounds.height()) }
    draws += 1
    if draws == 8 or @layout.is_gap(square.x, square.y) { return square }
  }
}

fn Tiler.refill(edit self, area: Rect, edit rng: Rng) {
  corner = random_corner(edit rng)
  first = corner.of(area)

  // Most of a gap's squares slide to the same corner. If no table fits there, none will later.
  var too_tight: Square? = none
  for row in 0..area.height() {
    for column in 0..area.width() {
      square = Square { x: first.x + column * corner.dx, y: first.y + row * corner.dy }
      if not @layout.is_gap(square.x, square.y) { continue }
      start = @slide(square, corner)
      if too_tight == start { continue }
      match @snug_table(start, corner, edit rng) {
        some(rect) => @layout.place(rect)
        none => too_tight = start
      }
    }
  }
}

// Moves through the gap as far into the corner as it can.
fn Tiler.slide(self, start: Square, corner: Corner) -> Square {
  var x = start.x, y = start.y
  loop {
    if @layout.is_gap(x, y - corner.dy) {
      y -= corner.dy
    } else if @layout.is_gap(x - corner.dx, y) {
      x -= corner.dx
    } else {
      return Square { x, y }
    }
  }
}

// A random table for this corner of a gap, favoring those that reach its far sides.
fn Tiler.snug_table(self, start: Square, corner: Corner, edit rng: Rng) -> Rect? {
  // How wide a table of each height can be. The shapes come in order of height.
  var widest = List<Int>(), limit = @layout.bounds().width()
  while @layout.is_gap(start.x, start.y + widest.size * corner.dy) {
    var width = 1
    while width < limit
        and @layout.is_gap(start.x + width * corner.dx, start.y + widest.size * corner.dy) {
      width += 1
    }

    widest.push(width)
    limit = width
  }

  var best: Shape? = none, best_score = -1
  for shape in @shapes {
    if shape.height > widest.size { break }
    if shape.width > widest[shape.height - 1] { continue }
    var score = rng.below(100)
    if shape.width == widest[shape.height - 1] { score += 60 }
    if shape.height == widest.size or widest[shape.height] < shape.width { score += 60 }
    if score > best_score {
      best = shape
      best_score = score
    }
  }

  corner.rect_from(start, try best)
}

fn random_corner(edit rng: Rng) -> Corner {
  Corner { dx: 2 * rng.below(2) - 1, dy: 2 * rng.below(2) - 1 }
}

fn Corner.of(self, rect: Rect) -> Square {
  Square {
    x: if @dx > 0 { rect.left } else { rect.right - 1 },
    y: if @dy > 0 { rect.top } else { rect.bottom - 1 },
  }
}

fn Corner.rect_from(self, start: Square, shape: Shape) -> Rect {
  left = if @dx > 0 { start.x } else { start.x + 1 - shape.width }
  top = if @dy > 0 { start.y } else { start.y + 1 - shape.height }
  Rect(left, top, shape.width, shape.height)
}
