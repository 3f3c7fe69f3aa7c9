// A partly tiled floor. It keeps a running cost for how poor a puzzle it would make, and can undo
// a trial.
import ./geometry { Grid, Rect, Square }
import ./lesson { Fact, Lesson }

// The costs are matters of taste, tuned by looking at worksheets. No rule depends on them.
const gap_cost = 5   // at each of an uncovered square's four corners
const edge_cost = 4  // for each length of outline that gaps add
const corner_cost = 16
const pinch_cost = 80
const strip_cost = 24  // A table that's one square wide teaches little.
const tiny_cost = 12
const repeat_cost = 60
const times_table_reward = 40  // for each of the chosen times tables that appears

// for each square of a fact that was asked for, and only for its first table
const fact_reward = 60

type Spot = solid | gap | covered(Rect)
type Change = placed(Rect) | lifted(Rect)

pub type Layout {
  lesson: Lesson,
  spots: Grid<Spot>,
  floor_area: Int,
  // Relative to the empty floor.
  pub readonly cost: Int = 0,
  // How much work it has been, counting the trials that were undone.
  pub readonly squares_changed: Int = 0,
  count_by_area: Map<Int, Int> = Map(),
  count_by_times_table: Map<Int, Int> = Map(),
  count_by_fact: Map<Int, Int> = Map(),  // by its place in the lesson's list
  trial: List<Change> = [],
}

pub fn Layout.new(floor: Grid<Bool>, lesson: Lesson) -> Layout {
  var spots = Grid.filled(floor.bounds.width(), floor.bounds.height(), Spot.solid)
  squares = floor.bounds.squares().filter(square => floor.get(square.x, square.y) is some(true))
  for square in squares { spots.fill(square.rect(), :gap) }
  Layout { lesson, spots, floor_area: squares.size }
}

pub fn Layout.bounds(self) -> Rect { @spots.bounds }
pub fn Layout.is_gap(self, x: Int, y: Int) -> Bool { @spots.get(x, y) is some(:gap) }

pub fn Layout.table_at(self, square: Square) -> Rect? {
  if @spots.get(square.x, square.y) is some(:covered(rect)) { rect } else { none }
}

// Whether this table is still standing. It's always true of a pillar.
pub fn Layout.is_standing(self, piece: Rect) -> Bool {
  match @spots.get(piece.left, piece.top) {
    some(:solid) => true
    some(:covered(rect)) => rect == piece
    some(:gap) | none => false
  }
}

// In the reading order of their top left squares.
pub fn Layout.tables(self) -> List<Rect> {
  @bounds().squares().filter_map(square => {
    rect = try @table_at(square)
    if rect.left == square.x and rect.top == square.y { rect } else { none }
  })
}

// The facts that were asked for, and have no table yet.
pub fn Layout.missing_facts(self) -> List<Fact> {
  var missing = List<Fact>()
  for at, fact in @lesson.facts {
    if (@count_by_fact.get(at) else 0) == 0 { missing.push(fact) }
  }

  missing
}

// The tables that stand where `rect` would, or none if a wall or a pillar is in the way.
pub fn Layout.tables_under(self, rect: Rect) -> List<Rect>? {
  var found = List<Rect>()
  for y in rect.top..rect.bottom {
    for x in rect.left..rect.right {
      match try @spots.get(x, y) {
        :solid => return none
        :gap => {}
        :covered(other) => if not found.has(other) { found.push(other) }
      }
    }
  }

  found
}

// The rectangle has to be free, and one that the lesson allows.
pub fn Layout.place(edit self, rect: Rect) { @record(:placed(rect)) }
pub fn Layout.lift(edit self, rect: Rect) { @record(:lifted(rect)) }

// Keeps the changes that were made since the last `keep` or `undo`.
pub fn Layout.keep(edit self) { @trial.clear() }

pub fn Layout.undo(edit self) {
  while @trial.pop() is some(change) {
    match change {
      :placed(rect) => @apply(:lifted(rect))
      :lifted(rect) => @apply(:placed(rect))
    }
  }
}

fn Layout.record(edit self, change: Change) {
  @apply(change)
  @trial.push(change)
}

fn Layout.apply(edit self, change: Change) {
  (rect, spot, step) = match change {
    :placed(placed) => (placed, Spot.covered(placed), 1)
    :lifted(lifted) => (lifted, Spot.gap, -1)
  }

  @cost -= @outline_cost(rect)
  @spots.fill(rect, spot)
  @squares_changed += rect.area()
  @cost += @outline_cost(rect)

  label = @lesson.multiplication_for(rect) else panic("only tables from the lesson are placed")
  same_area = count_others(edit @count_by_area, rect.area(), step)
  same_times_table = count_others(edit @count_by_times_table, label.times_table, step)
  @cost += step * @table_cost(rect, same_area)
  if same_times_table == 0 { @cost -= step * times_table_reward }
  if @lesson.facts.find_where(wanted => wanted.is_shape_of(rect)) is some(at)
      and count_others(edit @count_by_fact, at, step) == 0 {
    @cost -= step * fact_reward * rect.area()
  }
}

// Adds or removes one, and returns how many there are apart from that one.
fn count_others(edit counts: Map<Int, Int>, key: Int, step: Int) -> Int {
  edit count = counts.get_or_insert(key, 0)
  count += step
  min(count, count - step)
}

fn Layout.table_cost(self, rect: Rect, same_area: Int) -> Int {
  var cost = 0
  if min(rect.width(), rect.height()) == 1 { cost += strip_cost }
  if rect.area() < 4 { cost += tiny_cost }

  // One table shouldn't take over the room, and nor should one number.
  cost += 2 * max(0, rect.area() - @floor_area / 6)
  cost += same_area * (rect.area() + 4) * repeat_cost / @floor_area

  // However dull a table is, it has to be better than the gap that it fills.
  min(cost, 3 * gap_cost * rect.area())
}

// Adds up the cost at each crossing of grid lines, on or in `rect`.
fn Layout.outline_cost(self, rect: Rect) -> Int {
  var total = 0
  for x in rect.left..=rect.right {
    total += @crossing_cost(x, rect.top) + @crossing_cost(x, rect.bottom)
  }

  for y in rect.top + 1..rect.bottom {
    total += @crossing_cost(rect.left, y) + @crossing_cost(rect.right, y)
  }

  // The rectangle is all gap or all table, so the crossings inside it all cost the same.
  total + (rect.width() - 1) * (rect.height() - 1) * @crossing_cost(rect.left + 1, rect.top + 1)
}

// Gaps that are never filled become masonry, so they cost least where they leave a plain outline.
fn Layout.crossing_cost(self, x: Int, y: Int) -> Int {
  var gaps = 0, covered = 0
  for corner in 0..4 {
    match @spots.get(x - 1 + corner % 2, y - 1 + corner / 2) {
      some(:gap) => gaps += 1
      some(:covered(_)) => covered |= 1 << corner
      some(:solid) | none => {}
    }
  }

  if gaps == 0 { 0 } else { gaps * gap_cost + bend_cost(covered) }
}

// There's a bit for each of the four squares at a crossing, in reading order.
table bend_cost(covered: Int) -> Int {
  0b0000                               => 0
  0b0011 or 0b1100 or 0b0101 or 0b1010 => edge_cost
  0b0110 or 0b1001                     => pinch_cost
  else                                 => corner_cost
}
