// Draws a room and its numbers in SVG, where each square is `unit` long.
import markup
import ./geometry { Rect, Square }
import ./plan { Clue }
import ./room { Room }

pub const unit = 100
pub const ink = "#2b2633"

// The walls, the pillars and the squared floor.
pub fn floor(room: Room) -> Html {
  var squares = ""
  for square in room.floor_squares() {
    squares.add("M{square.x * unit} {square.y * unit}h{unit}v{unit}h-{unit}z")
  }

  // The floor is drawn over the inner half of the wall's stroke, so that no square is narrowed.
  """
    <path class="wall" d="{outer_wall(room)}" fill="none" stroke="{ink}" stroke-width="36" stroke-linecap="square"/>
    <path class="floor" d="{squares}" fill="#fff" stroke="#b3aebb" stroke-width="2.5"/>
    {room.pillars().map(block => pillar(block))}
    """
}

fn outer_wall(room: Room) -> Text {
  pillars = room.pillars()
  var path = ""
  for square in room.floor_squares() {
    for (dx, dy) in [(0, -1), (0, 1), (-1, 0), (1, 0)] {
      beyond = Square { x: square.x + dx, y: square.y + dy }
      if room.is_floor(beyond) or pillars.any(block => block.covers(beyond)) { continue }
      direction = if dx == 0 { "h" } else { "v" }
      path.add(
        "M{max(square.x, beyond.x) * unit} {max(square.y, beyond.y) * unit}{direction}{unit}"
      )
    }
  }

  path
}

// A round column on a square base.
pub fn pillar(block: Rect) -> Html {
  (x, y) = center(block)
  radius = min(block.width(), block.height()) * unit * 32 / 100
  """
    <rect class="pillar" x="{block.left * unit}" y="{block.top * unit}" width="{block.width() * unit}" height="{block.height() * unit}" fill="{ink}"/>
    <circle cx="{x}" cy="{y}" r="{radius}" fill="#77707f" stroke="#d9d5df" stroke-width="5"/>

    """
}

pub fn number(clue: Clue, is_ringed: Bool = false) -> Html {
  print_on(clue.square, "{clue.area}", number_size(clue, is_ringed))
}

// A ring takes up the edge of the square, so a long number in one is smaller.
fn number_size(clue: Clue, is_ringed: Bool) -> Int {
  size = if clue.area < 100 { 56 } else { 44 }
  if is_ringed { min(size, 120 / "{clue.area}".size) } else { size }
}

// It's as long as the number, but stops short of a ring.
pub fn underline(clue: Clue, is_ringed: Bool) -> Html {
  (x, y) = center(clue.square.rect())
  size = number_size(clue, is_ringed)
  reach = if is_ringed { 19 } else { min(40, "{clue.area}".size * size * 30 / 100) }
  """
    <rect class="underline" x="{x - reach}" y="{y + size * 36 / 100 + 5}" width="{2 * reach}" height="6"/>

    """
}

pub fn blank(square: Square) -> Html { print_on(square, "?", 56) }

fn print_on(square: Square, text: Str, size: Int) -> Html {
  (x, y) = center(square.rect())
  """
    <text class="number" x="{x}" y="{y + size * 36 / 100}" font-size="{size}" font-weight="bold" text-anchor="middle">{text}</text>

    """
}

pub fn center(rect: Rect) -> (Int, Int) {
  ((rect.left + rect.right) * unit / 2, (rect.top + rect.bottom) * unit / 2)
}
