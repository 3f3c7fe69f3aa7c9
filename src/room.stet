// A floor plan, and the pillars and alcoves that can be seen in it.
import ./geometry { Grid, Rect, Direction, Square, hull_of, regions }

const max_pillar_side = 2

pub type Room { floor: Grid<Bool> }

// The room whose floor is just what `pieces` cover.
pub fn Room.new(width: Int, height: Int, pieces: [Rect]) -> Room {
  var floor = Grid.filled(width, height, false)
  for piece in pieces { floor.fill(piece, true) }
  Room { floor }
}

pub fn Room.bounds(self) -> Rect { @floor.bounds }

// False for a pillar, a wall and anywhere outside.
pub fn Room.is_floor(self, square: Square) -> Bool {
  claim if result { @bounds().covers(square) }

  @floor.get(square.x, square.y) is some(true)
}

pub fn Room.is_all_floor(self, rect: Rect) -> Bool {
  claim result == every square: Square {
    if rect.covers(square) { @is_floor(square) }
  }

  for y in rect.top..rect.bottom {
    for x in rect.left..rect.right {
      if not @is_floor(Square { x, y }) { return false }
    }
  }

  true
}

fn Room.is_all_solid(self, rect: Rect) -> Bool {
  claim if result { is_wall(self, rect.left, rect.top, rect.right, rect.bottom) }

  not rect.squares().any(square => @is_floor(square))
}

pub fn Room.floor_squares(self) -> List<Square> {
  claim every square: Square { result.has(square) == @is_floor(square) }
  claim result.all_distinct(square => square)

  @bounds().squares().filter(square => @is_floor(square))
}

// How far the floor reaches, which may be less than the bounds. It's empty if there's no floor.
pub fn Room.extent(self) -> Rect {
  claim every square: Square {
    if @is_floor(square) { result.covers(square) }
  }

  claim if any square: Square { @is_floor(square) } {
    spans_across(self, result.right - result.left) and spans_down(self, result.bottom - result.top)
  }

  hull_of(@floor_squares().map(square => square.rect())) else Rect(0, 0, 0, 0)
}

// A pillar is a solid block of at most 2 by 2, with floor all around it.
pub spec fn is_pillar(room: Room, block: Rect) -> Bool {
  1 <= block.right - block.left <= 2
    and 1 <= block.bottom - block.top <= 2
    and every square: Square {
      if block.left - 1 <= square.x <= block.right and block.top - 1 <= square.y <= block.bottom {
        room.is_floor(square)
          == not (block.left <= square.x < block.right and block.top <= square.y < block.bottom)
      }
    }
}

pub spec fn has_pillar(room: Room) -> Bool {
  any block: Rect { is_pillar(room, block) }
}

// The solid parts that aren't joined to the outer wall.
fn Room.islands(self) -> List<List<Square>> {
  var solids = regions(@bounds().grown(1), square => not @is_floor(square))
  solids.split_off(1)  // The first starts outside the room.
}

fn Room.has_pillar_at(self, block: Rect) -> Bool {
  claim if result { is_pillar(self, block) }

  1 <= block.width() <= max_pillar_side
    and 1 <= block.height() <= max_pillar_side
    and block.grown(1).squares().all(square => @is_floor(square) != block.covers(square))
}

pub fn Room.pillars(self) -> List<Rect> {
  claim every block in result { is_pillar(self, block) }

  @islands()
    .filter_map(island => hull_of(island.map(square => square.rect())))
    .filter(block => @has_pillar_at(block))
}

// An alcove is a recess with wall on three sides. It opens onto floor that's wider at both ends,
// and is at most half as wide as the room.
spec fn is_alcove(room: Room, recess: Rect) -> Bool {
  Rect { left, top, right, bottom } = recess
  north = is_wall(room, left, top - 1, right, top)
  south = is_wall(room, left, bottom, right, bottom + 1)
  west = is_wall(room, left - 1, top, left, bottom)
  east = is_wall(room, right, top, right + 1, bottom)
  opens_north = south and is_open(room, left - 1, top - 1, right + 1, top)
  opens_south = north and is_open(room, left - 1, bottom, right + 1, bottom + 1)
  opens_west = east and is_open(room, left - 1, top - 1, left, bottom + 1)
  opens_east = west and is_open(room, right, top - 1, right + 1, bottom + 1)
  left < right
    and top < bottom
    and is_open(room, left, top, right, bottom)
    and ((west and east and (opens_north or opens_south) and spans_across(room, 2 * (right - left)))
      or (north and south and (opens_west or opens_east) and spans_down(room, 2 * (bottom - top))))
}

pub spec fn has_alcove(room: Room) -> Bool {
  any recess: Rect { is_alcove(room, recess) }
}

spec fn is_wall(room: Room, left: Int, top: Int, right: Int, bottom: Int) -> Bool {
  every square: Square {
    if left <= square.x < right and top <= square.y < bottom { not room.is_floor(square) }
  }
}

spec fn is_open(room: Room, left: Int, top: Int, right: Int, bottom: Int) -> Bool {
  every square: Square {
    if left <= square.x < right and top <= square.y < bottom { room.is_floor(square) }
  }
}

spec fn spans_across(room: Room, length: Int) -> Bool {
  any a: Square, b: Square {
    room.is_floor(a) and room.is_floor(b) and b.x - a.x + 1 >= length
  }
}

spec fn spans_down(room: Room, length: Int) -> Bool {
  any a: Square, b: Square {
    room.is_floor(a) and room.is_floor(b) and b.y - a.y + 1 >= length
  }
}

pub fn Room.alcoves(self) -> List<Rect> {
  claim every recess in result { is_alcove(self, recess) }

  extent = @extent()
  var found = List<Rect>()
  for corner in @floor_squares() {
    for opening in Direction.all {
      recess = @measure_recess(corner, opening)
      if @has_alcove_at(recess, opening, extent) { found.push(recess) }
    }
  }

  found
}

// Where an alcove with this top left square would end: at a wall, or where the wall beside it does.
fn Room.measure_recess(self, corner: Square, opening: Direction) -> Rect {
  Square { x, y } = corner
  var right = x, bottom = y
  while @is_floor(Square { x: right, y })
      and not (opening == :east and @is_floor(Square { x: right, y: y - 1 })) {
    right += 1
  }

  while @is_floor(Square { x, y: bottom })
      and not (opening == :south and @is_floor(Square { x: x - 1, y: bottom })) {
    bottom += 1
  }

  Rect { left: x, top: y, right, bottom }
}

fn Room.has_alcove_at(self, recess: Rect, opening: Direction, extent: Rect) -> Bool {
  proved require spans_across(self, extent.right - extent.left)
  proved require spans_down(self, extent.bottom - extent.top)
  claim if result { is_alcove(self, recess) }

  mouth = recess.beside(opening)
  (widened, is_narrow) = match opening {
    :north | :south => (
      Rect { ..mouth, left: mouth.left - 1, right: mouth.right + 1 },
      2 * recess.width() <= extent.width(),
    )
    :east | :west => (
      Rect { ..mouth, top: mouth.top - 1, bottom: mouth.bottom + 1 },
      2 * recess.height() <= extent.height(),
    )
  }

  recess.width() > 0
    and recess.height() > 0
    and is_narrow
    and Direction.all.all(side => side == opening or @is_all_solid(recess.beside(side)))
    and @is_all_floor(recess)
    and @is_all_floor(widened)
}

// Whether it looks like a banquet hall: one room with a pillar and an alcove, and without odd
// holes, slits in the wall or corners that only just touch.
pub fn Room.is_hall(self) -> Bool {
  claim if result { has_pillar(self) and has_alcove(self) }

  pillars = @pillars()
  pillars.size > 0
    and pillars.size == @islands().size
    and regions(@bounds(), square => @is_floor(square)).size == 1
    and @alcoves().size > 0
    and @bounds().squares().all(square => {
      pillars.any(pillar => pillar.covers(square)) or not @is_thin_wall(square)
    })
}

// Whether this is a solid square that barely keeps two floor squares apart.
fn Room.is_thin_wall(self, square: Square) -> Bool {
  if @is_floor(square) { return false }
  Square { x, y } = square
  west = @is_floor(Square { x: x - 1, y })
  east = @is_floor(Square { x: x + 1, y })
  north = @is_floor(Square { x, y: y - 1 })
  south = @is_floor(Square { x, y: y + 1 })
  (west and east)
    or (north and south)
    or (south and east and not @is_floor(Square { x: x + 1, y: y + 1 }))
    or (south and west and not @is_floor(Square { x: x - 1, y: y + 1 }))
}
