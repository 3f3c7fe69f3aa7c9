// A floor plan, and the pillars and alcoves that can be seen in it.
import ./geometry { Grid, Rect, Square, hull_of, regions }

const max_pillar_side = 2

pub type Room { floor: Grid<Bool> }

// The room whose floor is just what `pieces` cover.
pub fn Room.new(width: Int, height: Int, pieces: [Rect]) -> Room {
  var floor = Grid.filled(width, height, false)
  for piece in pieces { floor.fill(piece, true) }
  Room { floor }
}

pub fn Room.bounds(self) -> Rect { @floor.bounds }

// False for a pillar, a wall and anywhere outside.
pub fn Room.is_floor(self, square: Square) -> Bool {
  claim if result { @bounds().covers(square) }

  @floor.get(square.x, square.y) is some(true)
}

pub fn Room.is_all_floor(self, rect: Rect) -> Bool {
  claim result == every square: Square {
    if rect.covers(square) { @is_floor(square) }
  }

  for y in rect.top..rect.bottom {
    for x in rect.left..rect.right {
      if not @is_floor(Square { x, y }) { return false }
    }
  }

  true
}

pub fn Room.floor_squares(self) -> List<Square> {
  claim every square: Square { result.has(square) == @is_floor(square) }

  @bounds().squares().filter(square => @is_floor(square))
}

// How far the floor reaches, which may be less than the bounds. It's empty if there's no floor.
pub fn Room.extent(self) -> Rect {
  hull_of(@floor_squares().map(square => square.rect())) else Rect(0, 0, 0, 0)
}

// The solid parts that aren't joined to the outer wall.
fn Room.islands(self) -> List<List<Square>> {
  var solids = regions(@bounds().grown(1), square => not @is_floor(square))
  solids.split_off(1)  // The first starts outside the room.
}

// A pillar is a small solid block with floor all around it.
fn Room.as_pillar(self, island: [Square]) -> Rect? {
  block = try hull_of(island.map(square => square.rect()))
  is_small = block.width() <= max_pillar_side and block.height() <= max_pillar_side
  solid_nearby = block.grown(1).squares().count(square => not @is_floor(square))
  if is_small and island.size == block.area() and solid_nearby == island.size {
    block
  } else {
    none
  }
}

pub fn Room.pillars(self) -> List<Rect> { @islands().filter_map(island => @as_pillar(island)) }

// An alcove is a recess with wall on three sides. It opens onto wider floor, and is at most half as
// wide as the room.
pub fn Room.alcove_count(self) -> Int {
  var count = 0, turned = copy self
  for _ in 0..4 {
    room_width = turned.extent().width()
    count += turned.floor_squares().count(square => turned.is_north_alcove(square, room_width))
    turned = turned.quarter_turn()
  }

  count
}

// Whether `corner` is the top left square of an alcove in the north wall.
fn Room.is_north_alcove(self, corner: Square, room_width: Int) -> Bool {
  var right = corner.x
  while @is_floor(Square { x: right, y: corner.y }) { right += 1 }
  width = right - corner.x
  if 2 * width > room_width { return false }

  var y = corner.y
  while @is_all_floor(Rect(corner.x, y, width, 1))
      and not @is_floor(Square { x: corner.x - 1, y })
      and not @is_floor(Square { x: right, y }) {
    y += 1
  }

  y > corner.y
    and not Rect(corner.x, corner.y - 1, width, 1).squares().any(square => @is_floor(square))
    and @is_all_floor(Rect(corner.x - 1, y, width + 2, 1))
}

fn Room.quarter_turn(self) -> Room {
  height = @bounds().height()
  Room(
    height,
    @bounds().width(),
    @floor_squares().map(old_square => { Rect(height - 1 - old_square.y, old_square.x, 1, 1) }),
  )
}

// Whether it looks like a banquet hall: one room with a pillar and an alcove, and without odd
// holes, slits in the wall or corners that only just touch.
pub fn Room.is_hall(self) -> Bool {
  pillars = @pillars()
  pillars.size > 0
    and pillars.size == @islands().size
    and regions(@bounds(), square => @is_floor(square)).size == 1
    and @alcove_count() > 0
    and @bounds().squares().all(square => {
      pillars.any(pillar => pillar.covers(square)) or not @is_thin_wall(square)
    })
}

// Whether this is a solid square that barely keeps two floor squares apart.
fn Room.is_thin_wall(self, square: Square) -> Bool {
  if @is_floor(square) { return false }
  Square { x, y } = square
  west = @is_floor(Square { x: x - 1, y })
  east = @is_floor(Square { x: x + 1, y })
  north = @is_floor(Square { x, y: y - 1 })
  south = @is_floor(Square { x, y: y + 1 })
  (west and east)
    or (north and south)
    or (south and east and not @is_floor(Square { x: x + 1, y: y + 1 }))
    or (south and west and not @is_floor(Square { x: x - 1, y: y + 1 }))
}
