// Four tables that chase each other around a hub, so that no straight cut separates them.
import ./geometry { Rect, Direction, Square }
import ./room { Room, is_pillar }

pub type Turn = clockwise | counterclockwise

// The hub is a pillar or a fifth table. There's a blade on each of its sides.
pub data Pinwheel { hub: Rect, turn: Turn, blades: [Rect; 4] }

pub spec fn has_pinwheel(room: Room, tables: [Rect]) -> Bool {
  any pinwheel: Pinwheel { is_pinwheel(room, tables, pinwheel) }
}

// Four tables around a pillar or a fifth table.
spec fn is_pinwheel(room: Room, tables: [Rect], pinwheel: Pinwheel) -> Bool {
  (is_pillar(room, pinwheel.hub) or tables.has(pinwheel.hub))
    and (every blade in pinwheel.blades { tables.has(blade) })
    and interlocks(pinwheel)
}

// Each blade lies against its side of the hub, starts level with a corner and runs past the next.
spec fn interlocks(pinwheel: Pinwheel) -> Bool {
  hub = pinwheel.hub
  [north, east, south, west] = pinwheel.blades
  is_against = north.bottom == hub.top
    and east.left == hub.right
    and south.top == hub.bottom
    and west.right == hub.left
  is_against and match pinwheel.turn {
    :clockwise => north.left == hub.left
      and north.right > hub.right
      and east.top == hub.top
      and east.bottom > hub.bottom
      and south.right == hub.right
      and south.left < hub.left
      and west.bottom == hub.bottom
      and west.top < hub.top
    :counterclockwise => north.right == hub.right
      and north.left < hub.left
      and east.bottom == hub.bottom
      and east.top < hub.top
      and south.left == hub.left
      and south.right > hub.right
      and west.top == hub.top
      and west.bottom > hub.bottom
  }
}

// Where a blade of this size lies: against one side of the hub, and starting level with a corner.
pub fn blade_at(hub: Rect, turn: Turn, side: Direction, width: Int, height: Int) -> Rect {
  is_clockwise = turn == :clockwise
  (left, top) = match side {
    :north => (if is_clockwise { hub.left } else { hub.right - width }, hub.top - height)
    :east => (hub.right, if is_clockwise { hub.top } else { hub.bottom - height })
    :south => (if is_clockwise { hub.right - width } else { hub.left }, hub.bottom)
    :west => (hub.left - width, if is_clockwise { hub.bottom - height } else { hub.top })
  }

  Rect(left, top, width, height)
}

// A blade has to run past the far corner, where it blocks the next one.
pub fn runs_past(blade: Rect, hub: Rect, side: Direction) -> Bool {
  match side {
    :north | :south => blade.width() > hub.width()
    :east | :west => blade.height() > hub.height()
  }
}

pub fn around(hub: Rect, turn: Turn, table_at: fn(Square) -> Rect?) -> Pinwheel? {
  claim if result is some(pinwheel) { pinwheel.hub == hub and interlocks(pinwheel) }

  var blades = [hub; 4]
  for side in Direction.all {
    touching = blade_at(hub, turn, side, 1, 1)
    blade = try table_at(Square { x: touching.left, y: touching.top })
    is_level = blade == blade_at(hub, turn, side, blade.width(), blade.height())
    if not is_level or not runs_past(blade, hub, side) { return none }
    blades[Int(side)] = blade
  }

  Pinwheel { hub, turn, blades }
}

fn among(tables: [Rect], hub: Rect, turn: Turn) -> Pinwheel? {
  claim if result is some(pinwheel) {
    pinwheel.hub == hub
      and interlocks(pinwheel)
      and every blade in pinwheel.blades { tables.has(blade) }
  }

  around(hub, turn, square => tables.first_where(rect => rect.covers(square)))
}

// How many squares it would take to make the whole pinwheel a rectangle.
pub fn Pinwheel.raggedness(self) -> Int {
  outline = @blades[0].hull(@blades[1]).hull(@blades[2]).hull(@blades[3])
  outline.area() - @hub.area() - @blades.sum(blade => blade.area())
}

pub fn find_all(room: Room, tables: [Rect]) -> List<Pinwheel> {
  claim every pinwheel in result { is_pinwheel(room, tables, pinwheel) }
  claim result.is_empty() or has_pinwheel(room, tables)

  var found = List<Pinwheel>()
  for hub in room.pillars() + tables {
    for turn in Turn.all {
      if among(tables, hub, turn) is some(pinwheel) { found.push(pinwheel) }
    }
  }

  found
}

// The pinwheels that the key colors, neatest first. One that shares a table with a neater one is
// left out, so that each can be shown clearly.
pub fn to_color(room: Room, tables: [Rect]) -> List<Pinwheel> {
  claim every pinwheel in result { is_pinwheel(room, tables, pinwheel) }

  var apart = List<Pinwheel>(), used = Set<Rect>()
  for pinwheel in find_all(room, tables).sorted_by(each => each.raggedness()) {
    if used.has(pinwheel.hub) or pinwheel.blades.any(blade => used.has(blade)) { continue }
    used.add(pinwheel.hub)
    used.extend(pinwheel.blades)
    apart.push(pinwheel)
  }

  apart
}

// How many pinwheels can be seen on the key. The colored ones' blades may make up others, around
// the pillars between them.
pub fn count_shown(room: Room, tables: [Rect]) -> Int {
  colored = to_color(room, tables)
  find_all(room, tables).count(pinwheel => {
    is_around_pillar = not tables.has(pinwheel.hub)
    has_colored_blades = pinwheel.blades.all(blade => colored.any(each => each.blades.has(blade)))
    colored.has(pinwheel) or (is_around_pillar and has_colored_blades)
  })
}
