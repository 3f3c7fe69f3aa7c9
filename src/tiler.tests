import ./lesson { Fact }
import ./room { Room }

fn uncovered(drawn: Sketch, tables: [Rect]) -> Int {
  floor = drawn.floor()
  floor_area = drawn.bounds.squares().count(square => floor.get(square.x, square.y) is some(true))
  floor_area - tables.sum(rect => rect.area())
}

test "tables come from the lesson, stand apart on the floor and form a pinwheel" {
  times_table = each(2, 3, 5)
  lesson = Lesson { times_tables: [times_table], up_to: 10 }
  var rng = random.new(each(0..3))
  drawn = sketch.draw(14, 13, times_table, edit rng)
  floor = drawn.floor()
  tables = tile(drawn, lesson, edit rng).tables else panic("a pinwheel fits")
  for rect in tables {
    expect lesson.allows(rect) and rect.area() > 1
    expect rect.squares().all(square => floor.get(square.x, square.y) is some(true))
    expect tables.count(other => other.overlaps(rect)) == 1
  }

  covered = Room(14, 13, tables)
  expect (drawn.pillars + tables).any(hub => Turn.all.any(turn => {
    pinwheel.around(hub, turn, square => tables.first_where(rect => rect.covers(square)))
      is not none
  }))

  expect covered.floor_squares().size * 4 >= drawn.hall.area() * 3
}

test "several times tables nearly always fill the sketch exactly, with varied tables" {
  var rng = random.new(1), exact = 0
  for _ in 0..10 {
    drawn = sketch.draw(12, 12, 2, edit rng)
    tables =
      tile(drawn, Lesson { times_tables: [2, 3, 4, 5], up_to: 12 }, edit rng).tables else continue
    if uncovered(drawn, tables) == 0 { exact += 1 }
    expect Set.of(tables.map(rect => rect.area())).size >= 6
  }

  expect exact >= 8
}

test "gives up where no table or no pinwheel fits, and counts no work" {
  var rng = random.new(1)
  times_table = each(7, 9)
  drawn = sketch.draw(8, 8, times_table, edit rng)
  expect tile(drawn, Lesson { times_tables: [times_table], up_to: 12 }, edit rng)
    == Tiling { tables: none, work: 0 }
}

test "counts its work, whether or not it finds a place for the facts" {
  var rng = random.new(1)
  length = each(3, 12)  // The room is too small for the second.
  lesson = Lesson { times_tables: [2, 3], up_to: 12, facts: [Fact(2, length)] }
  tiling = tile(sketch.draw(10, 10, 2, edit rng), lesson, edit rng)
  expect tiling.work > 0 and (tiling.tables is none) == (length == 12)
}
