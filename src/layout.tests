type Place = Int where 0 <= it <= 6
type Length = Int where 1 <= it <= 3
type Step = put(Place, Place, Length, Length) | keep | undo

fn empty_layout() -> Layout {
  var floor = Grid.filled(7, 7, true)
  floor.fill(Rect(5, 5, 1, 1), false)
  facts = [Fact(2, 2), Fact(2, 3)]
  Layout(floor, Lesson { times_tables: [1, 2, 3], up_to: 12, facts })
}

fn layout_of(tables: [Rect]) -> Layout {
  var layout = empty_layout()
  for rect in tables { layout.place(rect) }
  layout
}

test "the tables and the cost don't depend on the trials that led to them" (steps: List<Step>) {
  var layout = empty_layout(), tables = List<Rect>(), kept = List<Rect>()
  for step in steps {
    match step {
      :put(left, top, width, height) => {
        rect = Rect(left, top, width, height)
        is_blocked = not Rect(0, 0, 7, 7).contains(rect) or rect.covers(Square { x: 5, y: 5 })
        expect (layout.tables_under(rect) is none) == is_blocked
        for other in layout.tables_under(rect) else continue { layout.lift(other) }
        layout.place(rect)
        tables = tables.filter(other => not other.overlaps(rect)) + [rect]
      }
      :keep => {
        layout.keep()
        kept = tables
      }
      :undo => {
        layout.undo()
        tables = kept
      }
    }

    expect layout.tables() == tables.sorted_by(rect => (rect.top, rect.left))
    expect layout.cost == layout_of(layout.tables()).cost

    // No other shape here has the area of either fact.
    expect layout.missing_facts().map(fact => fact.area())
      == [4, 6].filter(area => tables.all(rect => rect.area() != area))
  }
}

test "covering the floor lowers the cost, and more so with a plain outline" {
  in_corner = layout_of([Rect(0, 0, 2, 2)])
  adrift = layout_of([Rect(1, 1, 2, 2)])
  expect in_corner.cost < empty_layout().cost and in_corner.cost < adrift.cost
}
