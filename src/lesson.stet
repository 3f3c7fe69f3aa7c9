// The times tables that the teacher chose, and the shapes of table that they allow.
import ./geometry { Rect }

pub type Multiplier = Int where it >= 1

// What a table is labeled with, such as 7 × 4 from the 7 times table.
pub data Multiplication { times_table: Int, multiplier: Int }

// A shape that the teacher asked for with --facts. 7 × 8 and 8 × 7 are the same fact.
pub data Fact { smaller: Int, larger: Int }

pub fn Fact.new(a: Int, b: Int) -> Fact { Fact { smaller: min(a, b), larger: max(a, b) } }

pub fn Fact.area(self) -> Int { @smaller * @larger }

pub fn Fact.is_shape_of(self, rect: Rect) -> Bool {
  (rect.width() == @smaller and rect.height() == @larger)
    or (rect.width() == @larger and rect.height() == @smaller)
}

// Each of the `times_tables` runs from × `from` to × `up_to`. A puzzle has to have a table for each
// of the `facts`, which are in rising order, without repeats.
pub data Lesson {
  times_tables: List<Int>,
  from: Multiplier = 1,
  up_to: Int,
  facts: List<Fact> = [],
}

pub fn Lesson.teaches(self, multiplication: Multiplication) -> Bool {
  @times_tables.has(multiplication.times_table) and @from <= multiplication.multiplier <= @up_to
}

// Returns the multiplication that labels a table, or none if the lesson has no such shape.
pub fn Lesson.multiplication_for(self, rect: Rect) -> Multiplication? {
  claim if result is some(label) {
    @times_tables.has(label.times_table)
      and @from <= label.multiplier <= @up_to
      and label.times_table * label.multiplier == rect.area()
      and (label.times_table == rect.width() or label.times_table == rect.height())
  }

  rows_first = Multiplication { times_table: rect.height(), multiplier: rect.width() }
  columns_first = Multiplication { times_table: rect.width(), multiplier: rect.height() }
  if @teaches(rows_first) { return rows_first }
  if @teaches(columns_first) { return columns_first }
  none
}

pub fn Lesson.allows(self, rect: Rect) -> Bool { @multiplication_for(rect) is not none }

// Whether a table is one of the facts that were asked for.
pub fn Lesson.asks_for(self, rect: Rect) -> Bool {
  claim result == any fact in @facts {
    (rect.right - rect.left == fact.smaller and rect.bottom - rect.top == fact.larger)
      or (rect.right - rect.left == fact.larger and rect.bottom - rect.top == fact.smaller)
  }

  @facts.any(fact => fact.is_shape_of(rect))
}

pub fn Lesson.has_every_fact_in(self, tables: [Rect]) -> Bool {
  @facts.all(fact => tables.any(rect => fact.is_shape_of(rect)))
}

// The times tables that none of `tables` comes from. A table may serve two, whatever its label.
pub fn Lesson.missing_from(self, tables: [Rect]) -> List<Int> {
  claim every number: Int {
    result.has(number)
      == (@times_tables.has(number) and every rect in tables {
        not (rect.right - rect.left == number and @from <= rect.bottom - rect.top <= @up_to)
          and not (rect.bottom - rect.top == number and @from <= rect.right - rect.left <= @up_to)
      })
  }

  @times_tables.filter(number => {
    alone = Lesson { times_tables: [number], from: @from, up_to: @up_to }
    not tables.any(rect => alone.allows(rect))
  })
}

// Such as "Facts: 6 × 7, 7 × 8", or none if no facts were asked for.
pub fn Lesson.facts_line(self) -> Text? {
  if @facts.is_empty() { return none }
  "Facts: {@facts.map(fact => "{fact.smaller} × {fact.larger}").join(", ")}"
}

// Lists the times tables, with each run of three or more cut down to its ends and `link`.
pub fn Lesson.runs(self, link: Str) -> List<Text> {
  var parts = List<Text>(), start = 0
  while start < @times_tables.size {
    var last = start
    while @times_tables.get(last + 1) == @times_tables[last] + 1 { last += 1 }
    if last - start >= 2 {
      parts.push("{@times_tables[start]}{link}{@times_tables[last]}")
      start = last + 1
    } else {
      parts.push("{@times_tables[start]}")
      start += 1
    }
  }

  parts
}
