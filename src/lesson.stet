// The times tables that the teacher chose, and the shapes of table that they allow.
import ./geometry { Rect }

pub type Multiplier = Int where it >= 1

// A multiplication from a times table, such as 7 × 4 from the 7 times table.
pub data Fact { times_table: Int, multiplier: Int }

// A fact that's the same either way round, as 7 × 8 and 8 × 7 are.
pub data FactorPair { smaller: Int, larger: Int }

pub fn FactorPair.new(a: Int, b: Int) -> FactorPair {
  FactorPair { smaller: min(a, b), larger: max(a, b) }
}

pub fn FactorPair.area(self) -> Int { @smaller * @larger }

pub fn FactorPair.is_shape_of(self, rect: Rect) -> Bool {
  (rect.width() == @smaller and rect.height() == @larger)
    or (rect.width() == @larger and rect.height() == @smaller)
}

// Each of the `times_tables` runs from × `from` to × `up_to`. A puzzle has to have a table for each
// of the `facts`, which are in rising order, without repeats.
pub data Lesson {
  times_tables: List<Int>,
  from: Multiplier = 1,
  up_to: Int,
  facts: List<FactorPair> = [],
}

pub fn Lesson.teaches(self, fact: Fact) -> Bool {
  @times_tables.has(fact.times_table) and @from <= fact.multiplier <= @up_to
}

// Returns the multiplication that labels a table, or none if the lesson has no such fact.
pub fn Lesson.fact_for(self, rect: Rect) -> Fact? {
  claim if result is some(fact) {
    @times_tables.has(fact.times_table)
      and @from <= fact.multiplier <= @up_to
      and fact.times_table * fact.multiplier == rect.area()
      and (fact.times_table == rect.width() or fact.times_table == rect.height())
  }

  rows_first = Fact { times_table: rect.height(), multiplier: rect.width() }
  columns_first = Fact { times_table: rect.width(), multiplier: rect.height() }
  if @teaches(rows_first) { return rows_first }
  if @teaches(columns_first) { return columns_first }
  none
}

pub fn Lesson.allows(self, rect: Rect) -> Bool { @fact_for(rect) is not none }

// Whether a table is one of the facts that were asked for.
pub fn Lesson.asks_for(self, rect: Rect) -> Bool {
  claim result == any fact in @facts {
    (rect.right - rect.left == fact.smaller and rect.bottom - rect.top == fact.larger)
      or (rect.right - rect.left == fact.larger and rect.bottom - rect.top == fact.smaller)
  }

  @facts.any(fact => fact.is_shape_of(rect))
}

pub fn Lesson.has_every_fact_in(self, tables: [Rect]) -> Bool {
  @facts.all(fact => tables.any(rect => fact.is_shape_of(rect)))
}

// The times tables that none of `tables` is a fact from. A table may serve two, whatever its label.
pub fn Lesson.missing_from(self, tables: [Rect]) -> List<Int> {
  claim every number: Int {
    result.has(number)
      == (@times_tables.has(number) and every rect in tables {
        not (rect.right - rect.left == number and @from <= rect.bottom - rect.top <= @up_to)
          and not (rect.bottom - rect.top == number and @from <= rect.right - rect.left <= @up_to)
      })
  }

  @times_tables.filter(number => {
    alone = Lesson { times_tables: [number], from: @from, up_to: @up_to }
    not tables.any(rect => alone.allows(rect))
  })
}

// Such as "Facts: 6 × 7, 7 × 8", or none if no facts were asked for.
pub fn Lesson.facts_line(self) -> Text? {
  if @facts.is_empty() { return none }
  "Facts: {@facts.map(fact => "{fact.smaller} × {fact.larger}").join(", ")}"
}

// Lists the times tables, with each run of three or more cut down to its ends and `link`.
pub fn Lesson.runs(self, link: Str) -> List<Text> {
  var parts = List<Text>(), start = 0
  while start < @times_tables.size {
    var last = start
    while @times_tables.get(last + 1) == @times_tables[last] + 1 { last += 1 }
    if last - start >= 2 {
      parts.push("{@times_tables[start]}{link}{@times_tables[last]}")
      start = last + 1
    } else {
      parts.push("{@times_tables[start]}")
      start += 1
    }
  }

  parts
}
