// What the teacher asks for, with its limits and its usual size.
import ./grade { Level }
import ./lesson { Lesson }

// A smaller room has no space for a pinwheel and an alcove, and a larger one can't be read on a
// sheet.
pub const min_side = 6
pub const max_side = 40

pub type SideLength = Int where min_side <= it <= max_side
pub type BlankCount = Int where it >= 0

// The room, with its alcoves, fits within `width` by `height` squares. The worksheet leaves
// `blanks` of its numbers blank.
pub data Order {
  lesson: Lesson,
  width: SideLength,
  height: SideLength,
  level: Level,
  seed: Int,
  blanks: BlankCount = 0,
}

// The options that place this order.
pub fn Order.command(self) -> Text {
  tables = @lesson.runs("-").join(",")
  from = if @lesson.from == 1 { "" } else { " --from {@lesson.from}" }
  listed = @lesson.facts.map(fact => "{fact.smaller}x{fact.larger}").join(",")
  facts = if listed.is_empty() { "" } else { " --facts {listed}" }
  blank = if @blanks == 0 { "" } else { " --blank {@blanks}" }
  "-t {tables}{from} --up-to {@lesson.up_to}{facts} -s {@width}x{@height} -l {@level.name}{blank} --seed {@seed}"
}

pub fn Order.key_name(self) -> Text { "hall-{@seed}-key.svg" }
pub fn Order.worksheet_name(self) -> Text { "hall-{@seed}-worksheet.svg" }

// Why an order got no puzzle.
pub type GaveUp = facts_too_large | cannot_tile | cannot_reach_level | too_many_blanks

// A size that leaves space for a pinwheel of middling tables, for the largest times table and for
// the facts.
pub fn usual_side(lesson: Lesson) -> SideLength {
  largest = lesson.times_tables.max() else panic("a lesson has a times table")

  // The later the times tables start, the larger their first tables are.
  first = min(lesson.from, max_side)
  (short, long) = (min(middling(lesson), first), max(middling(lesson), first))
  for_times_tables = max(2 * long + short + 5, largest + 3)

  // The facts take up to about half of the room, and the longest has space at its ends.
  longest = lesson.facts.map(fact => fact.larger).max() else 0
  for_facts = max(longest + 6, (2 * lesson.facts.sum(fact => fact.area())).isqrt())
  max(for_times_tables, for_facts).clamp(14, max_side)
}

// A typical side for the lesson's tables.
pub fn middling(lesson: Lesson) -> Int { lesson.times_tables.sum() / lesson.times_tables.size }
