// The command line.
import cli
import system
import ./geometry { Rect }
import ./grade { Level }
import ./lesson { Fact, Lesson, Multiplier }
import ./order { BlankCount, Order, SideLength, max_side, usual_side }

const max_facts = 6

// Makes a puzzle in which pupils divide a banquet hall into tables, and saves a worksheet and a
// key.
pub data Options {
  // times tables, such as 7 or 2-5,10, which add up (default: those in --facts, or 2-5)
  tables: List<TimesTables>,
  from: Multiplier = 1,    // where each times table starts
  up_to: Multiplier = 12,  // where each times table ends
  facts: List<FactList>,   // up to six facts that the puzzle must have, such as 7x8,6x7
  // the most squares across and down (default: to suit the times tables and facts)
  size: RoomSize?,
  level: Level = :medium,  // how much there is to eliminate
  blank: BlankCount = 0,   // how many of the worksheet's numbers to show as "?"
  seed: Int?,              // the same seed and options make the same puzzle (default: random)
  out: cli.File?,          // the folder to save in (default: this one)
  replace: Bool,           // replace any sheets there that have the same hall number
} where from <= up_to, "--from is above --up-to"

pub Options is cli.Cli {
  tables as "-t --tables LIST",
  facts as "--facts LIST",
  size as "-s --size WxH",
  level as "-l --level",
  out as "-o --out FOLDER"
}

// In rising order, without repeats.
pub type TimesTables { numbers: List<Int> }

pub TimesTables is Shown {
  fn text(self) -> Text { @numbers.map(number => "{number}").join(",") }
}

pub TimesTables is FromText {
  misfit = "must be numbers from 1 to 40, such as 7 or 2-5,10"

  fn read(text: Str) -> TimesTables? {
    var numbers = List<Int>()
    for item in text.split(',') {
      (first, last) = item.cut('-')
      low = try first.trim().to_int()
      high = try (last else first).trim().to_int()
      if not (1 <= low <= high <= max_side) { return none }
      for number in low..=high { numbers.push_unique(number) }
    }

    TimesTables { numbers: numbers.sorted() }
  }
}

// A message about a fact gives it as it was `typed`.
data TypedFact { typed: Text, fact: Fact }

pub type FactList { facts: List<TypedFact> }

pub FactList is Shown {
  fn text(self) -> Text { @facts.map(each => each.typed).join(",") }
}

pub FactList is FromText {
  misfit = "must be pairs of numbers from 1 to 40, such as 7x8 or 7x8,6x7"

  fn read(text: Str) -> FactList? {
    var facts = List<TypedFact>()
    for item in text.split(',') {
      (first, second) = item.cut('x')
      fact = Fact(try first.trim().to_int(), try (try second).trim().to_int())
      if fact.smaller < 1 or fact.larger > max_side { return none }
      facts.push(TypedFact { typed: item.trim(), fact })
    }

    FactList { facts }
  }
}

pub type RoomSize { width: SideLength, height: SideLength }

pub RoomSize is Shown {
  fn text(self) -> Text { "{@width}x{@height}" }
}

pub RoomSize is FromText {
  misfit = "must be from 6x6 to 40x40"

  fn read(text: Str) -> RoomSize? {
    (width, height) = text.cut('x')
    RoomSize {
      width: try SideLength.of(try width.to_int()),
      height: try SideLength.of(try (try height).to_int()),
    }
  }
}

fn Options.lesson(self) -> Lesson {
  asked = @facts.flat_map(list => list.facts)
  facts = Set.of(asked.map(each => each.fact)).keys().sorted_by(fact => (fact.smaller, fact.larger))
  if facts.size > max_facts { fail refusal("--facts has more than six different facts") }

  var named = @tables.flat_map(list => list.numbers)
  if named.is_empty() {
    named = facts.map(fact => fact.smaller) + facts.map(fact => fact.larger)
  }

  times_tables: List<Int> = if named.is_empty() {
    [2, 3, 4, 5]
  } else {
    Set.of(named).keys().sorted()
  }

  lesson = Lesson { times_tables, from: @from, up_to: @up_to, facts }

  for TypedFact { typed, fact } in asked {
    if fact.area() == 1 {
      fail refusal("--facts has {typed}, but no table is a single square")
    }

    if not lesson.allows(Rect(0, 0, fact.smaller, fact.larger)) {
      fail refusal(
        "--facts has {typed}, which the times tables, --from and --up-to allow neither way round"
      )
    }
  }

  lesson
}

fn refusal(message: Str) -> cli.Error { cli.invalid("banquet", system.unquoted_line(message)) }

// Fails if there are too many facts, or one that no table could be.
pub fn Options.order(self, seed: Int) -> Order {
  lesson = @lesson()
  side = usual_side(lesson)
  size = @size else RoomSize { width: side, height: side }
  Order { lesson, width: size.width, height: size.height, level: @level, seed, blanks: @blank }
}
