// The command line.
import cli
import ./grade { Level }
import ./lesson { Lesson, Multiplier }
import ./maker { Order, Side }

// Makes a puzzle in which pupils divide a banquet hall into tables, and saves a worksheet and a
// key.
pub data Options {
  tables: List<TimesTables>,  // times tables, such as 7 or 2-5,10, which add up (default: 2-5)
  from: Multiplier = 1,  // where each times table starts
  up_to: Multiplier = 12,  // where each times table ends
  size: RoomSize?,  // the most squares across and down (default: to suit the times tables)
  level: Level = :medium,  // how much there is to eliminate
  seed: Int?,  // the same seed and options make the same puzzle (default: random)
  out: cli.File?,  // the folder to save in (default: this one)
  replace: Bool,  // replace any sheets there that have the same hall number
} where from <= up_to, "--from is above --up-to"

pub Options is cli.Cli {
  tables as "-t --tables LIST",
  size as "-s --size WxH",
  level as "-l --level",
  out as "-o --out FOLDER"
}

// In rising order, without repeats.
pub type TimesTables { numbers: List<Int> }

pub TimesTables is Shown {
  fn text(self) -> Text { @numbers.map(number => "{number}").join(",") }
}

pub TimesTables is FromText {
  misfit = "must be numbers from 1 to 40, such as 7 or 2-5,10"

  fn read(text: Str) -> TimesTables? {
    var numbers = List<Int>()
    for item in text.split(',') {
      (first, last) = item.cut('-')
      low = try first.trim().to_int()
      high = try (last else first).trim().to_int()
      if not (1 <= low <= high <= maker.max_side) { return none }
      for number in low..=high { numbers.push_unique(number) }
    }

    TimesTables { numbers: numbers.sorted() }
  }
}

pub type RoomSize { width: Side, height: Side }

pub RoomSize is Shown {
  fn text(self) -> Text { "{@width}x{@height}" }
}

pub RoomSize is FromText {
  misfit = "must be from 6x6 to 40x40"

  fn read(text: Str) -> RoomSize? {
    (width, height) = text.cut('x')
    RoomSize {
      width: try Side.of(try width.to_int()),
      height: try Side.of(try (try height).to_int()),
    }
  }
}

pub fn Options.order(self, seed: Int) -> Order {
  chosen = Set.of(@tables.flat_map(list => list.numbers)).keys().sorted()
  times_tables: List<Int> = if chosen.is_empty() { [2, 3, 4, 5] } else { chosen }
  lesson = Lesson { times_tables, from: @from, up_to: @up_to }
  side = maker.usual_side(lesson)
  size = @size else RoomSize { width: side, height: side }
  Order { lesson, width: size.width, height: size.height, level: @level, seed }
}
