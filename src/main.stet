// banquet: makes a rectangle-dividing puzzle for teaching factors.
import cli
import io
import system
import ./grade
import ./key
import ./maker { GaveUp, Order }
import ./options { Options }
import ./puzzle { Puzzle }
import ./worksheet

const random_seeds = 1_000_000  // short enough to copy from a printed sheet

// Both sheets are drawn from the one puzzle that was made for the order, and nothing else is saved.
claim before maker.make(_) { not maker.make called }

claim before key.draw(order, made) {
  last maker.make(order) returned puzzle and identical(puzzle, made)
}

claim before worksheet.draw(order, plan) {
  last maker.make(order) returned puzzle and identical(puzzle.plan, plan)
}

claim before io.save(_, svg, _) {
  (last key.draw returned drawn and drawn.bytes == svg)
    or (last worksheet.draw returned drawn and drawn.bytes == svg)
}

// Nothing is removed or saved over unless the teacher said --replace.
claim before io.remove(_, _) { was_told_to_replace() }
claim before io.save(_, _, _) { was_told_to_replace() }

spec fn was_told_to_replace() -> Bool {
  any cli.read<Options>(_, _, _, _, _) returned chosen { chosen.replace }
}

// Printing ends the program if its reader has gone, so every change to the folder comes first.
claim before io.remove(_, _) { not Console.print called }
claim before io.save(_, _, _) { not Console.print called }

claim never uses Stdout except [Console.print, cli.read, cli.report]
claim never uses files except [io.make_folders, io.lock, io.remove, io.save]

fn advice(order: Order, reason: GaveUp) -> Text {
  size = "{order.width}x{order.height}"
  match reason {
    :cannot_tile => "found no {size} hall with a pillar, an alcove and a pinwheel for these times tables. Try another --size, or add a smaller times table."
    :cannot_reach_level => "found no {order.level.name} puzzle for these times tables in a {size} hall. Try another --level or --size."
  }
}

fn key_name(order: Order) -> Text { "hall-{order.seed}-key.svg" }
fn worksheet_name(order: Order) -> Text { "hall-{order.seed}-worksheet.svg" }

fn save_sheets(folder: Path, order: Order, made: Puzzle) {
  io.make_folders(folder)

  // Another puzzle may have the same hall number. So runs take turns, an old worksheet is removed
  // before its key is replaced, and the new worksheet comes last.
  _lock = io.lock("{folder}/")
  io.remove("{folder}/{worksheet_name(order)}")
  io.save("{folder}/{key_name(order)}", key.draw(order, made))
  io.save("{folder}/{worksheet_name(order)}", worksheet.draw(order, made.plan))
}

fn main() -> u8 {
  chosen = cli.read<Options>("banquet") catch e { return cli.report(e) }
  order = chosen.order(chosen.seed else Random.below(random_seeds))
  made = maker.make(order) catch reason {
    return io.report(1, "banquet: {system.unquoted_line(advice(order, reason))}")
  }

  folder: Path = if chosen.out is some(named) { named.path() } else { "." }
  save_sheets(folder, order, made) catch e { return io.report(3, "banquet: {e}") }

  Console.print("Hall {order.seed}: {made.census()}")
  Console.print("Level: {grade.of(made.plan).describe()}")
  Console.print("Saved {key_name(order)}")
  Console.print("Saved {worksheet_name(order)}")
  0
}
