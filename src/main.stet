// banquet: makes a rectangle-dividing puzzle for teaching factors.
import cli
import io
import ./key
import ./maker
import ./messages
import ./options { Options }
import ./order { Order }
import ./puzzle { Puzzle }
import ./saving { Sheet }
import ./worksheet

const random_seeds = 1_000_000  // short enough to copy from a printed sheet

// Both sheets are drawn from the one puzzle that was made for the order, and nothing else is saved.
claim before maker.make(_) { not maker.make called }

claim before key.draw(order, made) {
  last maker.make(order) returned puzzle and identical(puzzle, made)
}

claim before worksheet.draw(order, plan) {
  last maker.make(order) returned puzzle and identical(puzzle.handout, plan)
}

claim before io.save_new(_, svg, _) { was_drawn(svg) }
claim before io.stage(_, svg, _, _) { was_drawn(svg) }

spec fn was_drawn(svg: [u8]) -> Bool {
  (last key.draw returned drawn and drawn.bytes == svg)
    or (last worksheet.draw returned drawn and drawn.bytes == svg)
}

// Nothing is removed or saved over unless the teacher said --replace.
claim before io.remove(_, _) { was_told_to_replace() }
claim before io.rename(_, _, _) { was_told_to_replace() }

spec fn was_told_to_replace() -> Bool {
  any cli.read<Options>(_, _, _, _, _) returned chosen { chosen.replace }
}

// Printing ends the program if its reader has gone, so every change to the folder comes first.
claim before io.remove(_, _) { not Console.print called }
claim before io.rename(_, _, _) { not Console.print called }
claim before io.save_new(_, _, _) { not Console.print called }
claim before io.stage(_, _, _, _) { not Console.print called }

// A file is only opened to see whether it may be written, and never to make one.
claim before io.open_to_write(_, create, _) { not create }

claim never uses Stdout except [Console.print, cli.read, cli.report]

claim never uses files except [
  files.read,
  io.make_folders,
  io.lock,
  io.open_to_write,
  io.remove,
  io.rename,
  io.save_new,
  io.stage,
  io.sync_parent,
]

fn save_sheets(folder: Path, order: Order, made: Puzzle, may_replace: Bool) {
  key_file = Sheet { path: "{folder}/{order.key_name()}", svg: key.draw(order, made) }
  worksheet_file = Sheet {
    path: "{folder}/{order.worksheet_name()}",
    svg: worksheet.draw(order, made.handout),
  }

  saving.save_both(folder, key_file, worksheet_file, may_replace)
}

fn main() -> u8 {
  chosen = cli.read<Options>("banquet") catch e { return cli.report(e) }
  order = chosen.order(chosen.seed else Random.below(random_seeds)) catch e { return cli.report(e) }
  made = maker.make(order) catch reason { return io.report(1, messages.gave_up(order, reason)) }

  folder: Path = if chosen.out is some(named) { named.path() } else { "." }
  save_sheets(folder, order, made, chosen.replace) catch failure {
    return io.report(3, messages.not_saved(failure))
  }

  for line in messages.summary(order, made) { Console.print(line) }
  0
}
