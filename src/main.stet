// banquet: makes a rectangle-dividing puzzle for teaching factors.
import cli
import io
import system
import ./grade
import ./key
import ./maker
import ./options { Options }
import ./order { GaveUp, Order, max_side }
import ./puzzle { Puzzle }
import ./saving { Sheet }
import ./worksheet

const random_seeds = 1_000_000  // short enough to copy from a printed sheet

// Both sheets are drawn from the one puzzle that was made for the order, and nothing else is saved.
claim before maker.make(_) { not maker.make called }

claim before key.draw(order, made) {
  last maker.make(order) returned puzzle and identical(puzzle, made)
}

claim before worksheet.draw(order, plan) {
  last maker.make(order) returned puzzle and identical(puzzle.handout, plan)
}

claim before io.save_new(_, svg, _) { was_drawn(svg) }
claim before io.stage(_, svg, _, _) { was_drawn(svg) }

spec fn was_drawn(svg: [u8]) -> Bool {
  (last key.draw returned drawn and drawn.bytes == svg)
    or (last worksheet.draw returned drawn and drawn.bytes == svg)
}

// Nothing is removed or saved over unless the teacher said --replace.
claim before io.remove(_, _) { was_told_to_replace() }
claim before io.rename(_, _, _) { was_told_to_replace() }

spec fn was_told_to_replace() -> Bool {
  any cli.read<Options>(_, _, _, _, _) returned chosen { chosen.replace }
}

// Printing ends the program if its reader has gone, so every change to the folder comes first.
claim before io.remove(_, _) { not Console.print called }
claim before io.rename(_, _, _) { not Console.print called }
claim before io.save_new(_, _, _) { not Console.print called }
claim before io.stage(_, _, _, _) { not Console.print called }

// A file is only opened to see whether it may be written, and never to make one.
claim before io.open_to_write(_, create, _) { not create }

claim never uses Stdout except [Console.print, cli.read, cli.report]

claim never uses files except [
  files.read,
  io.make_folders,
  io.lock,
  io.open_to_write,
  io.remove,
  io.rename,
  io.save_new,
  io.stage,
  io.sync_parent,
]

fn advice(order: Order, reason: GaveUp) -> Text {
  size = "{order.width}x{order.height}"
  wanted = if order.lesson.facts.is_empty() {
    "these times tables"
  } else {
    "these times tables and facts"
  }

  var easier = ""
  if order.lesson.from > 1 { easier.add(" or a lower --from") }
  if not order.lesson.facts.is_empty() { easier.add(" or other --facts") }
  match reason {
    :facts_too_large if min(order.width, order.height) == max_side => "these facts don't fit in a {size} hall, and there's no larger --size. Try fewer or smaller --facts."
    :facts_too_large =>
      "these facts don't fit in a {size} hall. Try a larger --size, or fewer or smaller --facts."
    :cannot_tile => "found no {size} hall with a pillar, an alcove and a pinwheel for {wanted}. Try another --size{easier}, or add a smaller times table."
    :cannot_reach_level => "found no {order.level.name} puzzle for {wanted} in a {size} hall. Try another --level or --size{easier}."
    :too_many_blanks => "found no way to leave {order.blanks.with_noun("number", "numbers")} of hall {order.seed} blank and keep one answer that needs no guessing. Try a smaller --blank."
  }
}

fn key_name(order: Order) -> Text { "hall-{order.seed}-key.svg" }
fn worksheet_name(order: Order) -> Text { "hall-{order.seed}-worksheet.svg" }

fn save_sheets(folder: Path, order: Order, made: Puzzle, may_replace: Bool) {
  key_file = Sheet { path: "{folder}/{key_name(order)}", svg: key.draw(order, made) }
  worksheet_file = Sheet {
    path: "{folder}/{worksheet_name(order)}",
    svg: worksheet.draw(order, made.handout),
  }

  saving.save_both(folder, key_file, worksheet_file, may_replace)
}

fn main() -> u8 {
  chosen = cli.read<Options>("banquet") catch e { return cli.report(e) }
  order = chosen.order(chosen.seed else Random.below(random_seeds)) catch e { return cli.report(e) }
  made = maker.make(order) catch reason {
    return io.report(1, "banquet: {system.unquoted_line(advice(order, reason))}")
  }

  folder: Path = if chosen.out is some(named) { named.path() } else { "." }
  save_sheets(folder, order, made, chosen.replace) catch e {
    return match e {
      :interrupted(cause, lost) => {
        losses = lost.map(path => " The old \"{path}\" is gone.").join("")
        io.report(3, "banquet: {cause}.{system.unquoted_line(losses)}")
      }
      :in_the_way(refusal) => io.report(
        3,
        "banquet: {refusal.path} is already there, and differs from this run's sheet. Use --replace to replace it, or try another --out or another --seed.",
      )
      :not_saved(cause) => io.report(3, "banquet: {cause}")
    }
  }

  Console.print("Hall {order.seed}: {made.census()}")
  Console.print("Level: {grade.of(made.plan).describe()}")
  if order.lesson.facts_line() is some(line) { Console.print(line) }
  if order.blanks > 0 { Console.print("Blanks: {order.blanks}") }
  missing = order.lesson.missing_from(made.key)
  if not missing.is_empty() {
    noun = if missing.size == 1 { "table" } else { "tables" }
    Console.print("Missing times {noun}: {missing.map(number => "{number}").join(", ")}")
  }

  Console.print("Saved {key_name(order)}")
  Console.print("Saved {worksheet_name(order)}")
  0
}
