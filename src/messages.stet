// What a run tells the teacher: its summary, or why it stopped.
import system
import ./grade
import ./order { GaveUp, Order, max_side }
import ./puzzle { Puzzle }
import ./saving

pub fn summary(order: Order, made: Puzzle) -> List<Text> {
  var lines: List<Text> = [
    "Hall {order.seed}: {made.census()}",
    "Level: {grade.of(made.plan).describe()}",
  ]

  if order.lesson.facts_line() is some(line) { lines.push(line) }
  if order.blanks > 0 { lines.push("Blanks: {order.blanks}") }
  missing = order.lesson.missing_from(made.key)
  if not missing.is_empty() {
    noun = if missing.size == 1 { "table" } else { "tables" }
    lines.push("Missing times {noun}: {missing.map(number => "{number}").join(", ")}")
  }

  lines + ["Saved {order.key_name()}", "Saved {order.worksheet_name()}"]
}

pub fn gave_up(order: Order, reason: GaveUp) -> LogLine {
  "banquet: {system.unquoted_line(advice(order, reason))}"
}

fn advice(order: Order, reason: GaveUp) -> Text {
  size = "{order.width}x{order.height}"
  wanted = if order.lesson.facts.is_empty() {
    "these times tables"
  } else {
    "these times tables and facts"
  }

  var easier = ""
  if order.lesson.from > 1 { easier.add(" or a lower --from") }
  if not order.lesson.facts.is_empty() { easier.add(" or other --facts") }
  match reason {
    :facts_too_large if min(order.width, order.height) == max_side => "these facts don't fit in a {size} hall, and there's no larger --size. Try fewer or smaller --facts."
    :facts_too_large =>
      "these facts don't fit in a {size} hall. Try a larger --size, or fewer or smaller --facts."
    :cannot_tile => "found no {size} hall with a pillar, an alcove and a pinwheel for {wanted}. Try another --size{easier}, or add a smaller times table."
    :cannot_reach_level => "found no {order.level.name} puzzle for {wanted} in a {size} hall. Try another --level or --size{easier}."
    :too_many_blanks => "found no way to leave {order.blanks.with_noun("number", "numbers")} of hall {order.seed} blank and keep one answer that needs no guessing. Try a smaller --blank."
  }
}

pub fn not_saved(failure: saving.Failure) -> LogLine {
  match failure {
    :in_the_way(refusal) => "banquet: {refusal.path} is already there, and differs from this run's sheet. Use --replace to replace it, or try another --out or another --seed."
    :not_saved(cause) => "banquet: {cause}"
    :interrupted(cause, lost) => {
      losses = lost.map(path => " The old \"{path}\" is gone.").join("")
      "banquet: {cause}.{system.unquoted_line(losses)}"
    }
  }
}
