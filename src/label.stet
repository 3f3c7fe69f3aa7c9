// Fits a table's multiplication into the space beside its number. Lengths are in floor units.
import ./floor_art { unit }
import ./geometry { Rect, Square }
import ./lesson { Multiplication }

const margin = 22  // at both ends together

// `space` is the squares that it's centered in. A turned label reads upward.
pub data Label { text: Text, space: Rect, font_size: Int, is_turned: Bool }

// The table has to have more than one square.
pub fn fit(
  multiplication: Multiplication,
  rect: Rect,
  number_at: Square,
  largest_font: Int,
) -> Label {
  spaces = [
    Rect { ..rect, top: number_at.y + 1 },
    Rect { ..rect, bottom: number_at.y },
    Rect { ..rect, left: number_at.x + 1 },
    Rect { ..rect, right: number_at.x },
  ].filter(space => space.area() > 0)

  product = "{multiplication.times_table} × {multiplication.multiplier}"
  full = best_label("{product} = {rect.area()}", spaces, largest_font)
  short = best_label(product, spaces, largest_font)

  // The number is already on the table, so a cramped label leaves it out.
  if 4 * legibility(full) >= 3 * legibility(short) { full } else { short }
}

fn best_label(text: Str, spaces: [Rect], largest_font: Int) -> Label {
  var labels = List<Label>()
  for space in spaces {
    for is_turned in [false, true] {
      length = unit * (if is_turned { space.height() } else { space.width() }) - margin
      font_size = min(largest_font, 100 * length / width_of(text))
      labels.push(Label { text, space, font_size, is_turned })
    }
  }

  labels.max_by(label => (legibility(label), label.space.area()))
    else panic("there's a spare square")
}

fn legibility(label: Label) -> Int {
  label.font_size * (if label.is_turned { 2 } else { 3 })
}

// In Helvetica at size 100.
fn width_of(text: Str) -> Int {
  text.char_list().sum(c => if c == ' ' { 28 } else { 58 })
}
