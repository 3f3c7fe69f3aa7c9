// The teacher's sheet: every table drawn and labeled, with the pinwheels, the facts and the blanks
// picked out.
import markup
import ./floor_art { ink, unit }
import ./geometry { Rect, Square }
import ./grade
import ./label
import ./order { Order }
import ./page
import ./panel { Row }
import ./pinwheel { Pinwheel }
import ./puzzle { Puzzle }

const plain_colors: List<Text> = ["#a9d6c1", "#aac8ee", "#cdbdea", "#cfe3a2", "#a5dde4"]

// The first two alternate around a pinwheel, and the last is for its hub.
const pinwheel_colors: List<Text> = ["#f6a08c", "#fbc56f", "#fdec9a"]

const inset = 6          // between a table's edge and the grid line
const label_height = 52  // on the page, where there's space for it

pub fn draw(order: Order, made: Puzzle) -> Text {
  extent = made.plan.room.extent()
  largest_font = min(70, label_height * unit / page.place(extent).side)
  colors = choose_colors(made.key, pinwheel.to_color(made.plan.room, made.key))
  var pieces: List<Html> = [floor_art.floor(made.plan.room)]
  for index, rect in made.key {
    clue = made.plan.clues.first_where(each => rect.covers(each.square))
      else panic("a table holds a number")
    multiplication = made.lesson.multiplication_for(rect) else panic("a table is in the lesson")
    pieces.push(tablecloth(rect, colors[index]))
    is_marked = made.lesson.asks_for(rect)
    if is_marked { pieces.push(mark(rect, clue.square)) }
    pieces.push(floor_art.number(clue, is_ringed: is_marked))
    if made.handout.blanks.has(clue.square) { pieces.push(floor_art.underline(clue, is_marked)) }
    pieces.push(lettering(label.fit(multiplication, rect, clue.square, largest_font)))
  }

  page.compose(order, "answer key", teachers_notes(order, made), "{pieces}", extent)
}

// Pinwheels are warm. The other tables are cool, and differ from their neighbors where they can.
fn choose_colors(tables: [Rect], pinwheels: [Pinwheel]) -> List<Text> {
  var colors = List<Text>()
  for rect in tables {
    if pinwheels.any(each => each.hub == rect) {
      colors.push(pinwheel_colors[2])
    } else if pinwheels.filter_map(each => each.blades.find(rect)).first() is some(side) {
      colors.push(pinwheel_colors[side % 2])
    } else {
      var neighbors = List<Text>()
      for index, color in colors {
        if tables[index].overlaps(rect.grown(1)) { neighbors.push(color) }
      }

      rarest = plain_colors.min_by(
        color => (neighbors.count(other => other == color), colors.count(other => other == color))
      ) else panic("there are colors")
      colors.push(rarest)
    }
  }

  colors
}

// The grid shows through, so that the squares can still be counted.
fn tablecloth(rect: Rect, color: Str) -> Html {
  """
    <rect class="table" x="{rect.left * unit + inset}" y="{rect.top * unit + inset}" width="{rect.width() * unit - 2 * inset}" height="{rect.height() * unit - 2 * inset}" rx="14" fill="{color}" fill-opacity="0.75" stroke="{ink}" stroke-width="4.5"/>

    """
}

// A heavy border, which stays out of a label's margin, and a ring around the number. The border
// alone could be taken for a neighbor's, or for the wall.
fn mark(rect: Rect, number_at: Square) -> Html {
  (x, y) = floor_art.center(number_at.rect())
  """
    <rect class="mark" x="{rect.left * unit + 4}" y="{rect.top * unit + 4}" width="{rect.width() * unit - 8}" height="{rect.height() * unit - 8}" rx="14" fill="none" stroke="{ink}" stroke-width="14"/>
    <circle class="ring" cx="{x}" cy="{y}" r="44" fill="#fff" stroke="{ink}" stroke-width="8"/>

    """
}

fn lettering(fitted: label.Label) -> Html {
  (x, y) = floor_art.center(fitted.space)
  angle = if fitted.is_turned { -90 } else { 0 }
  """
    <text class="label" x="{x}" y="{y}" dy="0.35em" transform="rotate({angle} {x} {y})" font-size="{fitted.font_size}" text-anchor="middle">{fitted.text}</text>

    """
}

fn teachers_notes(order: Order, made: Puzzle) -> Html {
  var rows: List<Row> = [
    Row { text: "This hall has {made.census()}.", style: :bold },
    Row { text: "It's {grade.of(made.plan).describe()}." },
    Row {
      text: "Red and orange tables interlock in a pinwheel, around a pillar or a yellow table.",
    },
  ]

  if order.lesson.facts_line() is some(facts) {
    rows.push(Row {
      text: "{facts}",
      style: :bold,
      aside: :note("These have a ring and a heavy border."),
    })
  }

  if not made.handout.blanks.is_empty() {
    rows.push(Row {
      text: "An underlined number is left blank on the worksheet, where it shows as “?”.",
    })
  }

  again = "To make it again: {order.command()}"
  rows.push(Row { text: "{again}", style: :sized(min(28, 3300 / again.size)) })
  """
    <text x="1050" y="500" font-size="60" font-weight="bold" letter-spacing="6" text-anchor="middle">ANSWER KEY</text>
    {panel.draw(rows)}
    """
}
