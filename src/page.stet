// The page that the worksheet and the key share.
import markup
import ./floor_art { ink, unit }
import ./geometry { Rect }
import ./grade { Level }
import ./lesson { Lesson }
import ./order { Order, max_side }

// The part of the page that's printed, and a page unit's length on paper. The browser adds margins.
// With half an inch of them, the frame fits across A4 and down US Letter.
const frame = Rect { left: 50, top: 80, right: 2050, bottom: 2880 }
const unit_in_mm = 0.0905

const plan_box = Rect { left: 150, top: 880, right: 1950, bottom: 2720 }
const widest_square = 170
const accent = "#a8323e"

// `panel` goes between the heading and the plan, in page units. `drawing` is in floor units, and
// `extent` is the squares that it covers.
pub fn compose(order: Order, kind: Str, panel: Html, drawing: Html, extent: Rect) -> Text {
  Placement { left, top, side } = place(extent)
  scale = (F64(side) / F64(unit)).to_fixed(2)
  subtitle = "{name_times_tables(order.lesson)} · {stars(order.level)} {order.level.name}"
  subtitle_size = min(42, 3600 / subtitle.char_count())
  svg: Html = """
    <svg xmlns="http://www.w3.org/2000/svg" width="{on_paper(frame.width())}" height="{on_paper(frame.height())}" viewBox="{frame.left} {frame.top} {frame.width()} {frame.height()}" style="margin: 0 auto" font-family="Helvetica, Arial, 'Liberation Sans', sans-serif" fill="{ink}">
    <title>Divide the Banquet Hall: {kind} for hall {order.seed}</title>
    <rect x="{frame.left}" y="{frame.top}" width="{frame.width()}" height="{frame.height()}" fill="#fff"/>
    {bunting()}
    <text x="1050" y="315" font-family="Georgia, 'Liberation Serif', serif" font-size="104" font-weight="bold" text-anchor="middle">Divide the Banquet Hall</text>
    <text x="1050" y="390" font-size="{subtitle_size}" fill="{accent}" text-anchor="middle">{subtitle}</text>
    {panel}
    <g class="plan" transform="translate({left} {top}) scale({scale})">
    {drawing}
    </g>
    <text x="1050" y="2850" font-size="26" fill="#77707f" text-anchor="middle">Hall {order.seed} · {kind}</text>
    </svg>

    """

  svg.xml()
}

fn on_paper(length: Int) -> Text { "{(F64(length) * unit_in_mm).to_fixed(1)}mm" }

// Where the corner of square (0, 0) lands on the page, and how long a square is there.
pub data Placement { left: Int, top: Int, side: Int }

// Centers the squares of `extent` in the space for the plan.
pub fn place(extent: Rect) -> Placement {
  require Rect(0, 0, max_side, max_side).contains(extent), extent.width() > 0, extent.height() > 0

  // The floor is 100 units in from the frame's sides, below the panel and above the footer.
  claim frame.left + 100 <= result.left + result.side * extent.left
  claim result.left + result.side * extent.right <= frame.right - 100
  claim 880 <= result.top + result.side * extent.top
  claim result.top + result.side * extent.bottom <= 2720

  // A square is never too small to read: this is just over 4 mm.
  claim result.side >= 45

  side =
    min(widest_square, min(plan_box.width() / extent.width(), plan_box.height() / extent.height()))
  Placement {
    left: (plan_box.left + plan_box.right - side * (extent.left + extent.right)) / 2,
    top: (plan_box.top + plan_box.bottom - side * (extent.top + extent.bottom)) / 2,
    side,
  }
}

fn name_times_tables(lesson: Lesson) -> Text {
  if lesson.times_tables is [only] { return "The {only} times table" }
  "Times tables {lesson.runs(" to ").join(", ")}"
}

fn stars(level: Level) -> Text {
  "★".repeat(Int(level) + 1) + "☆".repeat(Level.all.size - 1 - Int(level))
}

// Three swags of flags across the top.
fn bunting() -> List<Html> {
  colors = ["#e8a0a0", "#f4cf7a", "#9cc9b4", "#9dbbe0"]
  var pieces = List<Html>()
  for swag in 0..3 {
    left = 150 + 600 * swag
    for flag in 0..7 {
      x = 28 + 80 * flag
      corners =
        "{left + x},{sag(x)} {left + x + 64},{sag(x + 64)} {left + x + 32},{sag(x + 32) + 58}"
      pieces.push(
        "<polygon points=\"{corners}\" fill=\"{colors[(7 * swag + flag) % colors.size]}\"/>\n"
      )
    }

    pieces.push(
      "<path d=\"M{left} {sag(0)}q300 72 600 0\" fill=\"none\" stroke=\"{ink}\" stroke-width=\"3\"/>\n"
    )
  }

  pieces
}

// How far down the page a swag's string hangs, at `x` of its 600.
fn sag(x: Int) -> Int { 100 + x * (600 - x) / 2500 }
