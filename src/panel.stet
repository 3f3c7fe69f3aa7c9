// The box of notes between a sheet's heading and its plan. Lengths are in page units.
import markup
import ./floor_art
import ./geometry { Rect }

const box = Rect { left: 150, top: 545, right: 1950, bottom: 815 }
const padding = 45           // at each end of a row
const lowest_baseline = 797  // keeps the last of six rows clear of the box's edge

pub type Style = plain | bold | sized(Int)

// What else is on a row: a note at its right end, or a picture of a pillar that starts at some x.
pub type Aside = nothing | note(Html) | pillar_at(Int)

pub data Row { text: Html, style: Style = :plain, aside: Aside = :nothing }

// Takes from four to six rows. `above` is drawn first, in the same size of type.
pub fn draw(rows: [Row], above: Html = "") -> Html {
  var lines = List<Html>()
  for index, row in rows {
    y = baseline(index, rows.size)
    lines.append([row.lettering(y), row.aside.drawing(y)])
  }

  """
    <g font-size="38">
    {above}<rect x="{box.left}" y="{box.top}" width="{box.width()}" height="{box.height()}" rx="24" fill="#fdf7ea" stroke="#e3d3ae" stroke-width="3"/>
    {lines}</g>
    """
}

// The more rows there are, the closer they're set.
fn baseline(index: Int, row_count: Int) -> Int {
  (first, line_height) = match row_count {
    4 => (610, 56)
    5 => (600, 47)
    6 => (591, 42)
    else => panic("a panel has from four to six rows")
  }

  min(first + index * line_height, lowest_baseline)
}

fn Row.lettering(self, y: Int) -> Html {
  x = box.left + padding
  match @style {
    :plain => "<text x=\"{x}\" y=\"{y}\">{@text}</text>\n"
    :bold => "<text x=\"{x}\" y=\"{y}\" font-weight=\"bold\">{@text}</text>\n"
    :sized(size) => "<text x=\"{x}\" y=\"{y}\" font-size=\"{size}\">{@text}</text>\n"
  }
}

fn Aside.drawing(self, y: Int) -> Html {
  match self {
    :nothing => ""
    :note(text) => "<text x=\"{box.right - padding}\" y=\"{y}\" font-size=\"32\" text-anchor=\"end\">{text}</text>\n"
    :pillar_at(x) => "<g transform=\"translate({x} {y - 33}) scale(0.42)\">{floor_art.pillar(Rect(0, 0, 1, 1))}</g>\n"
  }
}
