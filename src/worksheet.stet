// The pupil's sheet. It's given only the handout, so it can't give away the answer or a blank's
// number.
import markup
import ./floor_art { ink }
import ./order { Order }
import ./page
import ./panel { Row }
import ./plan { Plan }

pub fn draw(order: Order, plan: Plan) -> Text {
  // The clues come in the order of their tables, which is a hint.
  clues = plan.clues.sorted_by(clue => (clue.square.y, clue.square.x))
  blanks = plan.blanks.sorted_by(blank => (blank.y, blank.x))
  numbers = clues.map(clue => floor_art.number(clue)) + blanks.map(blank => floor_art.blank(blank))
  drawing: Html = "{floor_art.floor(plan.room)}{numbers}"
  page.compose(order, "worksheet", instructions(not blanks.is_empty()), drawing, plan.room.extent())
}

fn instructions(has_blanks: Bool) -> Html {
  var rows: List<Row> = [
    Row { text: "Divide the whole floor into rectangular tables.", style: :bold },
    Row { text: "Each table holds one number: how many squares it covers." },
  ]

  if has_blanks {
    rows.push(Row { text: "A “?” stands for its table's number, which you work out." })
  }

  rows.push(Row { text: "Tables can't overlap, or cover a pillar.", aside: :pillar_at(850) })
  rows.push(Row { text: "There is only one answer, and you never have to guess." })
  "{panel.draw(rows, above: name_and_date())}\n{example()}"
}

fn name_and_date() -> Html {
  """
    <text x="150" y="495">Name</text>
    <text x="1360" y="495">Date</text>
    <path d="M270 500H1300M1460 500H1950" stroke="{ink}" stroke-width="2"/>

    """
}

// Two ways to set a table for 6.
fn example() -> Html {
  """
    <g transform="translate(1330 590)" font-size="32" text-anchor="middle">
    <path d="M0 0h156v104h-156zM0 134h312v52h-312z" fill="#fff"/>
    <path d="M52 0v104M104 0v104M0 52h156M52 134v52M104 134v52M156 134v52M208 134v52M260 134v52" stroke="#b3aebb" stroke-width="2"/>
    <path d="M0 0h156v104h-156zM0 134h312v52h-312z" fill="none" stroke="{ink}" stroke-width="5"/>
    <text x="78" y="37" font-weight="bold">6</text>
    <text x="234" y="171" font-weight="bold">6</text>
    <text x="180" y="63" text-anchor="start">A 6 could be 2 × 3 …</text>
    <text x="336" y="171" text-anchor="start">… or 1 × 6.</text>
    </g>
    """
}
