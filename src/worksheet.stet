// The pupil's sheet. It's given only the handout, so it can't give away the answer or a blank's
// number.
import markup
import ./floor_art { ink }
import ./geometry { Rect }
import ./order { Order }
import ./page
import ./plan { Plan }

pub fn draw(order: Order, plan: Plan) -> Text {
  // The clues come in the order of their tables, which is a hint.
  clues = plan.clues.sorted_by(clue => (clue.square.y, clue.square.x))
  blanks = plan.blanks.sorted_by(blank => (blank.y, blank.x))
  numbers = clues.map(clue => floor_art.number(clue)) + blanks.map(blank => floor_art.blank(blank))
  drawing: Html = "{floor_art.floor(plan.room)}{numbers}"
  page.compose(order, "worksheet", instructions(not blanks.is_empty()), drawing, plan.room.extent())
}

fn instructions(has_blanks: Bool) -> Html {
  // The lines close up to make space for the one about blanks.
  rows = if has_blanks { [600, 647, 741, 788] } else { [610, 666, 722, 778] }
  """
    <g font-size="38">
    <text x="150" y="495">Name</text>
    <text x="1360" y="495">Date</text>
    <path d="M270 500H1300M1460 500H1950" stroke="{ink}" stroke-width="2"/>
    <rect x="150" y="545" width="1800" height="270" rx="24" fill="#fdf7ea" stroke="#e3d3ae" stroke-width="3"/>
    <text x="195" y="{rows[0]}" font-weight="bold">Divide the whole floor into rectangular tables.</text>
    <text x="195" y="{rows[1]}">Each table holds one number: how many squares it covers.</text>
    {blanks_note(has_blanks)}<text x="195" y="{rows[2]}">Tables can't overlap, or cover a pillar.</text>
    <g transform="translate(850 {rows[2] - 33}) scale(0.42)">{floor_art.pillar(Rect(0, 0, 1, 1))}</g>
    <text x="195" y="{rows[3]}">There is only one answer, and you never have to guess.</text>
    </g>
    {example()}
    """
}

fn blanks_note(has_blanks: Bool) -> Html {
  if not has_blanks { return "" }
  """
    <text x="195" y="694">A “?” stands for its table's number, which you work out.</text>

    """
}

// Two ways to set a table for 6.
fn example() -> Html {
  """
    <g transform="translate(1330 590)" font-size="32" text-anchor="middle">
    <path d="M0 0h156v104h-156zM0 134h312v52h-312z" fill="#fff"/>
    <path d="M52 0v104M104 0v104M0 52h156M52 134v52M104 134v52M156 134v52M208 134v52M260 134v52" stroke="#b3aebb" stroke-width="2"/>
    <path d="M0 0h156v104h-156zM0 134h312v52h-312z" fill="none" stroke="{ink}" stroke-width="5"/>
    <text x="78" y="37" font-weight="bold">6</text>
    <text x="234" y="171" font-weight="bold">6</text>
    <text x="180" y="63" text-anchor="start">A 6 could be 2 × 3 …</text>
    <text x="336" y="171" text-anchor="start">… or 1 × 6.</text>
    </g>
    """
}
