// The pupil's sheet. It's given only the plan, so it can't give the answer away.
import markup
import ./floor_art { ink }
import ./geometry { Rect }
import ./maker { Order }
import ./page
import ./plan { Plan }

pub fn draw(order: Order, plan: Plan) -> Text {
  // The clues come in the order of their tables, which is a hint.
  clues = plan.clues.sorted_by(clue => (clue.square.y, clue.square.x))
  drawing: Html = "{floor_art.floor(plan.room)}{clues.map(clue => floor_art.number(clue))}"
  page.compose(order, "worksheet", instructions(), drawing, plan.room.extent())
}

fn instructions() -> Html {
  """
    <g font-size="38">
    <text x="150" y="495">Name</text>
    <text x="1360" y="495">Date</text>
    <path d="M270 500H1300M1460 500H1950" stroke="{ink}" stroke-width="2"/>
    <rect x="150" y="545" width="1800" height="270" rx="24" fill="#fdf7ea" stroke="#e3d3ae" stroke-width="3"/>
    <text x="195" y="610" font-weight="bold">Divide the whole floor into rectangular tables.</text>
    <text x="195" y="666">Each table holds one number: how many squares it covers.</text>
    <text x="195" y="722">Tables can't overlap, or cover a pillar.</text>
    <g transform="translate(850 689) scale(0.42)">{floor_art.pillar(Rect(0, 0, 1, 1))}</g>
    <text x="195" y="778">There is only one answer, and you never have to guess.</text>
    </g>
    {example()}
    """
}

// Two ways to set a table for 6.
fn example() -> Html {
  """
    <g transform="translate(1330 590)" font-size="32" text-anchor="middle">
    <path d="M0 0h156v104h-156zM0 134h312v52h-312z" fill="#fff"/>
    <path d="M52 0v104M104 0v104M0 52h156M52 134v52M104 134v52M156 134v52M208 134v52M260 134v52" stroke="#b3aebb" stroke-width="2"/>
    <path d="M0 0h156v104h-156zM0 134h312v52h-312z" fill="none" stroke="{ink}" stroke-width="5"/>
    <text x="78" y="37" font-weight="bold">6</text>
    <text x="234" y="171" font-weight="bold">6</text>
    <text x="180" y="63" text-anchor="start">A 6 could be 2 × 3 …</text>
    <text x="336" y="171" text-anchor="start">… or 1 × 6.</text>
    </g>
    """
}
