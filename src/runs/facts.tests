// Runs with --facts.
import server/scenarios { run_command }
import ../brute_force
import ../geometry { Rect }
import ../read_back
import ./helpers {
  both_sheets, expect_in_the_way, expect_no_puzzle, saved_key, saved_worksheet, sheet_names,
  with_tool,
}

fn sides_of(rect: Rect) -> (Int, Int) {
  (min(rect.width(), rect.height()), max(rect.width(), rect.height()))
}

test "the summary lists the facts in order, straight after the level" with scenarios {
  with_tool(() => {
    run = run_command("-t 2,3,40 --facts 10x2,4x3,2x9 --facts 3x3,9x2 -s 14x14 --seed 1")
    lines = run.stdout.lines()
    expect run.exit_code == 0 and lines[1].starts_with("Level: ")
    expect lines[2..] == [
      "Facts: 2 × 9, 2 × 10, 3 × 3, 3 × 4",
      "Missing times table: 40",
      "Saved hall-1-key.svg",
      "Saved hall-1-worksheet.svg",
    ]
  })
}

test "facts that get no puzzle exit with 1, save nothing and say what to try" with scenarios {
  (options, wanted) = each(
    ("--facts 7x8,8x7,6x7,6x8,6x9,7x9,8x9 --facts 9x8 -s 12x12", "Try a larger --size"),
    ("--facts 2x13 -s 12x12", "Try a larger --size"),
    ("--facts 30x30,30x31 --up-to 40", "there's no larger --size. Try fewer or smaller --facts"),
    ("-t 7 --facts 7x7 -s 8x8", "Try another --size or other --facts"),
  )

  with_tool(() => {
    expect_no_puzzle(run_command("{options} --seed 1"), wanted)
    expect both_sheets(1) == [none, none]
  })
}

test "facts in any order make the same sheets, and so do the key's options" with scenarios {
  set_time_limit(120s)
  with_tool(() => {
    expect run_command("--facts 4x3,2x6 --from 3 --seed 4").exit_code == 0

    // These would be refused if either sheet differed by a byte.
    expect run_command(read_back.options_in(saved_key(4))).exit_code == 0
    expect run_command("-t 2-4,6 --facts 6x2,3x4 --facts 2x6 --from 3 --seed 4").exit_code == 0
  })
}

test "the worksheet's only answer has every fact, and the key marks just those tables"
    with scenarios {
  set_time_limit(120s)
  level = each("easy", "medium", "hard")
  seed = each(1..=4)
  with_tool(() => {
    // Other shapes have these facts' areas.
    expect run_command("-t 2-4 --facts 6x2,2x2,3x8 -l {level} --seed {seed}").exit_code == 0
    facts = [(2, 2), (2, 6), (3, 8)]
    handout = saved_worksheet(seed)
    answer_key = saved_key(seed)
    plan = read_back.plan_in(handout)
    [tables] = brute_force.answers(plan) else panic("there's one answer")
    expect facts.all(fact => tables.any(rect => sides_of(rect) == fact))

    to_mark = tables.filter(rect => facts.has(sides_of(rect)))
    borders = read_back.elements(answer_key, "mark").map(border => read_back.rect_of(border))
    expect Set.of(borders) == Set.of(to_mark)
    rings = read_back.elements(answer_key, "ring")
      .map(ring => (read_back.attribute(ring, "cx") / 100, read_back.attribute(ring, "cy") / 100))
    to_ring = plan.clues.filter(clue => to_mark.any(rect => rect.covers(clue.square)))
    expect Set.of(rings) == Set.of(to_ring.map(clue => (clue.square.x, clue.square.y)))
  })
}

test "an order with facts doesn't replace another puzzle with its number" with scenarios {
  set_time_limit(120s)
  with_tool(() => {
    expect run_command("--seed 1").exit_code == 0
    before = both_sheets(1)
    expect_in_the_way(run_command("--facts 7x8 --seed 1"), sheet_names(1))
    expect both_sheets(1) == before
  })
}
