// Runs with --blank.
import server/scenarios { run_command }
import ../brute_force
import ../read_back
import ./helpers {
  both_sheets, expect_in_the_way, expect_no_puzzle, saved_key, saved_worksheet, sheet_names,
  success, with_tool,
}

test "sheets with blanks replace those without only when told to, and a refusal keeps them"
    with scenarios {
  with_tool(() => {
    census = "19 tables, 4 pillars, 4 alcoves and 2 pinwheels"
    level = "medium, with 13 factor pairs and 47 positions"
    (plain, with_blank) = (success(1, census, level), success(1, census, level, ["Blanks: 1"]))
    expect run_command("--blank 3 --blank 0 --seed 1") == plain
    expect run_command("--seed 1") == plain
    expect_in_the_way(run_command("--blank 1 --seed 1"), sheet_names(1))
    expect run_command("--blank 1 --seed 1 --replace") == with_blank

    before = both_sheets(1)
    expect_no_puzzle(run_command("--blank 20 --seed 1 --replace"), "--blank")
    expect both_sheets(1) == before
    expect run_command("--blank 1 --seed 1") == with_blank
  })
}

test "the summary counts the blanks, between the facts and the missing times tables"
    with scenarios {
  set_time_limit(120s)
  with_tool(() => {
    summary = success(
      1,
      "20 tables, 1 pillar, 4 alcoves and 1 pinwheel",
      "easy, with 9 factor pairs and 46 positions",
      ["Facts: 6 × 7, 7 × 8", "Blanks: 1", "Missing times table: 9"],
    )
    expect run_command("-t 2-9 --facts 7x8,6x7 -l easy --blank 1 --seed 1") == summary
  })
}

test "the key's options give a single blank too, and make the same sheets again" with scenarios {
  set_time_limit(120s)
  with_tool(() => {
    summary = success(
      1,
      "6 tables, 1 pillar, 2 alcoves and 1 pinwheel",
      "easy, with 2 factor pairs and 5 positions",
      ["Blanks: 1"],
    )
    expect run_command("-t 4 -s 6x10 -l easy --blank 1 --seed 1 --out class/monday") == summary
    again = read_back.options_in(saved_key(1, "class/monday"))
    expect again == "-t 4 --up-to 12 -s 6x10 -l easy --blank 1 --seed 1"

    // This would be refused if either sheet differed by a byte.
    expect run_command("{again} -o class/monday") == summary
  })
}

test "more blanks than the hall can have exit with 1, save nothing and say what to try"
    with scenarios {
  count = each(15, 19, 20, Int.max_value())
  with_tool(() => {
    expect_no_puzzle(run_command("--blank {count} --seed 1"), "Try a smaller --blank")
    expect both_sheets(1) == [none, none]
  })
}

test "a worksheet with blanks is the same hall, with one answer, and the key underlines them"
    with scenarios {
  set_time_limit(120s)
  order = each("-s 10x10 -l easy", "-s 12x12 -l hard", "-t 2-4 --facts 2x2,2x3 -s 10x10")
  count = each(3, 4, 6)
  seed = each(1..=3)
  with_tool(() => {
    plain = run_command("{order} --seed {seed} -o plain")
    run = run_command("{order} --seed {seed} --blank {count}")
    expect run.exit_code == 0 and run.stdout.contains("\nBlanks: {count}\n")
    expect run.stdout.replace("Blanks: {count}\n", "") == plain.stdout

    handout = read_back.plan_in(saved_worksheet(seed))
    answer_key = saved_key(seed)
    plain_key = saved_key(seed, "plain")
    for class in ["floor", "table", "number", "label", "mark", "ring"] {
      expect read_back.elements(answer_key, class) == read_back.elements(plain_key, class)
    }

    whole = read_back.plan_in(answer_key)
    underlined = read_back.underlined_in(answer_key)
    expect handout.blanks.size == count and underlined.size == count
    expect Set.of(handout.blanks) == Set.of(underlined)
    expect handout.room == whole.room and handout.clues.size == whole.clues.size - count
    expect Set.of(handout.clues)
      == Set.of(whole.clues.filter(clue => not underlined.has(clue.square)))

    tables = read_back.tables_in(answer_key)
    expect brute_force.answers(handout).map(answer => Set.of(answer)) == [Set.of(tables)]

    // This would be refused if either sheet differed by a byte.
    expect run_command(read_back.options_in(answer_key)) == run
  })
}
