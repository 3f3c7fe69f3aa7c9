// What the summary counts and lists.
import server/scenarios { run_command }
import ../read_back { numbers_in }
import ./helpers { saved_key, saved_worksheet, success, with_tool }

test "says which times tables are missing, and still saves the puzzle" with scenarios {
  with_tool(() => {
    one_missing = success(
      1,
      "9 tables, 1 pillar, 2 alcoves and 1 pinwheel",
      "medium, with 3 factor pairs and 24 positions",
      ["Missing times table: 12"],
    )
    expect run_command("-t 2,12 -s 8x8 --seed 1") == one_missing
    expect saved_worksheet(1).contains(">Times tables 2, 12 ·")

    three_missing = success(
      28,
      "9 tables, 1 pillar, 1 alcove and 1 pinwheel",
      "medium, with 3 factor pairs and 25 positions",
      ["Missing times tables: 7, 8, 9"],
    )
    expect run_command("-t 2-9 -s 8x8 --seed 28") == three_missing
  })
}

test "counts a pinwheel that's made of its neighbors' red and orange tables" with scenarios {
  set_time_limit(120s)
  with_tool(() => {
    summary = success(
      148,
      "14 tables, 3 pillars, 2 alcoves and 3 pinwheels",
      "easy, with 14 factor pairs and 85 positions",
      ["Facts: 6 × 6"],
    )
    expect run_command("--facts 6x6 -l easy --seed 148") == summary
    expect saved_key(148).contains(" and 3 pinwheels.")
  })
}

test "the summary names just the chosen times tables that the saved key lacks" with scenarios {
  set_time_limit(120s)
  chosen = each("2,3", "6,2,3", "12,3,2", "2,3,4,5,6,7,8,9", "40,7,1,5,2,3")
  up_to = each(4, 5, 6, 12)
  seed = each(1..=5)
  with_tool(() => {
    run = run_command("-t {chosen} --up-to {up_to} -s 9x9 --seed {seed}")
    expect run.exit_code == 0
    var lacking = numbers_in(chosen.replace(",", " ")).sorted()
    for rect in read_back.tables_in(saved_key(seed)) {
      if rect.height() <= up_to { lacking.retain(number => number != rect.width()) }
      if rect.width() <= up_to { lacking.retain(number => number != rect.height()) }
    }

    listed = lacking.map(number => "{number}").join(", ")
    warning = match lacking.size {
      0 => ""
      1 => "Missing times table: {listed}\n"
      else => "Missing times tables: {listed}\n"
    }

    expect run.stdout.cut_text(" to eliminate\n").1
      == "{warning}Saved hall-{seed}-key.svg\nSaved hall-{seed}-worksheet.svg\n"
  })
}
