// Saving, and keeping the sheets that are already there.
import server/scenarios { read_file, run_command, write_file }
import ../brute_force
import ../read_back
import ./helpers {
  both_sheets, expect_in_the_way, saved_file, saved_worksheet, sheet_names, success, with_tool,
}
import ./rivals { has_sheets_from, rival_commands, rival_names, save_both_rivals, wanted }

// What the folder has by a sheet's name, compared with what the run would save there.
type Found = absent | identical | empty | cut_short | added_to | one_letter_off | rival

fn plant(name: Str, found: Found) {
  svg = wanted(name)
  match found {
    :absent => {}
    :identical => write_file(name, svg)
    :empty => write_file(name, "")
    :cut_short => write_file(name, svg[..svg.size - 1])
    :added_to => write_file(name, svg + "\n")
    :one_letter_off => write_file(name, svg.replace("Hall 4", "Hall 5"))
    :rival => write_file(name, saved_file("rival/{name}"))
  }
}

test "saves a worksheet that has one answer, in a folder that it makes" with scenarios {
  with_tool(() => {
    expect run_command("--seed 3 --out class/monday").exit_code == 0
    svg = saved_worksheet(3, "class/monday")
    expect brute_force.answers(read_back.plan_in(svg)).size == 1
  })
}

test "a folder that can't be made exits with 3" with scenarios {
  with_tool(() => {
    write_file("taken", "")
    refusal = run_command("--seed 3 --out taken")
    expect refusal.exit_code == 3 and refusal.stderr.contains("taken")
    expect not refusal.stdout.contains("Saved")
  })
}

test "a second puzzle with the same number is refused, until it's told to replace" with scenarios {
  with_tool(() => {
    easy_summary = success(
      42,
      "20 tables, 4 pillars, 4 alcoves and 2 pinwheels",
      "easy, with 2 factor pairs and 26 positions",
    )
    expect run_command("--seed 42 -l easy") == easy_summary
    easy = both_sheets(42)

    expect_in_the_way(run_command("--seed 42 -l hard"), sheet_names(42))
    expect both_sheets(42) == easy
    expect run_command("--seed 42 -l easy") == easy_summary
    expect both_sheets(42) == easy

    summary = success(
      42,
      "20 tables, 4 pillars, 4 alcoves and 2 pinwheels",
      "hard, with 13 factor pairs and 106 positions",
    )
    expect run_command("--seed 42 -l hard --replace") == summary
    expect both_sheets(42).all(sheet => sheet is some(svg) and svg.contains("★★★ hard"))
  })
}

test "a worksheet that isn't this run's is kept, and gets no key" with scenarios {
  with_tool(() => {
    mine = "<svg xmlns=\"http://www.w3.org/2000/svg\"/>\n"
    write_file("monday/hall-1-worksheet.svg", mine)
    expect_in_the_way(run_command("--seed 1 -o monday"), ["hall-1-worksheet.svg"])
    expect read_file("monday/hall-1-worksheet.svg") == mine
    expect read_file("monday/hall-1-key.svg") is none
  })
}

test "a run saves both sheets, unless one that differs is there and may not go" with scenarios {
  set_time_limit(120s)
  found = [each(Found.all), each(Found.all)]
  option = each("", "--replace")
  with_tool(() => {
    save_both_rivals()
    var in_the_way = List<Str>()
    for at, name in rival_names {
      plant(name, found[at])
      if found[at] is not :absent | :identical { in_the_way.push(name) }
    }

    before = both_sheets(4)
    run = run_command("{rival_commands[1]} {option}")
    if option == "--replace" or in_the_way.is_empty() {
      expect run.exit_code == 0 and has_sheets_from("wanted")
    } else {
      expect_in_the_way(run, in_the_way)
      expect both_sheets(4) == before
    }
  })
}

test "whatever fails, a sheet that's there is kept, and isn't joined by a stranger" with scenarios {
  set_time_limit(120s)
  name = each(rival_names)
  found = each(Found.absent, Found.identical, Found.rival)
  with_tool(() => {
    save_both_rivals()
    plant(name, found)
    before = both_sheets(4)
    exit_code = simulate(() => run_command(rival_commands[1]).exit_code)
    for at, either in rival_names {
      is_new = before[at] is none and found != :rival and read_file(either) == wanted(either)
      expect read_file(either) == before[at] or is_new
      if exit_code == 0 { expect read_file(either) == wanted(either) }
    }
  })
}

test "after a failed run, a second one leaves both sheets, even if the power fails" with scenarios {
  set_time_limit(120s)
  with_tool(() => {
    save_both_rivals()
    _ = simulate(() => run_command(rival_commands[1]))
    expect run_command(rival_commands[1]).exit_code == 0
    scenarios.power_loss()
    expect has_sheets_from("wanted")
  })
}
