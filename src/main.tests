// These tests run the real main on a simulated machine.
import tasks
import server/scenarios { CommandResult, check_concurrent, read_file, run_command, write_file }
import ./brute_force
import ./read_back

fn with_tool(scene: fn()) { scenarios.run(main, autostart: false, scene) }

test "describes the puzzle that it made" with scenarios {
  with_tool(() => {
    stdout = """
      Hall 1: 19 tables, 4 pillars, 4 alcoves and 2 pinwheels
      Level: medium, with 13 factor pairs and 47 positions to eliminate
      Saved hall-1-key.svg
      Saved hall-1-worksheet.svg

      """
    expect run_command("--seed 1") == CommandResult { stdout }
    expect run_command("-t 2,5 --up-to 5 -s 9x8 -l easy --seed 2").stdout.contains("Level: easy")
  })
}

test "a wrong option exits with 2" with scenarios {
  with_tool(() => {
    for option in ["--tables 0", "--size 5x5", "--level tricky", "--up-to 0", "--seed x"] {
      refusal = run_command(option)
      expect refusal.exit_code == 2 and refusal.stderr.contains(option.cut(' ').0)
    }
  })
}

test "a puzzle that can't be made exits with 1, and says what to try" with scenarios {
  with_tool(() => {
    refusal = run_command("--tables 12 --size 10x10")
    expect refusal.exit_code == 1 and refusal.stdout == ""
    expect refusal.stderr.contains("Try another --size")
  })
}

test "saves a worksheet that has one answer, in a folder that it makes" with scenarios {
  with_tool(() => {
    expect run_command("--seed 3 --out class/monday").exit_code == 0
    svg = read_file("class/monday/hall-3-worksheet.svg") else panic("it was saved")
    expect brute_force.answers(read_back.plan_in(svg)).size == 1
  })
}

test "a folder that can't be made exits with 3" with scenarios {
  with_tool(() => {
    write_file("taken", "")
    refusal = run_command("--seed 3 --out taken")
    expect refusal.exit_code == 3 and refusal.stderr.contains("taken")
    expect not refusal.stdout.contains("Saved")
  })
}

fn sheet(name: Str) -> Text { read_file("hall-4-{name}.svg") else panic("it was saved") }

test "the key is the worksheet's only answer, labeled from the chosen times tables" with scenarios {
  level = each("easy", "medium", "hard")
  with_tool(() => {
    expect run_command("--tables 3,4,7 --up-to 6 --level {level} --seed 4").exit_code == 0
    handed_out = read_back.plan_in(sheet("worksheet"))
    answer_key = sheet("key")
    tables = read_back.elements(answer_key, "table").map(rect => read_back.rect_of(rect))
    expect brute_force.answers(handed_out).map(answer => Set.of(answer)) == [Set.of(tables)]
    expect read_back.plan_in(answer_key).room == handed_out.room
    expect Set.of(read_back.plan_in(answer_key).clues) == Set.of(handed_out.clues)
    expect grade.of(handed_out).level().name == level

    labels = read_back.elements(answer_key, "label")
    expect labels.size == tables.size
    for rect in tables {
      label = labels.first_where(text => rect.covers(read_back.square_of(text)))
        else panic("it's labeled")
      numbers = read_back.content(label).words().filter_map(word => word.to_int())
      expect [3, 4, 7].has(numbers[0]) and numbers[1] <= 6
      expect numbers[..2].sorted() == [rect.width(), rect.height()].sorted()
      expect numbers[2..].all(product => product == rect.area())
    }
  })
}

test "the key's options make the same puzzle again, and aren't on the worksheet" with scenarios {
  with_tool(() => {
    expect run_command("-t 2-4 --up-to 8 -l hard --seed 4").exit_code == 0
    first = (sheet("worksheet"), sheet("key"))
    command = sheet("key").cut_text("To make it again: ").1 else panic("the key has them")
    expect run_command(command.cut('<').0).exit_code == 0
    expect (sheet("worksheet"), sheet("key")) == first
    expect not sheet("worksheet").contains("--seed")
  })
}

// Two quick puzzles that have the same hall number.
const rival_commands: List<Text> = [
  "-t 2 -s 6x6 -l easy --seed 4",
  "-t 2,3 -s 6x7 -l easy --seed 4",
]

fn expect_any_worksheet_to_have_its_key() {
  worksheet_svg = read_file("hall-4-worksheet.svg") else return
  (handed_out, solved) = (read_back.plan_in(worksheet_svg), read_back.plan_in(sheet("key")))
  expect handed_out.room == solved.room and Set.of(handed_out.clues) == Set.of(solved.clues)
}

test "whatever fails, a worksheet is never left beside another puzzle's key" with scenarios {
  set_time_limit(120s)
  with_tool(() => {
    expect run_command(rival_commands[0]).exit_code == 0
    exit_code = simulate(() => run_command(rival_commands[1]).exit_code)
    expect_any_worksheet_to_have_its_key()
    if exit_code == 0 { expect sheet("worksheet").contains("Times tables 2, 3") }
  })
}

test "two runs at once leave a worksheet and a key that match" with scenarios {
  set_time_limit(120s)
  with_tool(() => {
    exit_codes =
      simulate(only: [], () => tasks.map_index(2, at => run_command(rival_commands[at]).exit_code))
    expect exit_codes == [0, 0] and read_file("hall-4-worksheet.svg") is not none
    expect_any_worksheet_to_have_its_key()
  })
}

test "a run that's paused at any point doesn't mix its sheets with another's" with scenarios {
  set_time_limit(120s)
  with_tool(() => check_concurrent(rival_commands[0], rival_commands[1]))
}
