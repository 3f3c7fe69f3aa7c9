// These tests run the real main on a simulated machine.
import server/scenarios { CommandResult, read_file, run_command, write_file }
import ./brute_force
import ./read_back

fn with_tool(scene: fn()) { scenarios.run(main, autostart: false, scene) }

test "describes the puzzle that it made" with scenarios {
  with_tool(() => {
    stdout = """
      Hall 1: 13 tables, 1 pillar, 4 alcoves, 1 pinwheel
      Level: medium, with 6 factor pairs and 35 positions to eliminate
      Saved hall-1-worksheet.svg

      """
    expect run_command("--seed 1") == CommandResult { stdout }
    expect run_command("-t 2,5 --up-to 5 -s 9x8 -l easy --seed 2").stdout.contains("Level: easy")
  })
}

test "a wrong option exits with 2" with scenarios {
  with_tool(() => {
    for option in ["--tables 0", "--size 5x5", "--level tricky", "--up-to 0", "--seed x"] {
      refusal = run_command(option)
      expect refusal.exit_code == 2 and refusal.stderr.contains(option.cut(' ').0)
    }
  })
}

test "a puzzle that can't be made exits with 1, and says what to try" with scenarios {
  with_tool(() => {
    refusal = run_command("--tables 12 --size 10x10")
    expect refusal.exit_code == 1 and refusal.stdout == ""
    expect refusal.stderr.contains("Try another --size")
  })
}

test "saves a worksheet that has one answer, in a folder that it makes" with scenarios {
  with_tool(() => {
    expect run_command("--seed 3 --out class/monday").exit_code == 0
    svg = read_file("class/monday/hall-3-worksheet.svg") else panic("it was saved")
    expect brute_force.answers(read_back.plan_in(svg)).size == 1
  })
}

test "a folder that can't be made exits with 3" with scenarios {
  with_tool(() => {
    write_file("taken", "")
    refusal = run_command("--seed 3 --out taken")
    expect refusal.exit_code == 3 and refusal.stderr.contains("taken")
    expect not refusal.stdout.contains("Saved")
  })
}
