// The command as a whole: its options and its exit codes. The tests in runs/ take a subject each.
// They all run the real main on a simulated machine.
import server/scenarios { CommandResult, read_file, run_command }
import ./runs/helpers { both_sheets, expect_no_puzzle, success, with_tool }

test "describes the puzzle that it made" with scenarios {
  with_tool(() => {
    stdout = """
      Hall 1: 19 tables, 4 pillars, 4 alcoves and 2 pinwheels
      Level: medium, with 13 factor pairs and 47 positions to eliminate
      Saved hall-1-key.svg
      Saved hall-1-worksheet.svg

      """
    expect run_command("--seed 1") == CommandResult { stdout }

    // This would be refused if either sheet differed by a byte.
    expect run_command("--from 3 --from 1 --seed 1") == CommandResult { stdout }
    expect run_command("-t 2,5 --up-to 5 -s 9x8 -l easy --seed 2").stdout.contains("Level: easy")
  })
}

test "a negative seed is a hall number like any other" with scenarios {
  with_tool(() => {
    summary = success(
      -5,
      "26 tables, 4 pillars, 4 alcoves and 4 pinwheels",
      "medium, with 15 factor pairs and 103 positions",
      ["Missing times tables: 5, 6"],
    )
    expect run_command("-t 2-6 --from 3 --seed -5") == summary
    expect read_file("hall--5-key.svg") is not none
      and read_file("hall--5-worksheet.svg") is not none
  })
}

test "a wrong option exits with 2" with scenarios {
  with_tool(() => {
    for option in [
      "--tables 0", "--size 5x5", "--level tricky", "--up-to 0", "--seed x", "--facts 1x1",
    ] {
      refusal = run_command(option)
      expect refusal.exit_code == 2 and refusal.stderr.contains(option.cut(' ').0)
    }
  })
}

test "repeated times tables give the sheets that one list of them does" with scenarios {
  repeated = each("-t 2 -t 7", "-t 7 -t 2", "-t 7 --tables 2,7 -t 2")
  with_tool(() => {
    summary = success(
      2,
      "20 tables, 2 pillars, 5 alcoves and 1 pinwheel",
      "medium, with 6 factor pairs and 66 positions",
    )
    expect run_command("{repeated} --seed 2") == summary
    expect run_command("-t 2,7 --seed 2 -o listed") == summary
    expect both_sheets(2) == both_sheets(2, "listed")
  })
}

test "a puzzle that can't be made exits with 1, and says what to try" with scenarios {
  with_tool(() => {
    expect_no_puzzle(run_command("--tables 12 --size 10x10"), "Try another --size")
  })
}

test "the advice says whether it was the level or the room that couldn't be had" with scenarios {
  set_time_limit(120s)
  (size, advice) = each(("10x6", "Try another --level"), ("6x10", "an alcove and a pinwheel"))
  with_tool(() => expect_no_puzzle(run_command("-t 4 -s {size} -l hard --seed 1"), advice))
}

test "a --from that no room can hold exits with 1, and says to lower it" with scenarios {
  from = each(41, Int.max_value())
  with_tool(() => {
    expect_no_puzzle(run_command("--from {from} --up-to {from}"), "a lower --from")
  })
}
