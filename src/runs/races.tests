// Runs that share a folder with another run, or another program.
import sim
import tasks
import server/scenarios { check_concurrent, read_file, run_command, write_file }
import ./helpers { expect_in_the_way, with_tool }
import ./rivals {
  expect_any_worksheet_to_have_its_key, has_sheets_from, rival_commands, rival_names,
  save_both_rivals,
}

test "a file that another program saves during a run is kept" with scenarios {
  set_time_limit(120s)
  name = each(rival_names)
  operation = each(1..=60)
  with_tool(() => {
    (run, edited) = sim.pause_at_file_operation(
      operation,
      1m,
      () => run_command(rival_commands[0]),
      _ => write_file(name, "mine"),
    )

    if operation == 60 { expect edited is none }  // So no operation was left out.
    if edited is not none { expect read_file(name) == "mine" }
    if run.exit_code != 0 { expect_in_the_way(run, [name]) }
  })
}

test "of two different puzzles racing for one number, just one is saved" with scenarios {
  set_time_limit(120s)
  with_tool(() => {
    save_both_rivals()
    runs = simulate(only: [], () => tasks.map_index(2, at => run_command(rival_commands[at])))
    winner = runs.find_where(run => run.exit_code == 0) else panic("one is saved")
    expect_in_the_way(runs[1 - winner], rival_names)
    expect has_sheets_from(["rival", "wanted"][winner])
  })
}

test "two runs that replace at once leave a worksheet and a key that match" with scenarios {
  set_time_limit(120s)
  with_tool(() => {
    exit_codes = simulate(
      only: [],
      () => tasks.map_index(2, at => run_command("{rival_commands[at]} --replace").exit_code),
    )
    expect exit_codes == [0, 0] and read_file("hall-4-worksheet.svg") is not none
    expect_any_worksheet_to_have_its_key()
  })
}

test "a run that's paused at any point doesn't mix its sheets with another's" with scenarios {
  set_time_limit(120s)
  (first, second) = (each("", "--replace"), each("", "--replace"))
  with_tool(() => check_concurrent("{rival_commands[0]} {first}", "{rival_commands[1]} {second}"))
}
