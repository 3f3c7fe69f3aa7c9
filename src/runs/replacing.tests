// What --replace leaves in the folder, whatever goes wrong.
import file_details
import io
import system
import server/scenarios { CommandResult, main_host, read_file, run_command, write_file }
import ./helpers { both_sheets, saved_worksheet, sheet_names, success, with_tool }
import ./rivals { expect_any_worksheet_to_have_its_key, rival_commands, rival_names }

// What may have a sheet's name before a --replace.
type Occupant =
  | nothing
  | file
  | read_only_file
  | link
  | broken_link
  | empty_folder
  | full_folder
  | pipe

fn occupy(name: Str, occupant: Occupant) {
  path: Path = "./{name}"
  match occupant {
    :nothing => {}
    :file | :read_only_file => io.save(path, "old")
    :link => file_details.make_symlink("note.txt", path)
    :broken_link => file_details.make_symlink("nowhere", path)
    :empty_folder | :full_folder => io.make_folders(path)
    :pipe => file_details.make_pipe(path, 0o644)
  }

  if occupant == :read_only_file { file_details.chmod(path, 0o444) }
  if occupant == :full_folder { io.save("{path}/note.txt", "mine") }
}

// Everything in the folder and below it, hidden or not, with what each file holds.
fn folder_contents() -> List<(Text, system.FileKind, Text?)> {
  entries = main_host().run_function(() => io.walk(".", _ => true) catch e { panic("{e}") })
  entries
    .filter(entry => entry.name != "data")  // The simulated machine starts with this folder.
    .map(entry => (entry.name, entry.stat.kind, read_file(entry.name)))
}

fn replace_hall_4() -> CommandResult { run_command("{rival_commands[0]} --replace") }

fn has_both_new_sheets() -> Bool {
  rival_names.all(name => read_file(name) is some(svg) and svg.ends_with("</svg>\n"))
}

fn says_is_lost(run: CommandResult, name: Str) -> Bool {
  run.stderr.contains("The old \"./{name}\" is gone.")
}

test "whatever fails, a worksheet is never left beside another puzzle's key" with scenarios {
  set_time_limit(120s)
  with_tool(() => {
    expect run_command(rival_commands[0]).exit_code == 0
    exit_code = simulate(() => run_command("{rival_commands[1]} --replace").exit_code)
    expect_any_worksheet_to_have_its_key()
    if exit_code == 0 { expect saved_worksheet(4).contains("Times tables 2, 3") }
  })
}

test "a folder by the key's name stops --replace, and the old worksheet is kept" with scenarios {
  with_tool(() => {
    write_file("hall-1-key.svg/note.txt", "mine\n")
    write_file("hall-1-worksheet.svg", "old")
    run = run_command("--seed 1 --replace")
    expect run.exit_code == 3 and run.stdout == "" and run.stderr.contains("hall-1-key.svg")
    expect read_file("hall-1-worksheet.svg") == "old"
    expect read_file("hall-1-key.svg/note.txt") == "mine\n"
  })
}

test "--replace clears away what a killed run left" with scenarios {
  with_tool(() => {
    for name in ["hall-42-key.svg", ".banquet-old-worksheet", ".banquet-new-worksheet"] {
      write_file(name, "<svg xmlns=\"http://www.w3.org/2000/svg\"/>\n")
    }

    summary = success(
      42,
      "16 tables, 1 pillar, 4 alcoves and 1 pinwheel",
      "hard, with 11 factor pairs and 90 positions",
    )
    expect run_command("-t 2,5,10 --up-to 10 --size 12x14 --level hard --seed 42 --replace")
      == summary
    expect folder_contents().map(entry => entry.0).sorted() == sheet_names(42)
    expect both_sheets(42).all(sheet => sheet is some(svg) and svg.contains("★★★ hard"))
  })
}

test "whatever has the sheets' names, --replace saves both or changes nothing" with scenarios {
  set_time_limit(120s)
  occupants = [each(Occupant.all), each(Occupant.all)]
  with_tool(() => {
    write_file("note.txt", "mine")
    for at, name in rival_names {
      main_host().run_function(() => occupy(name, occupants[at]) catch e { panic("{e}") })
    }

    before = folder_contents()
    run = replace_hall_4()
    is_key_stuck = occupants[0] is not :nothing | :file
    if is_key_stuck or occupants[1] == :full_folder {
      expect run.exit_code == 3 and folder_contents() == before
      expect run.stderr.contains(rival_names[if is_key_stuck { 0 } else { 1 }])
    } else {
      expect run.exit_code == 0 and has_both_new_sheets()
      expect folder_contents().size == 3 and read_file("note.txt") == "mine"
    }
  })
}

test "however little space there is, --replace saves both sheets or changes nothing"
    with scenarios {
  set_time_limit(120s)
  kilobytes = each(0..=24)
  with_tool(() => {
    for name in rival_names { write_file(name, "old") }
    before = folder_contents()
    main_host().edit_disk(disk => { disk.free_bytes = 1000 * kilobytes })
    run = replace_hall_4()
    if run.exit_code == 0 {
      expect kilobytes > 0 and has_both_new_sheets() and folder_contents().size == 2
    } else {
      expect kilobytes < 24 and run.exit_code == 3 and folder_contents() == before
      expect rival_names.any(name => run.stderr.contains("\"./{name}\""))
    }
  })
}

test "whichever call fails, --replace names just the old sheets that it lost" with scenarios {
  set_time_limit(120s)
  old_sheets = rival_names.filter(_ => each(true, false))
  call = each(0..=100)
  with_tool(() => {
    for name in old_sheets { write_file(name, "old") }
    before = folder_contents()
    main_host().edit_disk(disk => { disk.failing_calls = [call] })
    run = replace_hall_4()
    unused = main_host().edit_disk(disk => replace(edit disk.failing_calls, []))
    if call == 100 { expect unused.size == 1 }  // So no call was left out.
    if run.exit_code == 0 {
      expect has_both_new_sheets()
      return
    }

    expect run.exit_code == 3 and folder_contents().all(entry => rival_names.has(entry.0))
    for name in rival_names {
      expect says_is_lost(run, name) == (old_sheets.has(name) and read_file(name) != "old")
    }

    // Nothing is lost until the new key is in its place.
    if read_file(rival_names[0]) is none | some("old") { expect folder_contents() == before }
  })
}

test "on a disk that keeps failing, --replace never loses a sheet without saying so"
    with scenarios {
  set_time_limit(120s)
  with_tool(() => {
    for name in rival_names { write_file(name, "old") }
    run = simulate(() => replace_hall_4())
    if run.exit_code == 3 {
      expect rival_names.all(name => read_file(name) == "old" or says_is_lost(run, name))
    }

    // Even after a kill, running it again mends the folder.
    expect replace_hall_4().exit_code == 0 and has_both_new_sheets() and folder_contents().size == 2
  })
}
