// These tests run the real main on a simulated machine.
import file_details
import sim
import system
import tasks
import server/scenarios {
  CommandResult, check_concurrent, main_host, read_file, run_command, write_file,
}
import ./brute_force
import ./by_the_book
import ./geometry { Rect }
import ./grade
import ./read_back { numbers_in }
import ./saved {
  both_sheets, expect_in_the_way, expect_labels, expect_no_puzzle, saved_file, saved_key,
  saved_worksheet, sheet_names, success,
}

fn with_tool(scene: fn()) { scenarios.run(main, autostart: false, scene) }

test "describes the puzzle that it made" with scenarios {
  with_tool(() => {
    stdout = """
      Hall 1: 19 tables, 4 pillars, 4 alcoves and 2 pinwheels
      Level: medium, with 13 factor pairs and 47 positions to eliminate
      Saved hall-1-key.svg
      Saved hall-1-worksheet.svg

      """
    expect run_command("--seed 1") == CommandResult { stdout }

    // This would be refused if either sheet differed by a byte.
    expect run_command("--from 3 --from 1 --seed 1") == CommandResult { stdout }
    expect run_command("-t 2,5 --up-to 5 -s 9x8 -l easy --seed 2").stdout.contains("Level: easy")
  })
}

test "says which times tables are missing, and still saves the puzzle" with scenarios {
  with_tool(() => {
    one_missing = success(
      1,
      "9 tables, 1 pillar, 2 alcoves and 1 pinwheel",
      "medium, with 3 factor pairs and 24 positions",
      ["Missing times table: 12"],
    )
    expect run_command("-t 2,12 -s 8x8 --seed 1") == one_missing
    expect saved_worksheet(1).contains(">Times tables 2, 12 ·")

    three_missing = success(
      28,
      "9 tables, 1 pillar, 1 alcove and 1 pinwheel",
      "medium, with 3 factor pairs and 25 positions",
      ["Missing times tables: 7, 8, 9"],
    )
    expect run_command("-t 2-9 -s 8x8 --seed 28") == three_missing
  })
}

test "the summary lists the facts in order, straight after the level" with scenarios {
  with_tool(() => {
    run = run_command("-t 2,3,40 --facts 10x2,4x3,2x9 --facts 3x3,9x2 -s 14x14 --seed 1")
    lines = run.stdout.lines()
    expect run.exit_code == 0 and lines[1].starts_with("Level: ")
    expect lines[2..] == [
      "Facts: 2 × 9, 2 × 10, 3 × 3, 3 × 4",
      "Missing times table: 40",
      "Saved hall-1-key.svg",
      "Saved hall-1-worksheet.svg",
    ]
  })
}

test "counts a pinwheel that's made of its neighbors' red and orange tables" with scenarios {
  set_time_limit(120s)
  with_tool(() => {
    summary = success(
      148,
      "14 tables, 3 pillars, 2 alcoves and 3 pinwheels",
      "easy, with 14 factor pairs and 85 positions",
      ["Facts: 6 × 6"],
    )
    expect run_command("--facts 6x6 -l easy --seed 148") == summary
    expect saved_key(148).contains(" and 3 pinwheels.")
  })
}

test "a narrow room that's only found lying down is saved standing up" with scenarios {
  set_time_limit(120s)
  with_tool(() => {
    summary = success(
      2,
      "11 tables, 3 pillars, 1 alcove and 1 pinwheel",
      "medium, with 3 factor pairs and 42 positions",
    )
    expect run_command("-t 5 -s 16x7 --seed 2 -o lying") == summary
    expect run_command("-t 5 -s 7x16 --seed 2") == summary

    // This would be refused if either sheet differed by a byte.
    again = read_back.options_in(saved_key(2))
    expect again.contains("-s 7x16") and run_command(again).exit_code == 0
  })
}

test "a wrong option exits with 2" with scenarios {
  with_tool(() => {
    for option in [
      "--tables 0", "--size 5x5", "--level tricky", "--up-to 0", "--seed x", "--facts 1x1",
    ] {
      refusal = run_command(option)
      expect refusal.exit_code == 2 and refusal.stderr.contains(option.cut(' ').0)
    }
  })
}

test "repeated times tables give the sheets that one list of them does" with scenarios {
  repeated = each("-t 2 -t 7", "-t 7 -t 2", "-t 7 --tables 2,7 -t 2")
  with_tool(() => {
    summary = success(
      2,
      "20 tables, 2 pillars, 5 alcoves and 1 pinwheel",
      "medium, with 6 factor pairs and 66 positions",
    )
    expect run_command("{repeated} --seed 2") == summary
    expect run_command("-t 2,7 --seed 2 -o listed") == summary
    expect both_sheets(2) == both_sheets(2, "listed")
  })
}

test "a puzzle that can't be made exits with 1, and says what to try" with scenarios {
  with_tool(() => {
    expect_no_puzzle(run_command("--tables 12 --size 10x10"), "Try another --size")
  })
}

test "a --from that no room can hold exits with 1, and says to lower it" with scenarios {
  from = each(41, Int.max_value())
  with_tool(() => {
    expect_no_puzzle(run_command("--from {from} --up-to {from}"), "a lower --from")
  })
}

test "facts that get no puzzle exit with 1, save nothing and say what to try" with scenarios {
  (options, wanted) = each(
    ("--facts 7x8,8x7,6x7,6x8,6x9,7x9,8x9 --facts 9x8 -s 12x12", "Try a larger --size"),
    ("--facts 2x13 -s 12x12", "Try a larger --size"),
    ("--facts 30x30,30x31 --up-to 40", "there's no larger --size. Try fewer or smaller --facts"),
    ("-t 7 --facts 7x7 -s 8x8", "Try another --size or other --facts"),
  )

  with_tool(() => {
    expect_no_puzzle(run_command("{options} --seed 1"), wanted)
    expect both_sheets(1) == [none, none]
  })
}

test "saves a worksheet that has one answer, in a folder that it makes" with scenarios {
  with_tool(() => {
    expect run_command("--seed 3 --out class/monday").exit_code == 0
    svg = saved_worksheet(3, "class/monday")
    expect brute_force.answers(read_back.plan_in(svg)).size == 1
  })
}

test "a folder that can't be made exits with 3" with scenarios {
  with_tool(() => {
    write_file("taken", "")
    refusal = run_command("--seed 3 --out taken")
    expect refusal.exit_code == 3 and refusal.stderr.contains("taken")
    expect not refusal.stdout.contains("Saved")
  })
}

test "the key is the worksheet's only answer, labeled from the chosen times tables" with scenarios {
  level = each("easy", "medium", "hard")
  with_tool(() => {
    expect run_command("--tables 3,4,7 --up-to 6 --level {level} --seed 4").exit_code == 0
    handed_out = read_back.plan_in(saved_worksheet(4))
    answer_key = saved_key(4)
    tables = read_back.tables_in(answer_key)
    expect brute_force.answers(handed_out).map(answer => Set.of(answer)) == [Set.of(tables)]
    expect read_back.plan_in(answer_key).room == handed_out.room
    expect Set.of(read_back.plan_in(answer_key).clues) == Set.of(handed_out.clues)
    expect grade.of(handed_out).level().name == level
    expect_labels(answer_key, [3, 4, 7], from: 1, up_to: 6)
  })
}

test "with --from, every table is labeled from there on, and the worksheet doesn't say so"
    with scenarios {
  seed = each(1..=3)
  with_tool(() => {
    expect run_command("-t 2-6 --from 3 --up-to 7 --seed {seed}").exit_code == 0
    expect_labels(saved_key(seed), [2, 3, 4, 5, 6], from: 3, up_to: 7)
    expect not saved_worksheet(seed).contains("from")
  })
}

test "the key's options make the same puzzle again, and aren't on the worksheet" with scenarios {
  with_tool(() => {
    expect run_command("-t 2-4 --up-to 8 -l hard --seed 4").exit_code == 0
    first = both_sheets(4)
    expect run_command(read_back.options_in(saved_key(4))).exit_code == 0
    expect both_sheets(4) == first
    expect not saved_worksheet(4).contains("--seed")
  })
}

test "facts in any order make the same sheets, and so do the key's options" with scenarios {
  set_time_limit(120s)
  with_tool(() => {
    expect run_command("--facts 4x3,2x6 --from 3 --seed 4").exit_code == 0

    // These would be refused if either sheet differed by a byte.
    expect run_command(read_back.options_in(saved_key(4))).exit_code == 0
    expect run_command("-t 2-4,6 --facts 6x2,3x4 --facts 2x6 --from 3 --seed 4").exit_code == 0
  })
}

test "the worksheet's only answer has every fact, and the key marks just those tables"
    with scenarios {
  set_time_limit(120s)
  level = each("easy", "medium", "hard")
  seed = each(1..=4)
  with_tool(() => {
    // Other shapes have these facts' areas.
    expect run_command("-t 2-4 --facts 6x2,2x2,3x8 -l {level} --seed {seed}").exit_code == 0
    facts = [(2, 2), (2, 6), (3, 8)]
    handout = saved_worksheet(seed)
    answer_key = saved_key(seed)
    plan = read_back.plan_in(handout)
    [tables] = brute_force.answers(plan) else panic("there's one answer")
    expect facts.all(fact => tables.any(rect => sides_of(rect) == fact))

    to_mark = tables.filter(rect => facts.has(sides_of(rect)))
    borders = read_back.elements(answer_key, "mark").map(border => read_back.rect_of(border))
    expect Set.of(borders) == Set.of(to_mark)
    rings = read_back.elements(answer_key, "ring")
      .map(ring => (read_back.attribute(ring, "cx") / 100, read_back.attribute(ring, "cy") / 100))
    to_ring = plan.clues.filter(clue => to_mark.any(rect => rect.covers(clue.square)))
    expect Set.of(rings) == Set.of(to_ring.map(clue => (clue.square.x, clue.square.y)))
  })
}

fn sides_of(rect: Rect) -> (Int, Int) {
  (min(rect.width(), rect.height()), max(rect.width(), rect.height()))
}

test "an order with facts doesn't replace another puzzle with its number" with scenarios {
  set_time_limit(120s)
  with_tool(() => {
    expect run_command("--seed 1").exit_code == 0
    before = both_sheets(1)
    expect_in_the_way(run_command("--facts 7x8 --seed 1"), sheet_names(1))
    expect both_sheets(1) == before
  })
}

test "sheets with blanks replace those without only when told to, and a refusal keeps them"
    with scenarios {
  with_tool(() => {
    census = "19 tables, 4 pillars, 4 alcoves and 2 pinwheels"
    level = "medium, with 13 factor pairs and 47 positions"
    (plain, with_blank) = (success(1, census, level), success(1, census, level, ["Blanks: 1"]))
    expect run_command("--blank 3 --blank 0 --seed 1") == plain
    expect run_command("--seed 1") == plain
    expect_in_the_way(run_command("--blank 1 --seed 1"), sheet_names(1))
    expect run_command("--blank 1 --seed 1 --replace") == with_blank

    before = both_sheets(1)
    expect_no_puzzle(run_command("--blank 20 --seed 1 --replace"), "--blank")
    expect both_sheets(1) == before
    expect run_command("--blank 1 --seed 1") == with_blank
  })
}

test "the summary counts the blanks, between the facts and the missing times tables"
    with scenarios {
  set_time_limit(120s)
  with_tool(() => {
    summary = success(
      1,
      "20 tables, 1 pillar, 4 alcoves and 1 pinwheel",
      "easy, with 9 factor pairs and 46 positions",
      ["Facts: 6 × 7, 7 × 8", "Blanks: 1", "Missing times table: 9"],
    )
    expect run_command("-t 2-9 --facts 7x8,6x7 -l easy --blank 1 --seed 1") == summary
  })
}

test "more blanks than the hall can have exit with 1, save nothing and say what to try"
    with scenarios {
  count = each(15, 19, 20, Int.max_value())
  with_tool(() => {
    expect_no_puzzle(run_command("--blank {count} --seed 1"), "Try a smaller --blank")
    expect both_sheets(1) == [none, none]
  })
}

test "a worksheet with blanks is the same hall, with one answer, and the key underlines them"
    with scenarios {
  set_time_limit(120s)
  order = each("-s 10x10 -l easy", "-s 12x12 -l hard", "-t 2-4 --facts 2x2,2x3 -s 10x10")
  count = each(3, 4, 6)
  seed = each(1..=3)
  with_tool(() => {
    plain = run_command("{order} --seed {seed} -o plain")
    run = run_command("{order} --seed {seed} --blank {count}")
    expect run.exit_code == 0 and run.stdout.contains("\nBlanks: {count}\n")
    expect run.stdout.replace("Blanks: {count}\n", "") == plain.stdout

    handout = read_back.plan_in(saved_worksheet(seed))
    answer_key = saved_key(seed)
    plain_key = saved_key(seed, "plain")
    for class in ["floor", "table", "number", "label", "mark", "ring"] {
      expect read_back.elements(answer_key, class) == read_back.elements(plain_key, class)
    }

    whole = read_back.plan_in(answer_key)
    underlined = read_back.underlined_in(answer_key)
    expect handout.blanks.size == count and underlined.size == count
    expect Set.of(handout.blanks) == Set.of(underlined)
    expect handout.room == whole.room and handout.clues.size == whole.clues.size - count
    expect Set.of(handout.clues)
      == Set.of(whole.clues.filter(clue => not underlined.has(clue.square)))

    tables = read_back.tables_in(answer_key)
    expect brute_force.answers(handout).map(answer => Set.of(answer)) == [Set.of(tables)]

    // This would be refused if either sheet differed by a byte.
    expect run_command(read_back.options_in(answer_key)) == run
  })
}

type Length = Int where 8 <= it <= 12

test "the saved sheets keep every rule, by the book" (
  width: Length,
  height: Length,
  level: grade.Level,
  seed: Int,
) with scenarios {
  set_time_limit(120s)
  with_tool(() => {
    run = run_command("-t 2-4 --up-to 6 -s {width}x{height} -l {level.name} --seed {seed}")
    expect run.exit_code == 0
    handout = saved_worksheet(seed)
    answer_key = saved_key(seed)
    plan = read_back.plan_in(handout)
    [tables] = brute_force.answers(plan) else panic("there's one answer")
    expect tables.all(rect => Rect(0, 0, width, height).contains(rect) and rect.area() > 1)

    pillars = by_the_book.pillars(plan.room)
    alcoves = by_the_book.alcoves(plan.room)
    work = by_the_book.work(plan, tables)
    expect pillars.size > 0 and alcoves.size > 0 and work.level == level.name

    // A pinwheel is picked out if all its blades are warm.
    cloths = read_back.elements(answer_key, "table")
    expect Set.of(cloths.map(cloth => read_back.rect_of(cloth))) == Set.of(tables)
    blades = cloths
      .filter(cloth => read_back.hue(cloth) is :red | :orange)
      .map(cloth => read_back.rect_of(cloth))
    wheels = by_the_book.pinwheels(plan.room, tables)
      .filter(wheel => wheel.blades.all(blade => blades.has(blade)))
    expect blades.size >= 4 and blades.all(blade => wheels.any(wheel => wheel.blades.has(blade)))

    notes = read_back.wording(answer_key)
    pinwheels = by_the_book.pinwheels_on(answer_key)
    expect numbers_in(notes[3]) == [tables.size, pillars.size, alcoves.size, pinwheels]
    expect numbers_in(notes[4]) == [work.factor_pairs, work.positions]
    expect notes[4].starts_with("It's {level.name},")

    for svg in [handout, answer_key] {
      expect Set.of(read_back.walls_in(svg)) == Set.of(by_the_book.walls(plan.room))
      expect tables.all(
        rect => Rect { left: 150, top: 880, right: 1950, bottom: 2720 }.contains(
          read_back.on_page(svg, rect)
        )
      )
      expect read_back.wording(svg).last() is some(footer) and footer.starts_with("Hall {seed} · ")
    }
  })
}

test "the summary names just the chosen times tables that the saved key lacks" with scenarios {
  set_time_limit(120s)
  chosen = each("2,3", "6,2,3", "12,3,2", "2,3,4,5,6,7,8,9", "40,7,1,5,2,3")
  up_to = each(4, 5, 6, 12)
  seed = each(1..=5)
  with_tool(() => {
    run = run_command("-t {chosen} --up-to {up_to} -s 9x9 --seed {seed}")
    expect run.exit_code == 0
    var lacking = numbers_in(chosen.replace(",", " ")).sorted()
    for rect in read_back.tables_in(saved_key(seed)) {
      if rect.height() <= up_to { lacking.retain(number => number != rect.width()) }
      if rect.width() <= up_to { lacking.retain(number => number != rect.height()) }
    }

    listed = lacking.map(number => "{number}").join(", ")
    warning = match lacking.size {
      0 => ""
      1 => "Missing times table: {listed}\n"
      else => "Missing times tables: {listed}\n"
    }

    expect run.stdout.cut_text(" to eliminate\n").1
      == "{warning}Saved hall-{seed}-key.svg\nSaved hall-{seed}-worksheet.svg\n"
  })
}

test "a second puzzle with the same number is refused, until it's told to replace" with scenarios {
  with_tool(() => {
    easy_summary = success(
      42,
      "20 tables, 4 pillars, 4 alcoves and 2 pinwheels",
      "easy, with 2 factor pairs and 26 positions",
    )
    expect run_command("--seed 42 -l easy") == easy_summary
    easy = both_sheets(42)

    expect_in_the_way(run_command("--seed 42 -l hard"), sheet_names(42))
    expect both_sheets(42) == easy
    expect run_command("--seed 42 -l easy") == easy_summary
    expect both_sheets(42) == easy

    summary = success(
      42,
      "20 tables, 4 pillars, 4 alcoves and 2 pinwheels",
      "hard, with 13 factor pairs and 106 positions",
    )
    expect run_command("--seed 42 -l hard --replace") == summary
    expect both_sheets(42).all(sheet => sheet is some(svg) and svg.contains("★★★ hard"))
  })
}

test "a worksheet that isn't this run's is kept, and gets no key" with scenarios {
  with_tool(() => {
    mine = "<svg xmlns=\"http://www.w3.org/2000/svg\"/>\n"
    write_file("monday/hall-1-worksheet.svg", mine)
    expect_in_the_way(run_command("--seed 1 -o monday"), ["hall-1-worksheet.svg"])
    expect read_file("monday/hall-1-worksheet.svg") == mine
    expect read_file("monday/hall-1-key.svg") is none
  })
}

// Two quick puzzles that have the same hall number.
const rival_commands: List<Text> = [
  "-t 2 -s 6x6 -l easy --seed 4",
  "-t 2,3 -s 6x7 -l easy --seed 4",
]

const rival_names: List<Text> = sheet_names(4)

fn expect_any_worksheet_to_have_its_key() {
  worksheet_svg = read_file("hall-4-worksheet.svg") else return
  (handed_out, solved) = (read_back.plan_in(worksheet_svg), read_back.plan_in(saved_key(4)))
  expect handed_out.room == solved.room and Set.of(handed_out.clues) == Set.of(solved.clues)
}

// What the folder has by a sheet's name, compared with what the run would save there.
type Found = absent | identical | empty | cut_short | added_to | one_letter_off | rival

// Saves the second of the rival puzzles in wanted/, and the first in rival/.
fn save_both_rivals() {
  expect run_command("{rival_commands[1]} -o wanted").exit_code == 0
  expect run_command("{rival_commands[0]} -o rival").exit_code == 0
}

fn wanted(name: Str) -> Text { saved_file("wanted/{name}") }

fn has_sheets_from(folder: Str) -> Bool {
  both_sheets(4) == [saved_key(4, folder), saved_worksheet(4, folder)]
}

fn plant(name: Str, found: Found) {
  svg = wanted(name)
  match found {
    :absent => {}
    :identical => write_file(name, svg)
    :empty => write_file(name, "")
    :cut_short => write_file(name, svg[..svg.size - 1])
    :added_to => write_file(name, svg + "\n")
    :one_letter_off => write_file(name, svg.replace("Hall 4", "Hall 5"))
    :rival => write_file(name, saved_file("rival/{name}"))
  }
}

test "a run saves both sheets, unless one that differs is there and may not go" with scenarios {
  set_time_limit(120s)
  found = [each(Found.all), each(Found.all)]
  option = each("", "--replace")
  with_tool(() => {
    save_both_rivals()
    var in_the_way = List<Str>()
    for at, name in rival_names {
      plant(name, found[at])
      if found[at] is not :absent | :identical { in_the_way.push(name) }
    }

    before = both_sheets(4)
    run = run_command("{rival_commands[1]} {option}")
    if option == "--replace" or in_the_way.is_empty() {
      expect run.exit_code == 0 and has_sheets_from("wanted")
    } else {
      expect_in_the_way(run, in_the_way)
      expect both_sheets(4) == before
    }
  })
}

test "whatever fails, a sheet that's there is kept, and isn't joined by a stranger" with scenarios {
  set_time_limit(120s)
  name = each(rival_names)
  found = each(Found.absent, Found.identical, Found.rival)
  with_tool(() => {
    save_both_rivals()
    plant(name, found)
    before = both_sheets(4)
    exit_code = simulate(() => run_command(rival_commands[1]).exit_code)
    for at, either in rival_names {
      is_new = before[at] is none and found != :rival and read_file(either) == wanted(either)
      expect read_file(either) == before[at] or is_new
      if exit_code == 0 { expect read_file(either) == wanted(either) }
    }
  })
}

test "after a failed run, a second one leaves both sheets, even if the power fails" with scenarios {
  set_time_limit(120s)
  with_tool(() => {
    save_both_rivals()
    _ = simulate(() => run_command(rival_commands[1]))
    expect run_command(rival_commands[1]).exit_code == 0
    scenarios.power_loss()
    expect has_sheets_from("wanted")
  })
}

test "a file that another program saves during a run is kept" with scenarios {
  set_time_limit(120s)
  name = each(rival_names)
  operation = each(1..=60)
  with_tool(() => {
    (run, edited) = sim.pause_at_file_operation(
      operation,
      1m,
      () => run_command(rival_commands[0]),
      _ => write_file(name, "mine"),
    )

    if operation == 60 { expect edited is none }  // So no operation was left out.
    if edited is not none { expect read_file(name) == "mine" }
    if run.exit_code != 0 { expect_in_the_way(run, [name]) }
  })
}

test "of two different puzzles racing for one number, just one is saved" with scenarios {
  set_time_limit(120s)
  with_tool(() => {
    save_both_rivals()
    runs = simulate(only: [], () => tasks.map_index(2, at => run_command(rival_commands[at])))
    winner = runs.find_where(run => run.exit_code == 0) else panic("one is saved")
    expect_in_the_way(runs[1 - winner], rival_names)
    expect has_sheets_from(["rival", "wanted"][winner])
  })
}

test "whatever fails, a worksheet is never left beside another puzzle's key" with scenarios {
  set_time_limit(120s)
  with_tool(() => {
    expect run_command(rival_commands[0]).exit_code == 0
    exit_code = simulate(() => run_command("{rival_commands[1]} --replace").exit_code)
    expect_any_worksheet_to_have_its_key()
    if exit_code == 0 { expect saved_worksheet(4).contains("Times tables 2, 3") }
  })
}

test "a folder by the key's name stops --replace, and the old worksheet is kept" with scenarios {
  with_tool(() => {
    write_file("hall-1-key.svg/note.txt", "mine\n")
    write_file("hall-1-worksheet.svg", "old")
    run = run_command("--seed 1 --replace")
    expect run.exit_code == 3 and run.stdout == "" and run.stderr.contains("hall-1-key.svg")
    expect read_file("hall-1-worksheet.svg") == "old"
    expect read_file("hall-1-key.svg/note.txt") == "mine\n"
  })
}

// Everything in the folder and below it, hidden or not, with what each file holds.
fn folder_contents() -> List<(Text, system.FileKind, Text?)> {
  entries = main_host().run_function(() => io.walk(".", _ => true) catch e { panic("{e}") })
  entries
    .filter(entry => entry.name != "data")  // The simulated machine starts with this folder.
    .map(entry => (entry.name, entry.stat.kind, read_file(entry.name)))
}

// What may have a sheet's name before a --replace.
type Occupant =
  | nothing
  | file
  | read_only_file
  | link
  | broken_link
  | empty_folder
  | full_folder
  | pipe

fn occupy(name: Str, occupant: Occupant) {
  path: Path = "./{name}"
  match occupant {
    :nothing => {}
    :file | :read_only_file => io.save(path, "old")
    :link => file_details.make_symlink("note.txt", path)
    :broken_link => file_details.make_symlink("nowhere", path)
    :empty_folder | :full_folder => io.make_folders(path)
    :pipe => file_details.make_pipe(path, 0o644)
  }

  if occupant == :read_only_file { file_details.chmod(path, 0o444) }
  if occupant == :full_folder { io.save("{path}/note.txt", "mine") }
}

fn replace_hall_4() -> CommandResult { run_command("{rival_commands[0]} --replace") }

fn has_both_new_sheets() -> Bool {
  rival_names.all(name => read_file(name) is some(svg) and svg.ends_with("</svg>\n"))
}

test "whatever has the sheets' names, --replace saves both or changes nothing" with scenarios {
  set_time_limit(120s)
  occupants = [each(Occupant.all), each(Occupant.all)]
  with_tool(() => {
    write_file("note.txt", "mine")
    for at, name in rival_names {
      main_host().run_function(() => occupy(name, occupants[at]) catch e { panic("{e}") })
    }

    before = folder_contents()
    run = replace_hall_4()
    is_key_stuck = occupants[0] is not :nothing | :file
    if is_key_stuck or occupants[1] == :full_folder {
      expect run.exit_code == 3 and folder_contents() == before
      expect run.stderr.contains(rival_names[if is_key_stuck { 0 } else { 1 }])
    } else {
      expect run.exit_code == 0 and has_both_new_sheets()
      expect folder_contents().size == 3 and read_file("note.txt") == "mine"
    }
  })
}

test "however little space there is, --replace saves both sheets or changes nothing"
    with scenarios {
  set_time_limit(120s)
  kilobytes = each(0..=24)
  with_tool(() => {
    for name in rival_names { write_file(name, "old") }
    before = folder_contents()
    main_host().edit_disk(disk => { disk.free_bytes = 1000 * kilobytes })
    run = replace_hall_4()
    if run.exit_code == 0 {
      expect kilobytes > 0 and has_both_new_sheets() and folder_contents().size == 2
    } else {
      expect kilobytes < 24 and run.exit_code == 3 and folder_contents() == before
      expect rival_names.any(name => run.stderr.contains("\"./{name}\""))
    }
  })
}

fn says_is_lost(run: CommandResult, name: Str) -> Bool {
  run.stderr.contains("The old \"./{name}\" is gone.")
}

test "whichever call fails, --replace names just the old sheets that it lost" with scenarios {
  set_time_limit(120s)
  old_sheets = rival_names.filter(_ => each(true, false))
  call = each(0..=100)
  with_tool(() => {
    for name in old_sheets { write_file(name, "old") }
    before = folder_contents()
    main_host().edit_disk(disk => { disk.failing_calls = [call] })
    run = replace_hall_4()
    unused = main_host().edit_disk(disk => replace(edit disk.failing_calls, []))
    if call == 100 { expect unused.size == 1 }  // So no call was left out.
    if run.exit_code == 0 {
      expect has_both_new_sheets()
      return
    }

    expect run.exit_code == 3 and folder_contents().all(entry => rival_names.has(entry.0))
    for name in rival_names {
      expect says_is_lost(run, name) == (old_sheets.has(name) and read_file(name) != "old")
    }

    // Nothing is lost until the new key is in its place.
    if read_file(rival_names[0]) is none | some("old") { expect folder_contents() == before }
  })
}

test "on a disk that keeps failing, --replace never loses a sheet without saying so"
    with scenarios {
  set_time_limit(120s)
  with_tool(() => {
    for name in rival_names { write_file(name, "old") }
    run = simulate(() => replace_hall_4())
    if run.exit_code == 3 {
      expect rival_names.all(name => read_file(name) == "old" or says_is_lost(run, name))
    }

    // Even after a kill, running it again mends the folder.
    expect replace_hall_4().exit_code == 0 and has_both_new_sheets() and folder_contents().size == 2
  })
}

test "two runs that replace at once leave a worksheet and a key that match" with scenarios {
  set_time_limit(120s)
  with_tool(() => {
    exit_codes = simulate(
      only: [],
      () => tasks.map_index(2, at => run_command("{rival_commands[at]} --replace").exit_code),
    )
    expect exit_codes == [0, 0] and read_file("hall-4-worksheet.svg") is not none
    expect_any_worksheet_to_have_its_key()
  })
}

test "a run that's paused at any point doesn't mix its sheets with another's" with scenarios {
  set_time_limit(120s)
  (first, second) = (each("", "--replace"), each("", "--replace"))
  with_tool(() => check_concurrent("{rival_commands[0]} {first}", "{rival_commands[1]} {second}"))
}

const approved_worksheet: [u8] = embed "golden/hall-4-worksheet.svg"
const approved_key: [u8] = embed "golden/hall-4-key.svg"

// Reading a sheet back can't tell what's too faint, or is hidden by something drawn later. If the
// sheets are meant to change, run this command with `-o src/golden --replace`, and look at them in
// a browser.
test "the sheets are the ones that were checked by eye" with scenarios {
  with_tool(() => {
    expect run_command("-t 2,3,7 -s 14x14 --seed 4").exit_code == 0
    expect saved_worksheet(4) == approved_worksheet.utf8()
    expect saved_key(4) == approved_key.utf8()
  })
}
