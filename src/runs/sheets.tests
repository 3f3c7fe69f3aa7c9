// What's on the saved sheets.
import server/scenarios { run_command }
import ../brute_force
import ../by_the_book
import ../geometry { Rect }
import ../grade
import ../read_back { numbers_in }
import ./helpers { both_sheets, expect_labels, saved_key, saved_worksheet, success, with_tool }

type Length = Int where 8 <= it <= 12

const approved_worksheet: [u8] = embed "../golden/hall-4-worksheet.svg"
const approved_key: [u8] = embed "../golden/hall-4-key.svg"

test "the key is the worksheet's only answer, labeled from the chosen times tables" with scenarios {
  level = each("easy", "medium", "hard")
  with_tool(() => {
    expect run_command("--tables 3,4,7 --up-to 6 --level {level} --seed 4").exit_code == 0
    handed_out = read_back.plan_in(saved_worksheet(4))
    answer_key = saved_key(4)
    tables = read_back.tables_in(answer_key)
    expect brute_force.answers(handed_out).map(answer => Set.of(answer)) == [Set.of(tables)]
    expect read_back.plan_in(answer_key).room == handed_out.room
    expect Set.of(read_back.plan_in(answer_key).clues) == Set.of(handed_out.clues)
    expect grade.of(handed_out).level().name == level
    expect_labels(answer_key, [3, 4, 7], from: 1, up_to: 6)
  })
}

test "with --from, every table is labeled from there on, and the worksheet doesn't say so"
    with scenarios {
  seed = each(1..=3)
  with_tool(() => {
    expect run_command("-t 2-6 --from 3 --up-to 7 --seed {seed}").exit_code == 0
    expect_labels(saved_key(seed), [2, 3, 4, 5, 6], from: 3, up_to: 7)
    expect not saved_worksheet(seed).contains("from")
  })
}

test "the key's options make the same puzzle again, and aren't on the worksheet" with scenarios {
  with_tool(() => {
    expect run_command("-t 2-4 --up-to 8 -l hard --seed 4").exit_code == 0
    first = both_sheets(4)
    expect run_command(read_back.options_in(saved_key(4))).exit_code == 0
    expect both_sheets(4) == first
    expect not saved_worksheet(4).contains("--seed")
  })
}

test "a narrow room that's only found lying down is saved standing up" with scenarios {
  set_time_limit(120s)
  with_tool(() => {
    summary = success(
      2,
      "11 tables, 3 pillars, 1 alcove and 1 pinwheel",
      "medium, with 3 factor pairs and 42 positions",
    )
    expect run_command("-t 5 -s 16x7 --seed 2 -o lying") == summary
    expect run_command("-t 5 -s 7x16 --seed 2") == summary

    // This would be refused if either sheet differed by a byte.
    again = read_back.options_in(saved_key(2))
    expect again.contains("-s 7x16") and run_command(again).exit_code == 0
  })
}

test "a large room that keeps failing is saved smaller" with scenarios {
  set_time_limit(120s)
  with_tool(() => {
    summary = success(
      3,
      "57 tables, 6 pillars, 2 alcoves and 6 pinwheels",
      "medium, with 47 factor pairs and 278 positions",
    )
    expect run_command("-t 4 --up-to 4 -s 30x30 --seed 3") == summary
    extent = read_back.plan_in(saved_worksheet(3)).room.extent()
    expect (extent.width(), extent.height()) == (26, 26)
  })
}

test "the saved sheets keep every rule, by the book" (
  width: Length,
  height: Length,
  level: grade.Level,
  seed: Int,
) with scenarios {
  set_time_limit(120s)
  with_tool(() => {
    run = run_command("-t 2-4 --up-to 6 -s {width}x{height} -l {level.name} --seed {seed}")
    expect run.exit_code == 0
    handout = saved_worksheet(seed)
    answer_key = saved_key(seed)
    plan = read_back.plan_in(handout)
    [tables] = brute_force.answers(plan) else panic("there's one answer")
    expect tables.all(rect => Rect(0, 0, width, height).contains(rect) and rect.area() > 1)

    pillars = by_the_book.pillars(plan.room)
    alcoves = by_the_book.alcoves(plan.room)
    work = by_the_book.work(plan, tables)
    expect pillars.size > 0 and alcoves.size > 0 and work.level == level.name

    // A pinwheel is picked out if all its blades are warm.
    cloths = read_back.elements(answer_key, "table")
    expect Set.of(cloths.map(cloth => read_back.rect_of(cloth))) == Set.of(tables)
    blades = cloths
      .filter(cloth => read_back.hue(cloth) is :red | :orange)
      .map(cloth => read_back.rect_of(cloth))
    wheels = by_the_book.pinwheels(plan.room, tables)
      .filter(wheel => wheel.blades.all(blade => blades.has(blade)))
    expect blades.size >= 4 and blades.all(blade => wheels.any(wheel => wheel.blades.has(blade)))

    notes = read_back.wording(answer_key)
    pinwheels = by_the_book.pinwheels_on(answer_key)
    expect numbers_in(notes[3]) == [tables.size, pillars.size, alcoves.size, pinwheels]
    expect numbers_in(notes[4]) == [work.factor_pairs, work.positions]
    expect notes[4].starts_with("It's {level.name},")

    for svg in [handout, answer_key] {
      expect Set.of(read_back.walls_in(svg)) == Set.of(by_the_book.walls(plan.room))
      expect tables.all(
        rect => Rect { left: 150, top: 880, right: 1950, bottom: 2720 }.contains(
          read_back.on_page(svg, rect)
        )
      )
      expect read_back.wording(svg).last() is some(footer) and footer.starts_with("Hall {seed} · ")
    }
  })
}

// Reading a sheet back can't tell what's too faint, or is hidden by something drawn later. If the
// sheets are meant to change, run this command with `-o src/golden --replace`, and look at them in
// a browser.
test "the sheets are the ones that were checked by eye" with scenarios {
  with_tool(() => {
    expect run_command("-t 2,3,7 -s 14x14 --seed 4").exit_code == 0
    expect saved_worksheet(4) == approved_worksheet.utf8()
    expect saved_key(4) == approved_key.utf8()
  })
}
