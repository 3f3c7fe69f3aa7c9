import server/scenarios { run_command }

test "reads lists and ranges of times tables" {
  expect TimesTables.read("7")?.numbers == [7]
  expect TimesTables.read("10, 2-4,3")?.numbers == [2, 3, 4, 10]
  expect TimesTables.read("1,40")?.numbers == [1, 40]
}

test "refuses times tables that make no sense" {
  expect TimesTables.read(
    each("", "0", "41", "2,", "5-2", "-3", "2-", "2-3-4", "two", "1-99999999999")
  ) is none
}

test "reads a size from 6x6 to 40x40" {
  expect RoomSize.read("6x40") == RoomSize { width: 6, height: 40 }
  expect RoomSize.read(each("", "12", "12x", "x12", "5x12", "12x41", "8x8x8")) is none
}

test "each option reaches the order" {
  chosen = Options {
    tables: [TimesTables { numbers: [3, 7] }],
    from: 4,
    up_to: 9,
    facts: [FactList.read("8x7") else panic("it's a fact")],
    size: RoomSize.read("11x13"),
    level: :hard,
    blank: 2,
    seed: none,
    out: none,
    replace: false,
  }

  lesson = Lesson { times_tables: [3, 7], from: 4, up_to: 9, facts: [Fact(7, 8)] }
  expect chosen.order(5)
    == Order { lesson, width: 11, height: 13, level: :hard, seed: 5, blanks: 2 }
}

test "the times tables that the key prints read back as the same ones" (wanted: [Bool; 40]) {
  times_tables = List.filled_by(40, at => at + 1).filter(number => wanted[number - 1])
  if times_tables.is_empty() { return }
  printed = Lesson { times_tables, up_to: 12 }.runs("-").join(",")
  expect TimesTables.read(printed)?.numbers == times_tables
}

// Stands in for main, to show what a command line orders without making the puzzle.
fn print_order() -> u8 {
  chosen = cli.read<Options>("banquet") catch e { return cli.report(e) }
  order = chosen.order(chosen.seed else 0) catch e { return cli.report(e) }
  Console.print(order.lesson.times_tables.map(number => "{number}").join(" "))
  Console.print(order.command())
  0
}

type TimesTable = Int where 1 <= it <= 40
data Span { one_end: TimesTable, other_end: TimesTable, is_long_option: Bool }

fn Span.low(self) -> Int { min(@one_end, @other_end) }
fn Span.high(self) -> Int { max(@one_end, @other_end) }

fn Span.option(self) -> Text {
  "{if @is_long_option { "--tables" } else { "-t" }} {@low()}-{@high()}"
}

test "every times table that's named anywhere is ordered, once and in rising order" (
  spans: List<Span>,
) with scenarios {
  named = List
    .filled_by(40, at => at + 1)
    .filter(number => spans.any(span => span.low() <= number <= span.high()))
  wanted = if spans.is_empty() { "2 3 4 5" } else { named.map(number => "{number}").join(" ") }
  scenarios.run(print_order, autostart: false, () => {
    expect run_command(spans.map(span => span.option()).join(" ")).stdout.cut('\n').0 == wanted
  })
}

test "a wrong list of times tables exits with 2, wherever it comes" with scenarios {
  var lists: List<Str> = ["2", "3-5", "7,8"]
  lists[each(0..3)] = each("0", "41", "5-2", "2,", "two")
  scenarios.run(print_order, autostart: false, () => {
    refusal = run_command(lists.map(list => "-t {list}").join(" "))
    expect refusal.exit_code == 2 and refusal.stdout == ""
  })
}

test "for the other options, the last wins" with scenarios {
  scenarios.run(print_order, autostart: false, () => {
    run = run_command("--up-to 5 -s 8x8 -l easy --seed 1 --up-to 9 -s 7x6 -l hard --seed 2")
    expect run.stdout == "2 3 4 5\n-t 2-5 --up-to 9 -s 7x6 -l hard --seed 2\n"
  })
}

test "the last --from wins, and is given in the key's options unless it's 1" with scenarios {
  scenarios.run(print_order, autostart: false, () => {
    expect run_command("--from 13 --from 12 -s 8x8").stdout
      == "2 3 4 5\n-t 2-5 --from 12 --up-to 12 -s 8x8 -l medium --seed 0\n"
    expect run_command("--from 3 --from 1") == run_command("")
  })
}

test "a --from below 1 or above --up-to exits with 2, and is named" with scenarios {
  options = each("--from 0", "--from -1", "--from x", "--from 13", "-t 6-9 --from 7 --up-to 6")
  scenarios.run(print_order, autostart: false, () => {
    refusal = run_command(options)
    expect refusal.exit_code == 2 and refusal.stdout == "" and refusal.stderr.contains("--from")
  })
}

test "facts add up, whatever their order, and give the times tables if there's no -t"
    with scenarios {
  options =
    each("--facts 3x12,6x7,6x10,7x8", "--facts 8x7,10x6 --facts 7x6,7x8 --facts 12x3,6x7,8x7")
  scenarios.run(print_order, autostart: false, () => {
    rest = "--up-to 12 --facts 3x12,6x7,6x10,7x8 -s 30x30 -l medium --seed 0\n"
    expect run_command("{options} -s 30x30").stdout == "3 6 7 8 10 12\n-t 3,6-8,10,12 {rest}"
    expect run_command("{options} -s 30x30 -t 3,6,7").stdout == "3 6 7\n-t 3,6,7 {rest}"
  })
}

test "reads a list of facts with numbers from 1 to 40" {
  expect FactList.read("40x1, 7x8")?.facts.map(each => each.fact) == [Fact(1, 40), Fact(7, 8)]
  expect FactList.read(
    each(
      "",
      "7",
      "7x",
      "x8",
      "7x8,",
      ",7x8",
      "7x8x9",
      "7*8",
      "0x8",
      "7x-8",
      "41x2",
      "2x41",
      "6-7x8",
    )
  ) is none
}

test "facts that can't be had exit with 2, and are given as they were typed" with scenarios {
  (options, wanted) = each(
    ("--facts 7x8 --facts 7by8 --facts 6x7", "--facts must be"),
    ("--facts 2x3,2x4,2x5,3x3 --facts 3x4,3x5,4x5", "--facts has more than six"),
    ("--facts 2x3,1x1", "--facts has 1x1,"),
    ("-t 2-5 --facts 8x7 --facts 3x4", "--facts has 8x7,"),
    ("-t 7 --from 3 --facts 7x8,2x7", "--facts has 2x7,"),
    ("--facts 14x013", "--facts has 14x013,"),
  )

  scenarios.run(print_order, autostart: false, () => {
    refusal = run_command(options)
    expect refusal.exit_code == 2 and refusal.stdout == "" and refusal.stderr.contains(wanted)
  })
}

test "a fact is ordered just when one way round is in its times table, and it isn't 1x1"
    with scenarios {
  (a, b) = (each(1..=6), each(1..=6))
  from = each(1, 3)
  scenarios.run(print_order, autostart: false, () => {
    is_allowed = (a is 1 | 4 and from <= b <= 5) or (b is 1 | 4 and from <= a <= 5)
    run = run_command("-t 1,4 --from {from} --up-to 5 --facts {a}x{b}")
    expect run.exit_code == if is_allowed and a * b > 1 { 0 } else { 2 }
  })
}

test "the last --blank wins, and is given in the key's options unless it's 0" with scenarios {
  scenarios.run(print_order, autostart: false, () => {
    expect run_command("--blank 5 --blank 3 -s 8x8").stdout
      == "2 3 4 5\n-t 2-5 --up-to 12 -s 8x8 -l medium --blank 3 --seed 0\n"
    expect run_command("--blank 3 --blank 0") == run_command("")
  })
}

test "a --blank that isn't a whole number from 0 up exits with 2, and is named" with scenarios {
  options = each("--blank -1", "--blank three", "--blank 1.5", "--blank 2,3", "--blank=", "--blank")
  scenarios.run(print_order, autostart: false, () => {
    refusal = run_command(options)
    expect refusal.exit_code == 2 and refusal.stdout == "" and refusal.stderr.contains("--blank")
  })
}
