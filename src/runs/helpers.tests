// Helpers for the tests that run the real main: what a run printed, and the sheets that it saved.
import server/scenarios { CommandResult, read_file }
import ../main
import ../read_back

pub fn with_tool(scene: fn()) { scenarios.run(main.main, autostart: false, scene) }

pub fn sheet_names(seed: Int) -> List<Text> { ["hall-{seed}-key.svg", "hall-{seed}-worksheet.svg"] }

// What has the key's name and the worksheet's, if anything does.
pub fn both_sheets(seed: Int, folder: Str = ".") -> List<Text?> {
  sheet_names(seed).map(name => read_file("{folder}/{name}"))
}

pub fn saved_file(path: Str) -> Text { read_file(path) else panic("it was saved") }

pub fn saved_key(seed: Int, folder: Str = ".") -> Text {
  saved_file("{folder}/hall-{seed}-key.svg")
}

pub fn saved_worksheet(seed: Int, folder: Str = ".") -> Text {
  saved_file("{folder}/hall-{seed}-worksheet.svg")
}

// What a run that saves its sheets gives. The `notes` are the lines that only some orders get.
pub fn success(seed: Int, census: Str, level: Str, notes: [Str] = []) -> CommandResult {
  var stdout = "Hall {seed}: {census}\nLevel: {level} to eliminate\n"
  for note in notes { stdout.add("{note}\n") }
  for name in sheet_names(seed) { stdout.add("Saved {name}\n") }
  CommandResult { stdout }
}

pub fn expect_no_puzzle(run: CommandResult, advice: Str) {
  expect run.exit_code == 1 and run.stdout == "" and run.stderr.contains(advice)
}

// The run was refused because of one of these files.
pub fn expect_in_the_way(run: CommandResult, names: [Str]) {
  expect run.exit_code == 3 and run.stdout == ""
  expect names.any(name => run.stderr.contains(name))
  expect ["--replace", "--out", "--seed"].all(option => run.stderr.contains(option))
}

// Each table has one label: a times table, then a number from `from` to `up_to`, then any product.
pub fn expect_labels(answer_key: Str, times_tables: [Int], from: Int, up_to: Int) {
  tables = read_back.tables_in(answer_key)
  labels = read_back.elements(answer_key, "label")
  expect labels.size == tables.size
  for rect in tables {
    label =
      labels.first_where(text => rect.covers(read_back.square_of(text))) else panic("it's labeled")
    numbers = read_back.numbers_in(read_back.content(label))
    expect times_tables.has(numbers[0]) and from <= numbers[1] <= up_to
    expect numbers[..2].sorted() == [rect.width(), rect.height()].sorted()
    expect numbers[2..].all(product => product == rect.area())
  }
}
