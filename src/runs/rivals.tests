// Helpers for the tests in which two puzzles want the same file names.
import server/scenarios { read_file, run_command }
import ../read_back
import ./helpers { both_sheets, saved_file, saved_key, saved_worksheet, sheet_names }

// Two quick puzzles that have the same hall number.
pub const rival_commands: List<Text> = [
  "-t 2 -s 6x6 -l easy --seed 4",
  "-t 2,3 -s 6x7 -l easy --seed 4",
]

pub const rival_names: List<Text> = sheet_names(4)

// Saves the second of the rival puzzles in wanted/, and the first in rival/.
pub fn save_both_rivals() {
  expect run_command("{rival_commands[1]} -o wanted").exit_code == 0
  expect run_command("{rival_commands[0]} -o rival").exit_code == 0
}

pub fn wanted(name: Str) -> Text { saved_file("wanted/{name}") }

pub fn has_sheets_from(folder: Str) -> Bool {
  both_sheets(4) == [saved_key(4, folder), saved_worksheet(4, folder)]
}

pub fn expect_any_worksheet_to_have_its_key() {
  worksheet_svg = read_file("hall-4-worksheet.svg") else return
  (handed_out, solved) = (read_back.plan_in(worksheet_svg), read_back.plan_in(saved_key(4)))
  expect handed_out.room == solved.room and Set.of(handed_out.clues) == Set.of(solved.clues)
}
