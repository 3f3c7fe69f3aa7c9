// Saves a key and its worksheet in a folder, so that a worksheet is never beside the wrong key.
import io

pub data Sheet { path: Path, svg: Text }

pub type Failure =
  | in_the_way(io.Error)  // Something else has a sheet's name, and may not be replaced.
  | not_saved(io.Error)   // No old sheet was touched.
  // It may have come too late to keep the old sheets. The list has those that are gone.
  | interrupted(io.Error, List<Path>)

pub fn save_both(folder: Path, key: Sheet, worksheet: Sheet, may_replace: Bool) {
  {
    io.make_folders(folder)

    // Another puzzle may have the same hall number, so runs take turns, and the worksheet comes
    // last.
    _lock = io.lock("{folder}/")
    if may_replace { replace_both(folder, key, worksheet) } else { add_missing(key, worksheet) }
  } catch io.Error(cause) {
    if cause.reason is :exists and not may_replace { fail Failure.in_the_way(cause) }
    fail Failure.not_saved(cause)
  }
}

// Both names are checked before either sheet is saved.
fn add_missing(key: Sheet, worksheet: Sheet) {
  (has_key, has_worksheet) = (is_saved(key), is_saved(worksheet))
  if not has_key { io.save_new(key.path, key.svg) }
  if not has_worksheet { io.save_new(worksheet.path, worksheet.svg) }
}

// Returns false if the sheet's name is free, and fails with `exists` if anything else has it.
fn is_saved(sheet: Sheet) -> Bool {
  if not io.exists(sheet.path) { return false }
  is_same = io.stat(sheet.path) is some(found)
    and found.kind is :file
    and found.size == sheet.svg.size
    and io.read(sheet.path) == sheet.svg.bytes
  if not is_same { fail io.error(sheet.path, :exists) }

  // The run that saved it may have been killed before the name would survive a power cut.
  io.sync_parent(sheet.path)
  true
}

// Which of the sheets' names were taken before a replacement.
data OldSheets { had_key: Bool, had_worksheet: Bool }

// Keeps the old pair unless the new key gets into its place.
fn replace_both(folder: Path, key: Sheet, worksheet: Sheet) {
  // No sheet is moved until both new ones have been written.
  claim before io.rename(_, _, _) {
    io.stage(data: key.svg.bytes) returned _ and io.stage(data: worksheet.svg.bytes) returned _
  }

  old_sheets = OldSheets {
    had_key: check_old_key(key.path),
    had_worksheet: check_old_worksheet(worksheet.path),
  }

  scratch = Scratch(folder)
  scratch.remove_leftovers()
  scratch.write(key, worksheet) catch e {
    scratch.clear()
    fail e
  }

  scratch.move_in(key, worksheet, old_sheets) catch cause {
    lost = scratch.recover(key, worksheet, old_sheets)
    scratch.clear()
    fail Failure.interrupted(cause, lost)
  }

  scratch.clear()
}

// Returns false if the name is free, and fails unless it's a file that this user may write.
fn check_old_key(path: Path) -> Bool {
  found = io.stat_no_follow(path) else return false
  match found.kind {
    :file => _ = io.open_to_write(path, create: false)
    :folder => fail io.error(path, :is_folder)
    :link => fail io.error(path, :link)
    else => fail io.error(path, :not_file)
  }

  true
}

// Returns false if the name is free, and fails if it's a folder with something in it.
fn check_old_worksheet(path: Path) -> Bool {
  found = io.stat_no_follow(path) else return false
  if found.kind is :folder and not io.list_names(path).is_empty() {
    fail io.error(path, :not_empty)
  }

  true
}

// Hidden names in the sheets' folder. Runs take turns there, so they can all use the same ones.
data Scratch { new_key: Path, new_worksheet: Path, old_worksheet: Path }

fn Scratch.new(folder: Path) -> Scratch {
  Scratch {
    new_key: "{folder}/.banquet-new-key",
    new_worksheet: "{folder}/.banquet-new-worksheet",
    old_worksheet: "{folder}/.banquet-old-worksheet",
  }
}

fn Scratch.paths(self) -> List<Path> { [@new_key, @new_worksheet, @old_worksheet] }

// What a killed run left has to go, or it could be taken for this run's.
fn Scratch.remove_leftovers(self) {
  for path in @paths() {
    if io.exists(path) { io.remove(path) }
  }
}

// The new key gets the old one's permissions, and the new worksheet those of any new file.
fn Scratch.write(self, key: Sheet, worksheet: Sheet) {
  io.stage(key.path, key.svg, at: @new_key) catch e { fail key.error(e) }
  io.stage(@new_worksheet, worksheet.svg, at: @new_worksheet) catch e { fail worksheet.error(e) }
}

// The old worksheet leaves first and the new one comes last, so neither is beside the wrong key.
fn Scratch.move_in(self, key: Sheet, worksheet: Sheet, old_sheets: OldSheets) {
  if old_sheets.had_worksheet { io.rename(worksheet.path, @old_worksheet) }
  io.rename(@new_key, key.path) catch e { fail key.error(e) }
  io.rename(@new_worksheet, worksheet.path) catch e { fail worksheet.error(e) }
}

// After `move_in` has failed, puts the old worksheet back if its key is still there. Returns the
// old sheets that are gone.
fn Scratch.recover(self, key: Sheet, worksheet: Sheet, old_sheets: OldSheets) -> List<Path> {
  // A rename that failed may still have happened, so look at where things are.
  is_key_kept = is_surely_there(@new_key)
  if is_key_kept and old_sheets.had_worksheet and not is_surely_there(worksheet.path) {
    io.rename(@old_worksheet, worksheet.path) catch _ {}
  }

  is_worksheet_kept = is_key_kept and is_surely_there(worksheet.path)
  var lost = List<Path>()
  if old_sheets.had_key and not is_key_kept { lost.push(key.path) }
  if old_sheets.had_worksheet and not is_worksheet_kept { lost.push(worksheet.path) }
  lost
}

// What can't be removed now is left for the next run, and doesn't change how this one ends.
fn Scratch.clear(self) {
  for path in @paths() {
    io.remove(path) catch _ {}
  }
}

// The teacher knows a sheet by its own name, and not by its hidden one.
fn Sheet.error(self, cause: io.Error) -> io.Error { io.error(@path, cause.reason) }

fn is_surely_there(path: Path) -> Bool {
  io.exists(path) catch _ { false }
}
