// Replaces a key and its worksheet, and keeps the old pair unless the new key gets into its place.
import io

pub data Sheet { path: Path, svg: Text }

// A failure that may have come too late to keep the old sheets. `lost` has those that are gone.
pub data Interrupted { cause: io.Error, lost: List<Path> }

// Hidden names in the sheets' folder. Runs take turns there, so they can all use the same ones.
data Scratch { new_key: Path, new_worksheet: Path, old_worksheet: Path }

fn Scratch.paths(self) -> List<Path> { [@new_key, @new_worksheet, @old_worksheet] }

// The caller holds the folder's lock.
pub fn replace_both(folder: Path, key: Sheet, worksheet: Sheet) {
  // No sheet is moved until both new ones have been written.
  claim before io.rename(_, _, _) {
    io.stage(data: key.svg.bytes) returned _ and io.stage(data: worksheet.svg.bytes) returned _
  }

  (had_key, had_worksheet) = (check_old_key(key.path), check_old_worksheet(worksheet.path))
  scratch = Scratch {
    new_key: "{folder}/.banquet-new-key",
    new_worksheet: "{folder}/.banquet-new-worksheet",
    old_worksheet: "{folder}/.banquet-old-worksheet",
  }

  // What a killed run left has to go, or it could be taken for this run's.
  for path in scratch.paths() {
    if io.exists(path) { io.remove(path) }
  }

  scratch.write(key, worksheet) catch e {
    scratch.clear()
    fail e
  }

  // The old worksheet leaves first and the new one comes last, so neither is beside the wrong key.
  {
    if had_worksheet { io.rename(worksheet.path, scratch.old_worksheet) }
    io.rename(scratch.new_key, key.path) catch e { fail key.error(e) }
    io.rename(scratch.new_worksheet, worksheet.path) catch e { fail worksheet.error(e) }
  } catch cause {
    // A rename that failed may still have happened, so look at where things are.
    is_key_kept = is_surely_there(scratch.new_key)
    if is_key_kept and had_worksheet and not is_surely_there(worksheet.path) {
      io.rename(scratch.old_worksheet, worksheet.path) catch _ {}
    }

    is_worksheet_kept = is_key_kept and is_surely_there(worksheet.path)
    scratch.clear()
    var lost = List<Path>()
    if had_key and not is_key_kept { lost.push(key.path) }
    if had_worksheet and not is_worksheet_kept { lost.push(worksheet.path) }
    fail Interrupted { cause, lost }
  }

  scratch.clear()
}

// Returns false if the name is free, and fails unless it's a file that this user may write.
fn check_old_key(path: Path) -> Bool {
  found = io.stat_no_follow(path) else return false
  match found.kind {
    :file => _ = io.open_to_write(path, create: false)
    :folder => fail io.error(path, :is_folder)
    :link => fail io.error(path, :link)
    else => fail io.error(path, :not_file)
  }

  true
}

// Returns false if the name is free, and fails if it's a folder with something in it.
fn check_old_worksheet(path: Path) -> Bool {
  found = io.stat_no_follow(path) else return false
  if found.kind is :folder and not io.list_names(path).is_empty() {
    fail io.error(path, :not_empty)
  }

  true
}

// The new key gets the old one's permissions, and the new worksheet those of any new file.
fn Scratch.write(self, key: Sheet, worksheet: Sheet) {
  io.stage(key.path, key.svg, at: @new_key) catch e { fail key.error(e) }
  io.stage(@new_worksheet, worksheet.svg, at: @new_worksheet) catch e { fail worksheet.error(e) }
}

// What can't be removed now is left for the next run, and doesn't change how this one ends.
fn Scratch.clear(self) {
  for path in @paths() {
    io.remove(path) catch _ {}
  }
}

// The teacher knows a sheet by its own name, and not by its hidden one.
fn Sheet.error(self, cause: io.Error) -> io.Error { io.error(@path, cause.reason) }

fn is_surely_there(path: Path) -> Bool {
  io.exists(path) catch _ { false }
}
