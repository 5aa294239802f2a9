// Writes a puzzle and its key, or a book and its keys.
//
// Two names may lead to one place, and then one file would be lost to the other. That's looked for
// at three moments, since each shows something that the others can't:
// - `find_book_clash` looks before a book's plan is read, and covers the plan and the list too.
// - `refuse_same_place` looks just before the puzzle is written. A single puzzle has had no earlier
//   look, and a book's files may have changed during the search.
// - `remove_puzzle_if_shared` looks just after, since names can only be compared once there's a
//   file.
import file_details
import io
import unix { FileInfo }

const standard_output: Path = "/dev/stdout"

pub type Failure =
  | same_place
  | unwritten(io.Error)  // the key hasn't been touched
  | lost_key(io.Error)   // the puzzle has been written, and then its key failed

// Writes the puzzle to `out`, or prints it, and then the key if it's wanted. Each text is made only
// when it's needed.
pub fn save(out: Path?, key: Path?, puzzle_text: fn() -> Text, key_text: fn() -> Text) {
  {
    if key is some(path) {
      refuse_same_place(out else standard_output, path)
      check_can_save(path)
    }

    io.save_or_print(out, add => add(puzzle_text()))
  } catch io.Error(reason) {
    fail Failure.unwritten(reason)
  }

  key_path = key else return
  text = key_text()
  {
    if out is some(path) { remove_puzzle_if_shared(path, key_path) }
    write_key(key_path, text)
  } catch io.Error(reason) {
    fail Failure.lost_key(reason)
  }
}

// Names the first two of a book's places that are the same, if any are. This can't wait until the
// plan has been read, since reading from the list's own pipe would never end.
pub fn find_book_clash(plan: Path, out: Path, key: Path?) -> (Str, Str)? {
  var places: List<(Str, Path)> = [("--book", plan), ("--out", out)]
  if key is some(path) { places.push(("--key", path)) }
  places.push(("the printed list", standard_output))
  for at, (name, path) in places {
    for (earlier_name, earlier) in places[..at] {
      if io.is_same_file(earlier, path) { return (earlier_name, name) }
    }
  }

  none
}

// A printed puzzle has a place too, as standard output may be going to a file.
fn refuse_same_place(puzzle: Path, key: Path) {
  if io.is_same_file(puzzle, key) { fail Failure.same_place }
}

// If the puzzle that was just saved is where the key would go, removes it and fails. Nothing older
// is lost, because `refuse_same_place` would have caught a file that was there before.
fn remove_puzzle_if_shared(puzzle: Path, key: Path) {
  if not io.is_same_file(puzzle, key) { return }

  io.remove(file_details.resolve_link(puzzle))
  fail Failure.same_place
}

type OnlyTrying {}

// Begins a save and drops it, so it fails as a real one would but changes nothing.
fn check_can_save(path: Path) {
  // A named pipe's reader would take that for the whole page, so one that would open is left alone.
  is_pipe = io.stat(path)?.kind == :pipe
  if is_pipe and FileInfo.check_access(path, :write) is not :failed(_) { return }

  io.save_or_print(path, _ => fail OnlyTrying {}) catch OnlyTrying(_) {}
}

fn write_key(key: Path, text: Str) {
  // If the reader of standard output has gone, `save_or_print` ends the program without a word.
  if io.stat(key)?.kind is some(:pipe | :socket) and io.is_same_file(standard_output, key) {
    io.write_stdout(text)
  } else {
    io.save_or_print(key, add => add(text))
  }
}
