// Whether a file that a run would replace is somebody's survey.
import io
import ./survey { Column }

fn is_gravity(heading: Str) -> Bool { survey.column_name(heading) == Column.gravity.name }

// A stray quote or a lone CR gets a survey rejected, but it's still worth keeping. Its quotes can't
// be trusted, so every comma and CR ends a cell.
fn has_gravity_cell(malformed_line: Str) -> Bool {
  malformed_line.split_in(ascii_set(",\r")).any(cell => is_gravity(cell.trim().trim_chars("\"")))
}

// Whether `path` is an ordinary file whose headings include a gravity column. It's read no further
// than those, since an old plot may be huge, and a pipe or a device isn't read at all.
pub fn holds_stations(path: Path) -> Bool {
  if io.stat(path)?.kind is not some(:file) { return false }

  var input = io.reader(path)
  while input.read_line() is some(bytes) {
    line = bytes.utf8_lossy()
    match survey.read_line(line) {
      :skipped => {}
      :row(headings) => return headings.any(heading => is_gravity(heading))
      :malformed(_) => return has_gravity_cell(line)
    }
  }

  false
}
