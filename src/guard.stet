// Keeps --out from overwriting the table, even if files are moved while the film is being made.
import file_details
import io
import ./strip

const would_overwrite = "--out would overwrite the table"
const may_overwrite = "--out isn't an earlier film, and may be where the table came from"

// How the file at --out could be the table.
pub table Threat     | message: Str {
  same_file          | would_overwrite  // The table's path leads to it too, perhaps by a link.
  moved_here         | would_overwrite  // It's the file that the table was read from.
  moved_across_disks | may_overwrite    // That makes a new file, which nothing ties to the old one.
  fed_the_input      | may_overwrite    // A pipe or standard input doesn't say which file fed it.
}

// Remembers the files as they were before the table was read.
pub type Guard {
  table_path: Path?,         // none for standard input
  table_at_start: io.Stat?,  // none if the table has no file of its own
  out_at_start: io.Stat?,
}

// This has to be called before the table is read.
pub fn Guard.watch(table_path: Path?, out: Path?) -> Guard {
  Guard { table_path, table_at_start: own_file(table_path), out_at_start: look_at(out) }
}

// Returns how saving to `out` could now overwrite the table, or none if it's safe.
pub fn Guard.threat(self, out: Path) -> Threat? {
  table_now = look_at(@table_path)
  out_now = try io.stat(out)
  if table_now is some(file) and file.is_same_file(out_now) { return :same_file }

  suspected = try @suspicion(table_now, out_now)
  if could_hold_a_table(out, out_now) { suspected } else { none }
}

// Returns how --out may be the table, though the table's path doesn't lead there.
fn Guard.suspicion(self, table_now: io.Stat?, out_now: io.Stat) -> Threat? {
  original = @table_at_start else return :fed_the_input
  if original.is_same_file(out_now) { return :moved_here }

  // A move from another disk changes both the file that it leaves and the one that it makes.
  have_both_changed = table_now != original and @out_at_start != out_now
  if have_both_changed { :moved_across_disks } else { none }
}

// A pipe can make a table of nearly anything, so only a film or an empty file is ruled out.
fn could_hold_a_table(path: Path, file: io.Stat) -> Bool {
  if file.kind is not :file or file.size == 0 { return false }
  io.open(path).read_exact(0, strip.film_start.size) != strip.film_start.bytes
}

// A file that's in no folder is only a copy, as a shell makes for a here-document.
fn own_file(table_path: Path?) -> io.Stat? {
  path = try table_path
  file = try io.stat(path)
  links = file_details.metadata(path, follow: true)?.links else 0
  if file.kind is :file and links > 0 { file } else { none }
}

fn look_at(path: Path?) -> io.Stat? { io.stat(try path) }
