// A chapter that \includeonly leaves out never gets its .aux file, however often LaTeX is run.
import ./complaints { Complaint }
import ./entries { Entry }
import ./nesting { Position, Trace, Visit }
import ./paths

// Returns the files that are open, from the innermost out.
fn open_files(position: Position, visits: [Visit]) -> List<Text> {
  var open = List<Text>(), next = position.visit
  while next is some(at) {
    open.push(visits[at].path)
    next = visits[at].outer.visit
  }

  open
}

// Whether `path` is how TeX may print the file that the document calls `name`.
fn is_path_of(path: Str, name: Str, main_file: Str) -> Bool {
  if path == name { return true }
  folder = main_file.trim_suffix(paths.base_name(main_file))
  if not folder.is_empty() and path.strip_prefix(folder) is some(rest) { return rest == name }
  paths.is_absolute(path) and paths.origin(path) == :own and path.ends_with("/{name}")
}

// Turns each "No file X.aux." that's about such a chapter into an ordinary warning.
pub fn mark_left_out(
  take found: List<Complaint>,
  entries: [Entry],
  files: Trace,
) -> List<Complaint> {
  by_base_name = files.visits.map(visit => visit.path).group_by(path => "{paths.base_name(path)}")
  for edit complaint in found {
    if entries[complaint.entry].role != :start(:missing_file) { continue }
    missing = paths.tidy(complaint.message.trim_prefix("No file ").trim_suffix("."))
    chapter = missing.strip_suffix(".aux") else continue
    open = open_files(files.positions[complaint.entry], files.visits)
    if not open.any(path => paths.extension(path) == "aux" and path != missing) { continue }

    source = "{chapter}.tex"
    is_typeset = by_base_name.get(paths.base_name(source)) is some(namesakes)
      and namesakes.any(path => is_path_of(path, source, open[open.size - 1]))
    if is_typeset { continue }
    complaint = Complaint {
      kind: :warning,
      subject: "{chapter} seems to be left out of this run, so references to it can't be settled yet.",
      message: complaint.message,
      entry: complaint.entry,
    }
  }

  found
}
