// A chapter that \includeonly leaves out never gets its .aux file, however often LaTeX is run.
import ./complaints { Complaint }
import ./entries { Entry }
import ./helper_files { read_missing_aux }
import ./nesting { Position, Trace, Visit }
import ./paths

// Returns the files that are open, from the innermost out.
fn open_files(position: Position, visits: [Visit]) -> List<Text> {
  claim if position.visit is some(at) and visits.get(at) is some(innermost) {
    result.first() == innermost.path
  }

  var open = List<Text>(), next = position.visit
  while next is some(at) {
    invariant if open.is_empty() {
      next == position.visit
    } else {
      position.visit is some(innermost) and open.first() == visits.get(innermost)?.path
    }

    open.push(visits[at].path)
    next = visits[at].outer.visit
  }

  open
}

// Whether `path` is how TeX may print the file that the document calls `name`.
fn is_path_of(path: Str, name: Str, main_file: Str) -> Bool {
  claim if result { path.ends_with(name) }
  claim if path == name { result }

  if path == name { return true }
  folder = main_file.trim_suffix(paths.base_name(main_file))
  if not folder.is_empty() and path.strip_prefix(folder) is some(rest) { return rest == name }
  paths.is_absolute(path) and paths.origin(path) == :own and path.ends_with("/{name}")
}

fn is_other_aux(path: Str, chapter: Str) -> Bool {
  paths.extension(path) == "aux" and path != "{chapter}.aux"
}

// Whether an .aux file misses a chapter's own at this entry, and nothing by that name is typeset.
pub spec fn is_left_out(entries: [Entry], at: Int, files: Trace) -> Bool {
  (some(entry), some(position)) = (entries.get(at), files.positions.get(at)) else return false
  (some(chapter), some(visit)) = (read_missing_aux(entry), position.visit) else return false
  files.visits.get(visit) is some(open)
    and is_other_aux(open.path, chapter)
    and every other in files.visits { not other.path.ends_with("{chapter}.tex") }
}

// Whether this entry misses a chapter's .aux file, and the run doesn't open it by that very name.
pub spec fn may_be_left_out(entries: [Entry], at: Int, files: Trace) -> Bool {
  entries.get(at) is some(entry)
    and read_missing_aux(entry) is some(chapter)
    and every other in files.visits { other.path != "{chapter}.tex" }
}

// The paths that a run opens, by their base names.
type Namesakes = Map<Text, List<Visit>>

fn base_name_of(visit: Visit) -> Text { paths.base_name(visit.path) }

fn find_left_out(entries: [Entry], at: Int, files: Trace, namesakes: Namesakes) -> Text? {
  proved require every name, group in namesakes {
    group == files.visits.filter(visit => base_name_of(visit) == name)
  }

  proved require every visit in files.visits { namesakes.has(base_name_of(visit)) }
  claim if is_left_out(entries, at, files) { result is not none }
  claim if result is not none { may_be_left_out(entries, at, files) }

  chapter = try read_missing_aux(entries[at])
  open = open_files(files.positions[at], files.visits)
  if not open.any(path => is_other_aux(path, chapter)) { return none }

  source = "{chapter}.tex"
  is_typeset = namesakes.get(paths.base_name(source)) is some(group)
    and group.any(visit => is_path_of(visit.path, source, open[open.size - 1]))
  if is_typeset { none } else { chapter }
}

spec fn is_plain_warning(after: Complaint, before: Complaint) -> Bool {
  after == Complaint {
    kind: :warning,
    subject: after.subject,
    message: before.message,
    entry: before.entry,
  }
}

// Turns each "No file X.aux." that's about such a chapter into an ordinary warning.
pub fn mark_left_out(
  take found: List<Complaint>,
  entries: [Entry],
  files: Trace,
) -> List<Complaint> {
  claim result.size == (old found).size
  claim every at, before in old found {
    (result[at] == before and not is_left_out(entries, before.entry, files))
      or (is_plain_warning(result[at], before) and may_be_left_out(entries, before.entry, files))
  }

  namesakes = files.visits.group_by(base_name_of)
  for edit complaint in found {
    chapter = find_left_out(entries, complaint.entry, files, namesakes) else continue
    complaint = Complaint {
      kind: :warning,
      subject: "{chapter} seems to be left out of this run, so references to it can't be settled yet.",
      message: complaint.message,
      entry: complaint.entry,
    }
  }

  found
}
