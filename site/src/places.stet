// Assigns each complaint to the file that someone should open.
import ./complaints { Complaint, Place }
import ./entries { Entry }
import ./helper_files
import ./last_paragraphs
import ./messages
import ./nested_places { by_nesting, in_package, is_outside_packages }
import ./nesting { Position, Trace, Visit }
import ./open_environments
import ./openings
import ./paths
import ./pdf_driver
import ./phrases
import ./run_ends

// Whether an error's path looks whole, or else names a file that the log opens. One with no root
// may be the end of another, unless it has a folder and the log has lost whatever was open.
fn is_known_path(printed: Str, visits: [Visit], position: Position) -> Bool {
  looks_whole = paths.is_rooted(printed.trim_prefix("\""))
    or (position.visit is none and paths.tidy(printed).has('/'))
  if looks_whole and paths.leading_name(printed) == printed { return true }
  path = paths.without_spaces(paths.tidy(printed))
  visits.any(visit => paths.without_spaces(visit.path) == path)
}

// Finds the place of an error that names its own file, which is better evidence than the nesting.
fn by_name(visits: [Visit], position: Position, printed: Str, line: Int) -> Place {
  (file, nested) = (paths.tidy(printed), by_nesting(visits, position, none))
  named = if paths.origin(file) == :library {
    in_package(nested, file, line)
  } else {
    Place { file, line, chapter: if nested.file == file { nested.chapter } else { none } }
  }

  if is_known_path(printed, visits, position) {
    named
  } else {
    Place { ..named, doubt: :unknown_path }
  }
}

// TeX says these as it finishes, after the main file has closed.
const afterwords: List<Text> = ["pdfTeX warning (dest)", "pdfTeX error", `(\end occurred `]

fn is_from_xdvipdfmx(complaint: Complaint) -> Bool {
  complaint.kind == :error and pdf_driver.is_xdvipdfmx_error(complaint.message)
}

fn is_about_whole_document(complaint: Complaint, position: Position) -> Bool {
  is_afterword =
    complaint.kind is :error | :warning and position.visit is none and complaint.place.line is none
  complaint.kind is :rerun | :bibliography | :index | :duplicate_label
    or is_from_xdvipdfmx(complaint)
    or (is_afterword
      and (run_ends.is_stop(complaint.message)
        or afterwords.any(start => complaint.message.starts_with(start))))
}

spec fn names_her_file(first: Entry) -> Bool {
  first.role == :start(:error)
    and openings.read_error_line(first.text)?.named is some((file, _))
    and paths.origin(paths.tidy(file)) != :library
}

// A file is only given as certain if the nesting is, or an error names it. Only some kinds of
// complaint can be about the whole document, so the rest are uncertain if they have no file.
pub spec fn keeps_doubt(complaint: Complaint, first: Entry, position: Position) -> Bool {
  if complaint.place.doubt is not none { return true }
  if complaint.place.file is not none { return position.doubt is none or names_her_file(first) }
  match complaint.kind {
    :rerun | :bibliography | :index | :duplicate_label => true
    :error | :warning =>
      position.visit is none or first.role == :start(:missing_file) or is_from_xdvipdfmx(complaint)
    else => false
  }
}

// Where a file of hers is open, that's the one that's given, unless an error says otherwise or a
// box may be from the file that closed last.
pub spec fn is_in_open_file(
  complaint: Complaint,
  first: Entry,
  position: Position,
  visits: [Visit],
) -> Bool {
  (some(file), some(at)) = (complaint.place.file, position.visit) else return true
  open = visits.get(at) else return true
  file == open.path
    or paths.origin(open.path) == :library
    or names_her_file(first)
    or complaint.message.starts_with("File ended while")
    or complaint.message.starts_with(`Incomplete \if`)
    or open_environments.read_left_open(complaint) is not none
    or (first.role == :start(:hbox)
      and complaint.place.doubt is not none
      and position.last_closed is some(closed)
      and visits.get(closed)?.path == file)
}

// An \if may also be cut short in the middle of a file, by a command that can't be skipped.
fn is_about_ended_file(complaint: Complaint, above: [Entry]) -> Bool {
  complaint.message.starts_with("File ended while")
    or (complaint.message.starts_with(`Incomplete \if`)
      and above.last_where(entry => not entry.text.is_blank())?.text.ends_with(")") == true)
}

// TeX only says this after it has closed the file at fault, and shows a line of the outer one.
fn in_ended_file(complaint: Complaint, visits: [Visit], position: Position) -> Place {
  ended = by_nesting(
    visits,
    Position { ..position, visit: position.last_closed },
    phrases.number_after(complaint.message, "ignored after line "),
  )

  // A listing lies within one chapter, which can't be said of any other file.
  if ended.listing is none { Place { ..ended, chapter: none } } else { ended }
}

// Finds the place that the log gives for a complaint, before a box or an environment is moved.
fn locate(complaint: Complaint, entries: [Entry], files: Trace) -> Place {
  spec placed = Complaint { ..complaint, place: result }
  spec at = complaint.entry
  claim keeps_doubt(placed, entries[at], files.positions[at])
  claim is_in_open_file(placed, entries[at], files.positions[at], files.visits)
  claim result.chapter is none or result.chapter == files.positions[at].chapter
  claim is_outside_packages(result)

  (first, position) = (entries[complaint.entry], files.positions[complaint.entry])
  if is_about_whole_document(complaint, position) { return Place {} }
  if is_about_ended_file(complaint, entries[..complaint.entry]) {
    return in_ended_file(complaint, files.visits, position)
  }

  if first.role == :start(:error)
      and openings.read_error_line(first.text)?.named is some((printed, line)) {
    return by_name(files.visits, position, printed, line)
  }

  by_nesting(files.visits, position, complaint.place.line)
}

// Returns the index after the last entry of the message that begins at `start`.
pub fn message_end(entries: [Entry], start: Int) -> Int {
  rest = entries[start + 1..]
  start
    + 1
    + (rest.find_where(entry => entry.role is :chatter | :likely_chatter | :start(_))
      else rest.size)
}

// Whether a complaint agrees with the line of the log that it's said to come from.
pub spec fn is_faithful(complaint: Complaint, entries: [Entry], files: Trace) -> Bool {
  (some(first), some(position)) =
    (entries.get(complaint.entry), files.positions.get(complaint.entry)) else return false
  first.role.begins_complaint()
    and messages.is_from_latex(complaint)
    and (complaint.kind == :error) == (first.role == :start(:error))
    and (complaint.kind == :index or not messages.misses_index(first))
    and keeps_doubt(complaint, first, position)
    and is_in_open_file(complaint, first, position, files.visits)
    and open_environments.is_at_begin(complaint, position, files.visits)
    and is_outside_packages(complaint.place)
    and (complaint.place.chapter is none or complaint.place.chapter == position.chapter)
}

pub spec fn is_in_log_order(complaints: [Complaint]) -> Bool {
  every later in 0..complaints.size {
    every earlier in 0..later { complaints[earlier].entry < complaints[later].entry }
  }
}

pub fn find_complaints(entries: [Entry], found: Trace) -> List<Complaint> {
  claim every complaint in result {
    is_faithful(complaint, entries, found) and complaint.cause is none
  }

  claim is_in_log_order(result)
  claim every at, entry in entries {
    if entry.role.begins_complaint() { result.any(complaint => complaint.entry == at) }
  }

  job = helper_files.find_job(entries, found.visits)
  after_close = last_paragraphs.find_boxes_after_close(entries, found.positions)
  var located = List<Complaint>()
  for at, entry in entries {
    if entry.role is not :start(_) { continue }
    var complaint = messages.read_message(entries[at..message_end(entries, at)]) else continue
    complaint.entry = at
    complaint.inner_run = entry.inner_run
    if messages.runaway_text(entries[..at]) is some(text) { complaint.excerpt = text }

    complaint.place = locate(complaint, entries, found)
    last_paragraphs.move_box(edit complaint, entry, found, after_close)
    open_environments.move_to_begin(edit complaint, entries, found)
    complaint.is_in_helper = helper_files.is_helper(complaint.place.file else "", job)
    located.push(complaint)
  }

  located
}
