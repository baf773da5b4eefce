// Assigns each complaint to the file that someone should open.
import ./complaints { Complaint, Listing, Place }
import ./entries { Entry }
import ./helper_files
import ./last_paragraphs
import ./messages
import ./nesting { Position, Trace, Visit }
import ./open_environments
import ./openings
import ./paths
import ./pdf_driver
import ./phrases
import ./run_ends

spec fn is_outside_packages(place: Place) -> Bool {
  file = place.file else return true
  paths.origin(file) != :library
}

// Nobody edits a package, so its complaints go to the nearest file that led to it. A listing's go
// on to one of hers, since code in a heading is also set from the .toc.
fn leave_packages(take place: Place, visits: [Visit], innermost: Int) -> Place {
  claim if place.doubt is not none or result.file is none { result.doubt is not none }
  claim result.chapter == place.chapter
  claim if place.file is none { is_outside_packages(result) }
  claim if visits.get(innermost) is some(open) and paths.origin(open.path) != :library {
    result.file == open.path
  }

  is_listing = paths.is_listing(visits[innermost].path)
  var at = innermost, doubt = place.doubt
  while paths.origin(visits[at].path) == :library
      or (is_listing and paths.origin(visits[at].path) == :generated) {
    doubt = doubt else visits[at].outer.doubt
    at = visits[at].outer.visit else return Place { ..place, doubt: :no_file }
  }

  if not paths.has_extension(visits[at].path) { doubt = doubt else :odd_name }
  Place { ..place, file: visits[at].path, doubt }
}

// Notes the package or the listing that a complaint's line belongs to.
fn in_package(take place: Place, path: Str, line: Int?) -> Place {
  outer = Place { file: place.file, chapter: place.chapter, doubt: place.doubt }
  if paths.is_listing(path) { return Place { ..outer, listing: Listing { path, line } } }
  name = paths.base_name(path)
  Place { ..outer, package: if line is some(number) { "{name}, line {number}" } else { name } }
}

// Finds a place from the nesting alone.
fn by_nesting(visits: [Visit], position: Position, line: Int?) -> Place {
  // Doubt about the nesting is never dropped, and a place with no file is always uncertain.
  claim if position.doubt is not none or result.file is none { result.doubt is not none }

  at = position.visit else return Place { line, doubt: :no_file }
  var place = Place { line, chapter: position.chapter, doubt: position.doubt }
  if paths.origin(visits[at].path) == :library { place = in_package(place, visits[at].path, line) }
  leave_packages(place, visits, at)
}

// Finds the place of an error that names its own file, which is better evidence than the nesting.
fn by_name(visits: [Visit], position: Position, file: Str, line: Int) -> Place {
  nested = by_nesting(visits, position, none)
  if paths.origin(file) == :library { return in_package(nested, file, line) }
  Place { file, line, chapter: if nested.file == file { nested.chapter } else { none } }
}

// Whether an error's path looks whole, or else names a file that the log opens. One with no root
// may be the end of another, unless it has a folder and the log has lost whatever was open.
fn is_known_path(printed: Str, visits: [Visit], position: Position) -> Bool {
  looks_whole = paths.is_rooted(printed.trim_prefix("\""))
    or (position.visit is none and paths.tidy(printed).has('/'))
  if looks_whole and paths.leading_name(printed) == printed { return true }
  path = paths.without_spaces(paths.tidy(printed))
  visits.any(visit => paths.without_spaces(visit.path) == path)
}

// TeX says these as it finishes, after the main file has closed.
const afterwords: List<Text> = ["pdfTeX warning (dest)", "pdfTeX error", `(\end occurred `]

fn is_from_xdvipdfmx(complaint: Complaint) -> Bool {
  complaint.kind == :error and pdf_driver.is_xdvipdfmx_error(complaint.message)
}

fn is_about_whole_document(complaint: Complaint, position: Position) -> Bool {
  is_afterword =
    complaint.kind is :error | :warning and position.visit is none and complaint.place.line is none
  complaint.kind is :rerun | :bibliography | :index | :duplicate_label
    or is_from_xdvipdfmx(complaint)
    or (is_afterword
      and (run_ends.is_stop(complaint.message)
        or afterwords.any(start => complaint.message.starts_with(start))))
}

spec fn names_her_file(first: Entry) -> Bool {
  first.role == :start(:error)
    and openings.read_error_line(first.text)?.named is some((file, _))
    and paths.origin(paths.tidy(file)) != :library
}

// A file is only given as certain if the nesting is, or an error names it. Only some kinds of
// complaint can be about the whole document, so the rest are uncertain if they have no file.
pub spec fn keeps_doubt(complaint: Complaint, first: Entry, position: Position) -> Bool {
  if complaint.place.doubt is not none { return true }
  if complaint.place.file is not none { return position.doubt is none or names_her_file(first) }
  match complaint.kind {
    :rerun | :bibliography | :index | :duplicate_label => true
    :error | :warning =>
      position.visit is none or first.role == :start(:missing_file) or is_from_xdvipdfmx(complaint)
    else => false
  }
}

// Where a file of hers is open, that's the one that's given, unless an error says otherwise or a
// box may be from the file that closed last.
pub spec fn is_in_open_file(
  complaint: Complaint,
  first: Entry,
  position: Position,
  visits: [Visit],
) -> Bool {
  (some(file), some(at)) = (complaint.place.file, position.visit) else return true
  open = visits.get(at) else return true
  file == open.path
    or paths.origin(open.path) == :library
    or names_her_file(first)
    or complaint.message.starts_with("File ended while")
    or complaint.message.starts_with(`Incomplete \if`)
    or open_environments.read_left_open(complaint) is not none
    or (first.role == :start(:hbox)
      and complaint.place.doubt is not none
      and position.last_closed is some(closed)
      and visits.get(closed)?.path == file)
}

// An environment that's left open is at the line of its \begin. It only has a file if she has no
// other that it could be in, and is otherwise uncertain.
spec fn is_at_begin(complaint: Complaint, position: Position, visits: [Visit]) -> Bool {
  (_, line) = open_environments.read_left_open(complaint) else return true
  complaint.place.line == line and match complaint.place.file {
    none => complaint.place.doubt is not none
    some(file) => every at, visit in visits {
      at >= position.visits_so_far or paths.origin(visit.path) != :own or visit.path == file
    }
  }
}

// An \if may also be cut short in the middle of a file, by a command that can't be skipped.
fn is_about_ended_file(complaint: Complaint, above: [Entry]) -> Bool {
  complaint.message.starts_with("File ended while")
    or (complaint.message.starts_with(`Incomplete \if`)
      and above.last_where(entry => not entry.text.is_blank())?.text.ends_with(")") == true)
}

fn locate(
  complaint: Complaint,
  first: Entry,
  above: [Entry],
  follows_close: Bool,
  visits: [Visit],
  position: Position,
) -> Place {
  claim keeps_doubt(Complaint { ..complaint, place: result }, first, position)
  claim is_in_open_file(Complaint { ..complaint, place: result }, first, position, visits)
  claim result.chapter is none or result.chapter == position.chapter
  claim is_outside_packages(result)

  if is_about_whole_document(complaint, position) { return Place {} }

  // TeX only says these after it has closed the file at fault, and shows a line of the outer one.
  if is_about_ended_file(complaint, above) {
    ended = by_nesting(
      visits,
      Position { ..position, visit: position.last_closed },
      phrases.number_after(complaint.message, "ignored after line "),
    )

    // A listing lies within one chapter, which can't be said of any other file.
    return if ended.listing is none { Place { ..ended, chapter: none } } else { ended }
  }

  if first.role == :start(:error)
      and openings.read_error_line(first.text)?.named is some((file, line)) {
    named = by_name(visits, position, paths.tidy(file), line)
    return if is_known_path(file, visits, position) {
      named
    } else {
      Place { ..named, doubt: :unknown_path }
    }
  }

  place = by_nesting(visits, position, complaint.place.line)
  if first.role != :start(:hbox) { return place }
  (from, to) = last_paragraphs.read_range(first) else return place
  if follows_close
      and position.last_closed is some(closed)
      and paths.origin(visits[closed].path) == :own {
    file = visits[closed].path
    if from > to {
      return Place { file, line: from, chapter: position.chapter, doubt: :spans_files }
    }

    return Place { ..place, doubt: :after_close(file) }
  }

  if from > to and place.package is none { Place { ..place, doubt: :spans_files } } else { place }
}

// Finds the \begin of an environment that's left open, and returns none for any other complaint.
fn locate_begin(
  complaint: Complaint,
  stopped: Place,
  has_top: Bool,
  visits: [Visit],
  position: Position,
) -> Place? {
  claim (result is none) == (open_environments.read_left_open(complaint) is none)
  claim if result is some(place) {
    is_at_begin(Complaint { ..complaint, place }, position, visits)
      and is_outside_packages(place)
      and place.chapter is none
      and (position.doubt is none or place.doubt is not none)
  }

  (name, line) = try open_environments.read_left_open(complaint)
  var sources = open_environments.list_sources(visits[..position.visits_so_far])

  // An error may name a file that the log has lost the opening of.
  if stopped.file is some(file) and paths.origin(file) == :own { sources.add(file) }
  if has_top and sources.keys() is [file] {
    return Place { file, line, doubt: by_nesting(visits, position, none).doubt }
  }

  Place { line, doubt: :left_open(name, sources.keys()) }
}

// Returns the index after the last entry of the message that begins at `start`.
pub fn message_end(entries: [Entry], start: Int) -> Int {
  rest = entries[start + 1..]
  start
    + 1
    + (rest.find_where(entry => entry.role is :chatter | :likely_chatter | :start(_))
      else rest.size)
}

// Whether a complaint agrees with the line of the log that it's said to come from.
pub spec fn is_faithful(complaint: Complaint, entries: [Entry], files: Trace) -> Bool {
  (some(first), some(position)) =
    (entries.get(complaint.entry), files.positions.get(complaint.entry)) else return false
  first.role.begins_complaint()
    and messages.is_from_latex(complaint)
    and (complaint.kind == :error) == (first.role == :start(:error))
    and (complaint.kind == :index or not messages.misses_index(first))
    and keeps_doubt(complaint, first, position)
    and is_in_open_file(complaint, first, position, files.visits)
    and is_at_begin(complaint, position, files.visits)
    and is_outside_packages(complaint.place)
    and (complaint.place.chapter is none or complaint.place.chapter == position.chapter)
}

pub spec fn is_in_log_order(complaints: [Complaint]) -> Bool {
  every later in 0..complaints.size {
    every earlier in 0..later { complaints[earlier].entry < complaints[later].entry }
  }
}

pub fn find_complaints(entries: [Entry], found: Trace) -> List<Complaint> {
  claim every complaint in result {
    is_faithful(complaint, entries, found) and complaint.cause is none
  }

  claim is_in_log_order(result)
  claim every at, entry in entries {
    if entry.role.begins_complaint() { result.any(complaint => complaint.entry == at) }
  }

  job = helper_files.find_job(entries, found.visits)
  has_top = openings.read_banner(entries.first()?.text else "") is not none
  after_close = last_paragraphs.find_boxes_after_close(entries, found.positions)
  var located = List<Complaint>()
  for at, entry in entries {
    if entry.role is not :start(_) { continue }
    complaint = messages.read_message(entries[at..message_end(entries, at)]) else continue
    position = found.positions[at]
    stopped = locate(complaint, entry, entries[..at], after_close.has(at), found.visits, position)
    begin = locate_begin(complaint, stopped, has_top, found.visits, position)
    (place, moved_from) = (begin else stopped, begin.map(_ => stopped))
    excerpt = messages.runaway_text(entries[..at]) else complaint.excerpt
    is_in_helper = helper_files.is_helper(place.file else "", job)
    located.push(Complaint {
      ..complaint,
      place,
      moved_from,
      excerpt,
      is_in_helper,
      inner_run: entry.inner_run,
      entry: at,
    })
  }

  located
}
