// After an error TeX guesses and goes on, and a bad guess leads to more errors. This tells those
// from the first errors, which are the ones to fix.
import ./complaints { Complaint, Place }
import ./diagnoses
import ./phrases
import ./run_ends

// TeX has usually recovered within this many lines.
const reach = 5

// What follows from an error depends on where TeX was, and not on where she's sent.
fn stopped_at(error: Complaint) -> Place {
  place = error.moved_from else error.place
  if place.listing is some(listing) {
    Place { file: listing.path, line: listing.line }
  } else {
    place
  }
}

fn share_file(error: Complaint, other: Complaint) -> Bool {
  stopped_at(error).file == stopped_at(other).file
}

fn is_just_below(error: Complaint, earlier: Complaint) -> Bool {
  (some(line), some(earlier_line)) =
    (stopped_at(error).line, stopped_at(earlier).line) else return false
  share_file(error, earlier) and earlier_line <= line and line - earlier_line <= reach
}

// The same complaint on another line is more likely the same slip made twice.
fn is_same_slip(error: Complaint, first: Complaint) -> Bool {
  error.subject == first.subject and stopped_at(error).line != stopped_at(first).line
}

// Once TeX has added a $, it has to add another at the blank line that ends the paragraph.
fn closes_added_math(error: Complaint, previous: Complaint) -> Bool {
  [error, previous].all(either => either.message.starts_with("Missing $"))
    and share_file(error, previous)
    and error.excerpt?.before == ""
    and previous.excerpt?.before != ""
}

// A stop outside every file means that \end{document} never came, which few errors can cause.
fn explains_stop(previous: Complaint, stop: Complaint) -> Bool {
  stop.place != Place {}
    or run_ends.is_stop(previous.message)
    or ["File ended", `Incomplete \if`].any(start => previous.message.starts_with(start))
}

// `first` is the latest first error, and `previous` is either that or the last of its aftermath.
fn follows_from(error: Complaint, previous: Complaint, first: Complaint) -> Bool {
  if error.inner_run != previous.inner_run { return false }
  if run_ends.is_stop(error.message) { return explains_stop(previous, error) }
  if closes_added_math(error, previous) { return true }
  is_symptom = diagnoses.diagnose(error.message)?.is_symptom else false
  is_symptom and is_just_below(error, previous) and not is_same_slip(error, first)
}

// Nothing inside an unknown environment works. Counts the later errors up to the one at its \end.
fn count_inside(first: Complaint, later: [Complaint]) -> Int {
  name = phrases.between(first.message, "Environment ", " undefined") else return 0
  ending = "ended by \\end\{{name}}"
  for at, error in later {
    if error.inner_run != first.inner_run { break }
    if not share_file(error, first) or error.subject == first.subject { break }
    if error.message.contains(ending) { return at + 1 }
  }

  0
}

// Returns, for each error, the index of the first error that it likely follows from.
fn find_causes(errors: [Complaint]) -> List<Int?> {
  claim result.size == errors.size
  claim every at, cause in result {
    if cause is some(first) { 0 <= first < at and result[first] is none }
  }

  var causes = List<Int?>(), first = 0, inside_until = 0
  for at, error in errors {
    if at > 0 and (at <= inside_until or follows_from(error, errors[at - 1], errors[first])) {
      causes.push(first)
    } else {
      causes.push(none)
      first = at
      inside_until = at + count_inside(error, errors[at + 1..])
    }
  }

  causes
}

pub fn mark_aftermath(errors: [Complaint]) -> List<Complaint> {
  // No error is dropped or changed, and the log's first error is never called an aftermath.
  claim result.size == errors.size
  claim every at, error in result { error == Complaint { ..errors[at], cause: error.cause } }
  claim if errors.size > 0 { result[0].cause is none }

  causes = find_causes(errors)
  List.filled_by(errors.size, at => Complaint {
    ..errors[at],
    cause: causes[at].map(first => errors[first].subject),
  })
}
