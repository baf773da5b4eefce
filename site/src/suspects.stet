// A tick has no way to say "uncertain". So this finds the parts that the log can't vouch for,
// though no complaint may be listed in them.
import ./complaints { Complaint, Place }
import ./nesting { Position, Visit }
import ./outline { Headings }
import ./report { Report }

// Finds the file that has just closed, if this box may be from its last paragraph.
fn closed_file(box: Place, position: Position, visits: [Visit]) -> Text? {
  file = visits[try position.last_closed].path
  match box.doubt {
    some(:after_close(_)) => file
    some(:spans_files) if box.file == file => file
    else => none
  }
}

// Whether a complaint may be from any file that had opened by then. An odd name leaves only the
// name in doubt.
fn is_adrift(place: Place, position: Position, visits: [Visit]) -> Bool {
  doubt = place.doubt else return false
  position.doubt is not none
    or (doubt != :odd_name and closed_file(place, position, visits) is none)
}

// Whether one of the files that LaTeX read has this fault, even if the log can't say which.
fn is_from_an_opened_file(complaint: Complaint) -> Bool {
  complaint.source == :latex
    and (complaint.place.file is not none or complaint.place.doubt is not none)
}

const unplaced_starts: List<Text> = [`(\end occurred inside a group`, "There were multiply"]

// A repeated label or a brace that's left open is in one of her files, but the log can't say which.
pub fn may_be_anywhere(complaint: Complaint) -> Bool {
  complaint.kind == :duplicate_label
    or (complaint.source == :latex
      and unplaced_starts.any(start => complaint.message.starts_with(start)))
}

pub fn find_suspects(report: Report, headings: Headings) -> Set<Text> {
  claim if report.run.ending == :finished and report.complaints.is_empty() { result.is_empty() }

  visits = report.files.visits
  var suspects = Set<Text>()
  var whole_files = Set<Text>()  // Any of their chapters may have the fault.
  var doubted_visits = 0
  for complaint in report.complaints {
    if not is_from_an_opened_file(complaint) { continue }
    (place, position) = (complaint.place, report.files.positions[complaint.entry])
    if is_adrift(place, position, visits) {
      doubted_visits = max(doubted_visits, position.visits_so_far)
    }

    // An error may name a file that isn't seen to open, which the open one must have brought in.
    open = outline.parent_name(position, visits, headings)
    if open is some(name) { suspects.add(name) }
    if closed_file(place, position, visits) is some(file) {
      suspects.add(outline.part_name(Place { file, chapter: headings.get(file)?.last() }, headings))
    } else if place.file is some(file) and place.chapter is none and open != file {
      whole_files.add(file)
    }
  }

  // The rest of whatever was open is unseen.
  end = report.files.end
  if report.run.ending != :finished and end.visit is not none {
    if outline.parent_name(end, visits, headings) is some(name) { suspects.add(name) }
    if end.doubt is not none { doubted_visits = visits.size }
  }

  for visit in visits[..doubted_visits] { whole_files.add(visit.path) }
  for file in whole_files { suspects.extend(outline.parts_of(file, headings)) }
  suspects
}
