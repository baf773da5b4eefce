// The thesis as a tree of files and chapters, with each complaint in exactly one part.
import ./complaints { Complaint, Place, Urgency }
import ./marks
import ./nesting { Position, Visit }
import ./paths
import ./report { Report }

pub data Part {
  label: Text,
  detail: Text = "",
  parent: Text? = none,
  complaints: List<Complaint> = [],
}

// A part's key is its name in full, and a parent comes before its children.
pub type Outline = Map<Text, Part>

// The chapters that begin in each file.
type Headings = Map<Text, List<Text>>

fn find_headings(report: Report) -> Headings {
  var headings = Headings()
  for at, entry in report.run.entries {
    if not entry.role.is_chatter() { continue }
    heading = marks.read_heading(entry.text) else continue
    visit = report.files.positions[at].visit else continue
    headings.get_or_insert(report.files.visits[visit].path, []).push(heading)
  }

  headings
}

// A file that holds several chapters is divided among them.
fn part_name(place: Place, headings: Headings) -> Text {
  file = place.file else return if place.doubt is none { "Whole document" } else { "Unknown file" }
  chapter = place.chapter else return file
  all = headings.get(file) else return file
  if all.size > 1 and all.has(chapter) { "{chapter} of {file}" } else { file }
}

fn parent_name(outer: Position, visits: [Visit], headings: Headings) -> Text? {
  var position = copy outer
  while position.visit is some(at) {
    if paths.origin(visits[at].path) == :own {
      return part_name(Place { file: visits[at].path, chapter: position.chapter }, headings)
    }

    position = visits[at].outer
  }

  none
}

fn add_file(edit parts: Outline, file: Str, parent: Text?, headings: Headings) {
  chapters = headings.get(file) else []
  parts[file] = Part {
    label: paths.base_name(file),
    detail: if chapters is [only] { only } else { "" },
    parent,
  }

  if chapters.size < 2 { return }
  for chapter in chapters {
    parts[part_name(Place { file, chapter }, headings)] = Part { label: chapter, parent: file }
  }
}

pub fn make_outline(report: Report) -> Outline {
  headings = find_headings(report)
  blamed = Set.of(report.complaints.filter_map(complaint => complaint.place.file))
  var parts = Outline()
  for visit in report.files.visits {
    if parts.has(visit.path) { continue }
    if paths.origin(visit.path) == :own or blamed.has(visit.path) {
      add_file(
        edit parts,
        visit.path,
        parent_name(visit.outer, report.files.visits, headings),
        headings,
      )
    }
  }

  // Files with the same name, as in intro/main.tex and results/main.tex, keep their folders.
  labels = parts.map((_, part) => part.label)
  for full_name in parts.keys() {
    if labels.count(label => label == parts[full_name].label) > 1 {
      parts[full_name].label = full_name
    }
  }

  // An aftermath comes right after its first error, and stays in the same part.
  var name = ""
  for complaint in report.complaints {
    if complaint.cause is none { name = part_name(complaint.place, headings) }
    parts.get_or_insert(name, Part { label: name }).complaints.push(complaint)
  }

  parts
}

// An aftermath isn't counted, since it needs no fix of its own.
pub fn Part.count(self, urgency: Urgency) -> Int {
  @complaints.count(complaint => complaint.kind.urgency == urgency and complaint.cause is none)
}

pub fn Part.caption(self) -> Text {
  if @complaints.all(complaint => complaint.place.doubt is none) { return @detail }
  if @detail.is_empty() { "uncertain" } else { "{@detail} · uncertain" }
}
