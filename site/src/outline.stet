// The thesis as a tree of files and chapters, with each complaint in exactly one part.
import ./complaints { Complaint, Place, Urgency }
import ./cues
import ./nesting { Position, Visit }
import ./paths
import ./report { Report }

pub data Part {
  label: Text,
  detail: Text = "",
  parent: Text? = none,
  complaints: List<Complaint> = [],
}

// A part's key is its name in full, and a parent comes before its children.
pub type Outline = Map<Text, Part>

// TeX itself stops at 15 open files, so only a damaged log is this deep.
pub const deepest = 40

// The chapters that begin in each file.
pub type Headings = Map<Text, List<Text>>

pub fn find_headings(report: Report) -> Headings {
  var headings = Headings()
  for at, entry in report.run.entries {
    if not (entry.role.is_chatter() and entry.is_own()) { continue }
    heading = cues.read_heading(entry.text) else continue
    visit = report.files.positions[at].visit else continue
    headings.get_or_insert(report.files.visits[visit].path, []).push(heading)
  }

  headings
}

spec fn is_part_for(name: Str, place: Place) -> Bool {
  file = place.file
    else return name == if place.doubt is none { "Whole document" } else { "Unknown file" }
  name == file or (place.chapter is some(chapter) and name == "{chapter} of {file}")
}

// A file that holds several chapters is divided among them.
pub fn part_name(place: Place, headings: Headings) -> Text {
  claim is_part_for(result, place)

  file = place.file else return if place.doubt is none { "Whole document" } else { "Unknown file" }
  chapter = place.chapter else return file
  all = headings.get(file) else return file
  if all.size > 1 and all.has(chapter) { "{chapter} of {file}" } else { file }
}

pub spec fn is_in_file(name: Text, file: Str) -> Bool {
  name == file or name.ends_with(" of {file}")
}

// The names of a file and of its chapters, if it holds several.
pub fn parts_of(file: Str, headings: Headings) -> List<Text> {
  claim result.any(name => name == file) and result.all(name => is_in_file(name, file))

  chapters = headings.get(file) else []
  chapters.map(chapter => part_name(Place { file, chapter }, headings)) + ["{file}"]
}

// Names the part of hers that's open at a position, passing over packages and generated files.
pub fn parent_name(outer: Position, visits: [Visit], headings: Headings) -> Text? {
  var position = copy outer
  while position.visit is some(at) {
    if paths.origin(visits[at].path) == :own {
      return part_name(Place { file: visits[at].path, chapter: position.chapter }, headings)
    }

    position = visits[at].outer
  }

  none
}

fn add_file(edit parts: Outline, file: Str, parent: Text?, headings: Headings) {
  chapters = headings.get(file) else []
  parts[file] = Part {
    label: paths.base_name(file),
    detail: if chapters is [only] { only } else { "" },
    parent,
  }

  if chapters.size < 2 { return }
  for chapter in chapters {
    parts[part_name(Place { file, chapter }, headings)] = Part { label: chapter, parent: file }
  }
}

fn list_parts(report: Report, headings: Headings) -> Outline {
  claim every _, part in result { part.complaints.is_empty() }

  blamed = Set.of(report.complaints.filter_map(complaint => complaint.place.file))
  var parts = Outline()
  for visit in report.files.visits {
    invariant every _, part in parts { part.complaints.is_empty() }

    if parts.has(visit.path) { continue }
    if paths.origin(visit.path) == :own or blamed.has(visit.path) {
      add_file(
        edit parts,
        visit.path,
        parent_name(visit.outer, report.files.visits, headings),
        headings,
      )
    }
  }

  // LaTeX never opens a .bib file.
  for complaint in report.complaints {
    if complaint.source == :bibliography
        and complaint.place.file is some(file)
        and not parts.has(file) {
      add_file(edit parts, file, none, headings)
    }
  }

  // Files with the same name, as in intro/main.tex and results/main.tex, keep their folders.
  namesakes = parts.map((_, part) => part.label).group_by(label => label)
  for full_name in parts.keys() {
    if namesakes[parts[full_name].label].size > 1 { parts[full_name].label = full_name }
  }

  parts
}

// An aftermath isn't counted, since it needs no fix of its own.
spec fn to_fix(complaints: [Complaint], urgency: Urgency) -> Int {
  complaints.count(it => it.kind.urgency == urgency and it.cause is none)
}

pub fn make_outline(report: Report) -> Outline {
  // Each part has only its own file's complaints, and the tree's counts add up to the whole log's.
  claim every name, part in result {
    every it in part.complaints {
      report.complaints.has(it) and (it.cause is not none or is_part_for(name, it.place))
    }
  }

  claim every it in report.complaints {
    any _, part in result { part.complaints.has(it) }
  }

  claim result.values().sum(part => part.complaints.size) == report.complaints.size
  claim every urgency: Urgency {
    result.values().sum(part => to_fix(part.complaints, urgency))
      == to_fix(report.complaints, urgency)
  }

  headings = find_headings(report)
  var parts = list_parts(report, headings)

  // An aftermath comes right after its first error, and stays in the same part.
  var name = ""
  for complaint in report.complaints {
    if complaint.cause is none { name = part_name(complaint.place, headings) }
    parts.get_or_insert(name, Part { label: name }).complaints.push(complaint)
  }

  parts
}

fn names_under(parent: Text?, children: Map<Text?, List<Text>>, depth: Int = 0) -> List<Text> {
  if depth > deepest { return [] }
  names = children.get(parent) else return []
  names.flat_map(name => [name].list() + names_under(name, children, depth: depth + 1))
}

// Lists the parts as the tree shows them, with all that's under each one before the next.
pub fn in_tree_order(parts: Outline) -> List<Text> {
  names_under(none, parts.keys().group_by(name => parts[name].parent))
}

pub fn Part.count(self, urgency: Urgency) -> Int {
  claim result == to_fix(@complaints, urgency)

  @complaints.count(complaint => complaint.kind.urgency == urgency and complaint.cause is none)
}

pub fn Part.caption(self) -> Text {
  claim if @complaints.any(it => it.place.doubt is not none) {
    result.ends_with("uncertain")
  } else {
    result == @detail
  }

  if @complaints.all(complaint => complaint.place.doubt is none) { return @detail }
  if @detail.is_empty() { "uncertain" } else { "{@detail} · uncertain" }
}
