// Finds the files and chapters that she can close, since nothing in them or under them complains.
import ./outline { Headings, Outline }
import ./paths
import ./report { Report }
import ./suspects

// For each part, those that it lies in or that bring it in.
type Holders = Map<Text, Set<Text>>

// The tree shows a file only where it's first brought in, so the other places come from the visits.
fn find_holders(report: Report, parts: Outline, headings: Headings) -> Holders {
  var holders = Holders()
  for name, part in parts {
    if part.parent is some(parent) { holders.get_or_insert(name, Set()).add(parent) }
  }

  for visit in report.files.visits {
    holder = outline.parent_name(visit.outer, report.files.visits, headings) else continue
    holders.get_or_insert(visit.path, Set()).add(holder)
  }

  holders
}

// Adds whatever holds any of these parts, however far out. Files may bring each other in.
fn with_holders(take names: Set<Text>, holders: Holders) -> Set<Text> {
  var at = 0
  while at < names.size {
    if holders.get(names.key_at(at)) is some(outer) { names.add_all(outer) }
    at += 1
  }

  names
}

// The tree keeps an aftermath with its first error, but it counts against its own file too.
fn find_blamed(report: Report, parts: Outline, headings: Headings) -> Set<Text> {
  var blamed = Set.of(report.complaints.map(it => outline.part_name(it.place, headings)))
  for name, part in parts {
    if not part.complaints.is_empty() { blamed.add(name) }
  }

  blamed
}

// Returns the names of the parts that get the mark. `parts` is the report's outline.
pub fn find_clear(report: Report, parts: Outline) -> Set<Text> {
  headings = outline.find_headings(report)
  blamed = find_blamed(report, parts, headings).union(suspects.find_suspects(report, headings))
  unclear = with_holders(blamed, find_holders(report, parts, headings))
  sources =
    Set.of(report.files.visits.map(visit => visit.path)).filter(file => paths.is_source(file))
  Set.of(sources.keys().flat_map(file => outline.parts_of(file, headings))).difference(unclear)
}
