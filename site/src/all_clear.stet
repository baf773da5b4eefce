// Finds the files and chapters that she can close, since nothing in them or under them complains.
import ./nesting { Visit }
import ./outline { Headings, Outline }
import ./paths
import ./report { Report }
import ./suspects

// For each part, those that it lies in or that bring it in.
type Holders = Map<Text, Set<Text>>

spec fn holds(holders: Holders, outer: Text, inner: Text) -> Bool {
  holders.get(inner) is some(names) and names.has(outer)
}

// Whether a part is just under another in the tree, or is brought in by it anywhere in the run.
spec fn is_just_under(
  inner: Text,
  outer: Text,
  report: Report,
  parts: Outline,
  headings: Headings,
) -> Bool {
  (parts.get(inner) is some(part) and part.parent == outer)
    or report.files.visits.any(
      visit => visit.path == inner
        and outline.parent_name(visit.outer, report.files.visits, headings) == outer
    )
}

// Whether a complaint is counted beside a part, or is placed in it.
spec fn has_complaint(name: Text, report: Report, parts: Outline, headings: Headings) -> Bool {
  (parts.get(name) is some(part) and not part.complaints.is_empty())
    or report.complaints.any(it => outline.part_name(it.place, headings) == name)
}

// The tree shows a file only where it's first brought in, so the other places come from the visits.
fn find_holders(report: Report, parts: Outline, headings: Headings) -> Holders {
  claim every inner: Text, outer: Text {
    if is_just_under(inner, outer, report, parts, headings) { holds(result, outer, inner) }
  }

  var holders = Holders()
  for name, part in parts {
    invariant every inner, done in parts {
      if not _rest.has(inner) and done.parent is some(outer) { holds(holders, outer, inner) }
    }

    if part.parent is some(parent) { holders.get_or_insert(name, Set()).add(parent) }
  }

  for at, visit in report.files.visits {
    invariant every inner, part in parts {
      if part.parent is some(outer) { holds(holders, outer, inner) }
    }

    invariant every done in report.files.visits[..at] {
      if outline.parent_name(done.outer, report.files.visits, headings) is some(outer) {
        holds(holders, outer, done.path)
      }
    }

    holder = outline.parent_name(visit.outer, report.files.visits, headings) else continue
    holders.get_or_insert(visit.path, Set()).add(holder)
  }

  holders
}

// Adds whatever holds any of these parts, however far out. Files may bring each other in.
fn with_holders(take names: Set<Text>, holders: Holders) -> Set<Text> {
  claim every name in old names { result.has(name) }
  claim every inner in result {
    every outer: Text {
      if holds(holders, outer, inner) { result.has(outer) }
    }
  }

  claim if (old names).is_empty() { result.is_empty() }

  var at = 0
  while at < names.size {
    if holders.get(names.key_at(at)) is some(outer) { names.add_all(outer) }
    at += 1
  }

  names
}

// The tree keeps an aftermath with its first error, but it counts against its own file too.
fn find_blamed(report: Report, parts: Outline, headings: Headings) -> Set<Text> {
  claim every name: Text {
    result.has(name) == has_complaint(name, report, parts, headings)
  }

  var blamed = Set.of(report.complaints.map(it => outline.part_name(it.place, headings)))
  for name, part in parts {
    invariant every other: Text {
      blamed.has(other)
        == (report.complaints.any(it => outline.part_name(it.place, headings) == other)
          or (not _rest.has(other)
            and parts.get(other) is some(done)
            and not done.complaints.is_empty()))
    }

    if not part.complaints.is_empty() { blamed.add(name) }
  }

  blamed
}

spec fn is_source_or_its_chapter(name: Text, visits: [Visit]) -> Bool {
  visits.any(visit => paths.is_source(visit.path) and outline.is_in_file(name, visit.path))
}

// Her source files, with the chapters of those that hold several.
fn list_candidates(visits: [Visit], headings: Headings) -> Set<Text> {
  claim every name in result { is_source_or_its_chapter(name, visits) }
  claim every visit in visits {
    if paths.is_source(visit.path) { result.has(visit.path) }
  }

  var names = Set<Text>()
  for visit in visits {
    if paths.is_source(visit.path) and not names.has(visit.path) {
      names.extend(outline.parts_of(visit.path, headings))
    }
  }

  names
}

spec fn leads_out(chain: [Text], report: Report, parts: Outline, headings: Headings) -> Bool {
  chain.size > 0
    and has_complaint(chain[0], report, parts, headings)
    and every at in 1..chain.size {
      is_just_under(chain[at - 1], chain[at], report, parts, headings)
    }
}

proof fn covers_chain(
  chain: [Text],
  unclear: Set<Text>,
  report: Report,
  parts: Outline,
  headings: Headings,
) {
  require every name: Text {
    if has_complaint(name, report, parts, headings) { unclear.has(name) }
  }

  require every inner: Text, outer: Text {
    if unclear.has(inner) and is_just_under(inner, outer, report, parts, headings) {
      unclear.has(outer)
    }
  }

  claim if leads_out(chain, report, parts, headings) { chain.all(name => unclear.has(name)) }

  if chain.size > 1 {
    covers_chain(chain[..chain.size - 1], unclear, report, parts, headings)
  }
}

// Returns the names of the parts that get the mark. `parts` is the report's outline.
pub fn find_clear(report: Report, parts: Outline) -> Set<Text> {
  // Nothing is marked that has a complaint, in itself or however deep under it. A chain leads
  // outward from the part with the complaint.
  claim every chain: List<Text> {
    if leads_out(chain, report, parts, outline.find_headings(report)) {
      chain.all(name => not result.has(name))
    }
  }

  // Nor is anything while one of her files has a fault, and the log can't say which.
  claim if report.complaints.any(
    it => it.kind == :duplicate_label
      or (it.source == :latex and it.message.starts_with(`(\end occurred inside a group`))
  ) {
    result.is_empty()
  }

  // Only her source files and their chapters are marked.
  claim every name in result { is_source_or_its_chapter(name, report.files.visits) }

  // A run that finishes with no complaint has all of her source files marked.
  claim if report.run.ending == :finished
      and report.complaints.is_empty()
      and parts.all((_, part) => part.complaints.is_empty()) {
    every visit in report.files.visits {
      if paths.is_source(visit.path) { result.has(visit.path) }
    }
  }

  if report.complaints.any(suspects.may_be_anywhere) { return Set() }
  headings = outline.find_headings(report)
  blamed = find_blamed(report, parts, headings).union(suspects.find_suspects(report, headings))
  unclear = with_holders(blamed, find_holders(report, parts, headings))
  prove every chain: List<Text> {
    if leads_out(chain, report, parts, headings) { chain.all(name => unclear.has(name)) }
  } by {
    covers_chain(chain, unclear, report, parts, headings)
  }

  list_candidates(report.files.visits, headings).difference(unclear)
}
