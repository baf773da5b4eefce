// Puts runs, places and items into words.
import ./agenda { Item }
import ./bib_advice
import ./bib_messages { Bibliography }
import ./bib_rows
import ./complaints { Complaint, Kind, Place }
import ./diagnoses
import ./paths
import ./runs { Run }

pub fn describe_run(run: Run) -> Text {
  var facts: List<Text> = [run.engine else "the top is missing"]
  facts.push(match run.ending {
    :finished => (run.pages else 0).with_noun("page", "pages")
    :stopped => "stopped before the end"
    :cut_off => "the end is missing"
  })

  if run.earlier_runs > 0 { facts.push("the last of {run.earlier_runs + 1} runs") }
  facts.join(" · ")
}

const most_named_runs = 6

pub fn describe_build(built: Bibliography) -> Text {
  var facts = built.runs.first_items(most_named_runs).map(run => if run.job is some(job) {
    "{run.program.title} on {job}"
  } else {
    "{run.program.title}"
  })

  if built.runs.size > most_named_runs {
    facts.push("and {built.runs.size - most_named_runs} more")
  }

  if built.earlier_runs > 0 {
    facts.push("not counting {built.earlier_runs.with_noun("earlier run", "earlier runs")}")
  }

  facts.join(" · ")
}

// Every place that the page shows is worded here, so none can lose its mark of doubt.
pub fn describe_place(place: Place) -> Text {
  claim if place.doubt is not none { result.ends_with(" (uncertain)") }

  var words: Text = place.file
    else if place.doubt is none { "Whole document" } else { "Unknown file" }
  if place.line is some(line) { words.add(", line {line}") }
  if place.package is some(package) { words.add(", while loading {package}") }
  if place.listing is some(listing) {
    words.add(", in a code listing")
    if listing.line is some(line) { words.add(", line {line}") }
  }

  if place.doubt is not none { words.add(" (uncertain)") }
  words
}

pub const unfound_mark = "not found in your .bib files"
pub const unfound_advice = "Another run won't mend a key that's marked. Check its spelling and its capitals, or add its entry. An error in a .bib file can also hide an entry that's there."

// Complaints that came from the same place.
pub data Spot { label: Text, count: Int, first: Complaint, reasons: Text? }

pub fn Spot.text(self) -> Text {
  claim result.starts_with(@label)
  claim if @count > 1 { result.ends_with(" ×{@count}") } else { result == @label }

  if @count > 1 { "{@label} ×{@count}" } else { @label }
}

fn label_of(complaint: Complaint) -> Text { describe_place(complaint.place) }

// Boxes that share a place may each have followed a different file.
fn list_reasons(complaints: [Complaint]) -> Text? {
  reasons = Set.of(complaints.filter_map(it => it.place.doubt?.reason()))
  if reasons.is_empty() { none } else { reasons.keys().join("\n") }
}

pub fn spots_of(complaints: [Complaint]) -> List<Spot> {
  claim every spot in result {
    spot.count == complaints.count(it => label_of(it) == spot.label)
      and complaints.has(spot.first)
      and label_of(spot.first) == spot.label
  }

  claim every complaint in complaints { result.any(spot => spot.label == label_of(complaint)) }
  claim result.sum(spot => spot.count) == complaints.size

  groups = complaints.group_by(label_of)
  proof sum_by_groups(complaints, label_of, groups, _ => 1)
  groups.map((label, same) => Spot {
    label,
    count: same.size,
    first: same[0],
    reasons: list_reasons(same),
  })
}

// TeX's point is 1/72.27 of an inch.
pub fn describe_excess(hundredths: u32) -> Text {
  "{(F64(hundredths) / 100.0 * 25.4 / 72.27).to_fixed(1)} mm"
}

// Counts each subject where it first appears.
spec fn different_subjects(complaints: [Complaint]) -> Int {
  last = complaints.last() else return 0
  earlier = complaints[..complaints.size - 1]
  different_subjects(earlier) + if earlier.any(it => it.subject == last.subject) { 0 } else { 1 }
}

fn count_subjects(complaints: [Complaint]) -> Int {
  claim result == different_subjects(complaints)

  var subjects = Set<Text>()
  for at, complaint in complaints {
    // The set holds just the subjects so far, so its size is their number.
    invariant subjects.size == different_subjects(complaints[..at])
    invariant every subject: Text {
      subjects.has(subject) == complaints[..at].any(it => it.subject == subject)
    }

    subjects.add(complaint.subject)
  }

  subjects.size
}

spec fn begins_with_number(text: Str, number: Int) -> Bool {
  (decimal_with_commas(number) + " ").is_prefix_of(text)
}

pub fn title(item: Item) -> Text {
  // Each bad box needs its own fix, while one fix mends all the repeats of anything else.
  claim match item.topic.kind {
    :error | :bib_error => result == item.topic.error
    :bibliography | :index | :rerun => true
    :overfull | :underfull => begins_with_number(result, item.complaints.size)
    else => begins_with_number(result, different_subjects(item.complaints))
  }

  total = item.complaints.size
  distinct = count_subjects(item.complaints)
  match item.topic.kind {
    :error | :bib_error => item.topic.error
    :missing_file => distinct.with_noun("missing file", "missing files")
    :citation => distinct.with_noun("missing citation", "missing citations")
    :reference => distinct.with_noun("broken cross-reference", "broken cross-references")
    :duplicate_label => distinct.with_noun("repeated label", "repeated labels")
    :missing_character => distinct.with_noun("missing character", "missing characters")
    :bibliography => "The bibliography needs building"
    :index => "The index or glossary needs building"
    :rerun => "LaTeX needs another run"
    :warning => distinct.with_noun("other warning", "other warnings")
    :overfull => total.with_noun("overfull line or box", "overfull lines or boxes")
    :font => distinct.with_noun("font warning", "font warnings")
    :underfull => total.with_noun("loose line or page", "loose lines or pages")
  }
}

table general_advice(kind: Kind) -> Str {
  :error             => "The log may have TeX's own advice."
  :bib_error         => "Press the place to see this in the log. After a fix, run BibTeX or Biber again."
  :missing_file      => "LaTeX went on, and left a gap. Check the name and its folder."
  :citation          => "These print as [?] or a bare key. If another run leaves them, run BibTeX or Biber, and check each key against your .bib file."
  :reference         => "These print as ??. If another run leaves them, no \\label has that name."
  :duplicate_label   => "References go to the last one. Search your files for each label, and rename one."
  :missing_character => "The font doesn't have these, so they're left out of the PDF."
  :bibliography      => "Run BibTeX or Biber, and then LaTeX twice. latexmk does all of that for you."
  :index             => "Run the program that's named beside each file, and then LaTeX again."
  :rerun             => "Page numbers, citations and the contents come from the run before."
  :warning           => "These didn't stop LaTeX."
  :overfull          => "These stick out into the margin, the worst first. Under a millimeter is hard to see."
  :font              => "LaTeX used the nearest font that it had."
  :underfull         => "The spacing is wider than TeX likes. These can nearly always wait."
}

// Says where to mend an error in a file that's built from her entries.
fn entry_advice(error: Complaint) -> Text? {
  file = try error.place.file
  :index(index) = paths.file_type(file) else return none
  "{file} is built from your {index.list} entries. Fix the {index.entry} entry in your source, run LaTeX, and then build the file again."
}

// Beside places that she mustn't delete, "this file" could be taken for one of those.
pub fn advice(complaint: Complaint, all_are_helpers: Bool = true) -> Text {
  if complaint.kind == :bib_error and bib_advice.advise(complaint.message) is some(words) {
    return words
  }

  if complaint.kind != :error { return general_advice(complaint.kind) }
  if complaint.place is Place { line: some(line), doubt: some(:left_open(name, sources)), .. } {
    list = if sources.is_empty() { "" } else { ": {sources.join(", ")}" }
    return "Look for \\begin\{{name}} at line {line} of your source files{list}. It needs an \\end\{{name}}."
  }

  usual: Text = diagnoses.diagnose(complaint.message)?.advice else general_advice(:error)
  file = complaint.place.file else ""
  if paths.file_type(file) == :bibliography {
    return "{usual} This file is made from your .bib file, so make the fix there."
  }

  if entry_advice(complaint) is some(words) { return "{usual} {words}" }
  if complaint.is_in_helper {
    name = if all_are_helpers { "this file" } else { file }
    return "LaTeX wrote {name}, so don't edit it. Delete it and run again."
  }

  usual
}

// The first error's advice does for the rest, unless she has to search for one's file or entry.
pub fn advice_for_errors(item: Item) -> List<Text> {
  var paragraphs = Set<Text>()
  all_are_helpers = item.to_fix().all(it => it.is_in_helper)
  for at, error in item.complaints {
    if at == 0
        or error.place.doubt is some(:left_open(_, _))
        or (error.cause is none and entry_advice(error) is not none) {
      paragraphs.add(advice(error, all_are_helpers: all_are_helpers))
    }
  }

  if item.complaints.any(
    it => it.source == :bibliography and it.message.ends_with(bib_rows.may_be_above)
  ) {
    paragraphs.add("The slip may be on the line before, so look at the end of that one first.")
  }

  paragraphs.keys()
}
