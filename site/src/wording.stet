// Puts runs, places and items into words.
import ./agenda { Item }
import ./bib_messages { Bibliography }
import ./complaints { Complaint, Place }
import ./runs { Run }

pub fn describe_run(run: Run) -> Text {
  var facts: List<Text> = [run.engine else "the top is missing"]
  facts.push(match run.ending {
    :finished => (run.pages else 0).with_noun("page", "pages")
    :stopped => "stopped before the end"
    :cut_off => "the end is missing"
  })

  if run.earlier_runs > 0 { facts.push("the last of {run.earlier_runs + 1} runs") }
  facts.join(" · ")
}

const most_named_runs = 6

pub fn describe_build(built: Bibliography) -> Text {
  var facts = built.runs.first_items(most_named_runs).map(run => if run.job is some(job) {
    "{run.program.title} on {job}"
  } else {
    "{run.program.title}"
  })

  if built.runs.size > most_named_runs {
    facts.push("and {built.runs.size - most_named_runs} more")
  }

  if built.earlier_runs > 0 {
    facts.push("not counting {built.earlier_runs.with_noun("earlier run", "earlier runs")}")
  }

  facts.join(" · ")
}

// Every place that the page shows is worded here, so none can lose its "(uncertain)".
pub fn describe_place(place: Place) -> Text {
  claim if place.doubt is not none { result.ends_with(" (uncertain)") }

  var words: Text = place.file
    else if place.doubt is none { "Whole document" } else { "Unknown file" }
  if place.line is some(line) { words.add(", line {line}") }
  if place.package is some(package) { words.add(", while loading {package}") }
  if place.listing is some(listing) {
    words.add(", in a code listing")
    if listing.line is some(line) { words.add(", line {line}") }
  }

  if place.doubt is not none { words.add(" (uncertain)") }
  words
}

pub const unfound_note = "not found in your .bib files"

// Complaints that came from the same place.
pub data Spot { label: Text, count: Int, first: Complaint, reasons: Text? }

pub fn Spot.text(self) -> Text {
  claim result.starts_with(@label)
  claim if @count > 1 { result.ends_with(" ×{@count}") } else { result == @label }

  if @count > 1 { "{@label} ×{@count}" } else { @label }
}

fn label_of(complaint: Complaint) -> Text { describe_place(complaint.place) }

// Boxes that share a place may each have followed a different file.
fn list_reasons(complaints: [Complaint]) -> Text? {
  reasons = Set.of(complaints.filter_map(it => it.place.doubt?.reason()))
  if reasons.is_empty() { none } else { reasons.keys().join("\n") }
}

pub fn spots_of(complaints: [Complaint]) -> List<Spot> {
  claim every spot in result {
    spot.count == complaints.count(it => label_of(it) == spot.label)
      and complaints.has(spot.first)
      and label_of(spot.first) == spot.label
  }

  claim every complaint in complaints { result.any(spot => spot.label == label_of(complaint)) }
  claim result.sum(spot => spot.count) == complaints.size

  groups = complaints.group_by(label_of)
  proof sum_by_groups(complaints, label_of, groups, _ => 1)
  groups.map((label, same) => Spot {
    label,
    count: same.size,
    first: same[0],
    reasons: list_reasons(same),
  })
}

// TeX's point is 1/72.27 of an inch.
pub fn describe_excess(hundredths: u32) -> Text {
  "{(F64(hundredths) / 100.0 * 25.4 / 72.27).to_fixed(1)} mm"
}

// Counts each subject where it first appears.
spec fn different_subjects(complaints: [Complaint]) -> Int {
  last = complaints.last() else return 0
  earlier = complaints[..complaints.size - 1]
  different_subjects(earlier) + if earlier.any(it => it.subject == last.subject) { 0 } else { 1 }
}

fn count_subjects(complaints: [Complaint]) -> Int {
  claim result == different_subjects(complaints)

  var subjects = Set<Text>()
  for at, complaint in complaints {
    // The set holds just the subjects so far, so its size is their number.
    invariant subjects.size == different_subjects(complaints[..at])
    invariant every subject: Text {
      subjects.has(subject) == complaints[..at].any(it => it.subject == subject)
    }

    subjects.add(complaint.subject)
  }

  subjects.size
}

spec fn begins_with_number(text: Str, number: Int) -> Bool {
  (decimal_with_commas(number) + " ").is_prefix_of(text)
}

pub fn title(item: Item) -> Text {
  // Each bad box needs its own fix, while one fix mends all the repeats of anything else.
  claim match item.topic.kind {
    :error | :bib_error => result == item.topic.error
    :bibliography | :index | :rerun => true
    :overfull | :underfull => begins_with_number(result, item.complaints.size)
    else => begins_with_number(result, different_subjects(item.complaints))
  }

  total = item.complaints.size
  distinct = count_subjects(item.complaints)
  match item.topic.kind {
    :error | :bib_error => item.topic.error
    :missing_file => distinct.with_noun("missing file", "missing files")
    :citation => distinct.with_noun("missing citation", "missing citations")
    :reference => distinct.with_noun("broken cross-reference", "broken cross-references")
    :duplicate_label => distinct.with_noun("repeated label", "repeated labels")
    :missing_character => distinct.with_noun("missing character", "missing characters")
    :bibliography => "The bibliography needs building"
    :index => "The index or glossary needs building"
    :rerun => "LaTeX needs another run"
    :warning => distinct.with_noun("other warning", "other warnings")
    :overfull => total.with_noun("overfull line or box", "overfull lines or boxes")
    :font => distinct.with_noun("font warning", "font warnings")
    :underfull => total.with_noun("loose line or page", "loose lines or pages")
  }
}
