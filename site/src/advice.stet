// What to do about each item of the list.
import ./agenda { Item }
import ./bib_advice
import ./bib_rows
import ./complaints { Complaint, Kind, Place }
import ./diagnoses
import ./file_types { Index }
import ./paths

table general_advice(kind: Kind) -> Str {
  :error             => "The log may have TeX's own advice."
  :bib_error         => "Press the place to see this in the log. After a fix, run BibTeX or Biber again."
  :missing_file      => "LaTeX went on, and left a gap. Check the name and its folder."
  :citation          => "These print as [?] or a bare key. If another run leaves them, run BibTeX or Biber, and check each key against your .bib file."
  :reference         => "These print as ??. If another run leaves them, no \\label has that name."
  :duplicate_label   => "References go to the last one. Search your files for each label, and rename one."
  :missing_character => "The font doesn't have these, so they're left out of the PDF."
  :bibliography      => "Run BibTeX or Biber, and then LaTeX twice. latexmk does all of that for you."
  :index             => "Run the program that's named beside each file, and then LaTeX again."
  :rerun             => "Page numbers, citations and the contents come from the run before."
  :warning           => "These didn't stop LaTeX."
  :overfull          => "These stick out into the margin, the worst first. Under a millimeter is hard to see."
  :font              => "LaTeX used the nearest font that it had."
  :underfull         => "The spacing is wider than TeX likes. These can nearly always wait."
}

const unfound_key = "Another run won't mend a key that's marked. Check its spelling and its capitals, or add its entry. An error in a .bib file can also hide an entry that's there."

// Where she has to go to mend an error of LaTeX's.
type Fix =
  | at_place
  | at_begin(environment: Str, line: Int, sources: [Text])
  | in_bib_file
  | in_entry(file: Str, Index)
  | by_deleting(file: Str)

fn find_fix(error: Complaint) -> Fix {
  if error.place is Place { line: some(line), doubt: some(:left_open(name, sources)), .. } {
    return :at_begin(name, line, sources)
  }

  file = error.place.file else return :at_place
  match paths.file_type(file) {
    :bibliography => :in_bib_file
    :index(index) => :in_entry(file, index)
    _ if error.is_in_helper => :by_deleting(file)
    else => :at_place
  }
}

// `listed` has the errors whose places are shown with this advice.
pub fn for_error(error: Complaint, listed: [Complaint]) -> Text {
  usual: Text = diagnoses.diagnose(error.message)?.advice else general_advice(:error)
  match find_fix(error) {
    :at_place => usual
    :at_begin(name, line, sources) => {
      list = if sources.is_empty() { "" } else { ": {sources.join(", ")}" }
      "Look for \\begin\{{name}} at line {line} of your source files{list}. It needs an \\end\{{name}}."
    }
    :in_bib_file => "{usual} This file is made from your .bib file, so make the fix there."
    :in_entry(file, index) => "{usual} {file} is built from your {index.list} entries. Fix the {index.entry} entry in your source, run LaTeX, and then build the file again."
    :by_deleting(file) => {
      // Beside places that she mustn't delete, "this file" could be taken for one of those.
      name = if listed.all(it => it.is_in_helper) { "this file" } else { file }
      "LaTeX wrote {name}, so don't edit it. Delete it and run again."
    }
  }
}

// The first error's advice does for the rest, unless she has to search for one's file or entry.
fn needs_own_advice(error: Complaint) -> Bool {
  match find_fix(error) {
    :at_begin(_, _, _) => true
    :in_entry(_, _) => error.cause is none
    else => false
  }
}

fn for_latex_errors(item: Item) -> List<Text> {
  var paragraphs = Set<Text>()
  listed = item.to_fix()
  for at, error in item.complaints {
    if at == 0 or needs_own_advice(error) { paragraphs.add(for_error(error, listed)) }
  }

  paragraphs.keys()
}

fn for_bib_errors(errors: [Complaint]) -> List<Text> {
  var paragraphs: List<Text> = [
    bib_advice.advise(errors[0].message) else general_advice(:bib_error),
  ]
  if errors.any(it => it.message.ends_with(bib_rows.may_be_above)) {
    paragraphs.push("The slip may be on the line before, so look at the end of that one first.")
  }

  paragraphs
}

// Returns the paragraphs to show.
pub fn for_item(item: Item) -> List<Text> {
  match item.topic.kind {
    :error => for_latex_errors(item)
    :bib_error => for_bib_errors(item.complaints)
    kind if item.complaints.any(it => it.is_unfound) => [general_advice(kind), unfound_key]
    kind => [general_advice(kind)]
  }
}
