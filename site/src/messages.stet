// Reads one message of the log as a complaint. Its file is filled in later.
import ./complaints { Complaint, Excerpt, Kind, Place }
import ./diagnoses
import ./entries { Entry }
import ./openings
import ./paths
import ./phrases

// A message's own words, on one line.
fn words_of(first: Str, message: [Entry]) -> Text {
  later = message
    .filter(entry => entry.role == :message)
    .map(entry => " {openings.strip_indent(entry.text) else entry.text.trim()}")
  "{first}{later.join("")}".trim()
}

fn quotes_of(message: [Entry]) -> List<Text> {
  message.filter(entry => entry.role is :quote | :open_quote).map(entry => entry.text)
}

fn source_of(quotes: [Text]) -> (Int, Excerpt)? {
  at = try quotes.find_where(quote => openings.read_source_line(quote) is not none)
  (line, before) = try openings.read_source_line(quotes[at])

  // The lower half is indented by the width of the upper one, and any further space is the
  // source's.
  lower = quotes.get(at + 1) else ""
  after = lower.strip_prefix(" ".repeat(quotes[at].size)) else lower.trim_start()
  (line, Excerpt { before: before.trim_suffix("^^M"), after: after.trim_end().trim_suffix("^^M") })
}

// Finds the command, file or environment that an error is about.
fn culprit(words: Str, quotes: [Text]) -> Text? {
  // An unknown command is the last thing that TeX read, even if that was inside a macro.
  if words.starts_with("Undefined control") { return phrases.last_command(try quotes.first()) }
  if phrases.between(words, "Environment ", " undefined") is some(name) { return name }
  if phrases.quoted_name(words) is some(name) { return name }
  phrases.last_command(words.cut('.').0)
}

fn read_error(message: [Entry]) -> Complaint {
  text = message[0].text
  first = openings.read_error_line(text) else openings.ErrorLine { message: diagnoses.no_heading }
  (words, quotes) = (words_of(first.message, message), quotes_of(message))
  source = source_of(quotes)
  title = diagnoses.diagnose(words)
    .map(found => found.title.replace("%", culprit(words, quotes) else "…"))
  place = Place { line: first.named.map(named => named.1) else source.map(found => found.0) }
  Complaint {
    kind: :error,
    subject: title else words,
    message: words,
    excerpt: source.map(found => found.1),
    place,
  }
}

fn asks_for_rerun(words: Str) -> Bool {
  // biblatex ends with "rerun LaTeX afterwards" when a key is simply wrong.
  lower = words.lower_ascii()
  ["rerun to", "rerun latex", "please rerun", "rerun may be", "run latex again"].any(
    sign => lower.contains(sign)
  ) and not lower.contains("could not be found")
}

fn warning_kind(speaker: Str, words: Str) -> Kind {
  is_undefined = words.contains(" undefined") and phrases.quoted_name(words) is not none
  if is_undefined and words.starts_with("Citation") { return :citation }
  if is_undefined and (words.starts_with("Reference") or words.starts_with("Hyper reference")) {
    return :reference
  }

  if words.cut(' ').0 is "Label" | "Citation" and words.contains("multiply defined") {
    return :duplicate_label
  }

  if words.starts_with("File ") and words.contains("' not found") { return :missing_file }
  if words.contains("(re)run Bib") { return :bibliography }
  if asks_for_rerun(words) { return :rerun }
  if speaker == "LaTeX Font" { :font } else { :warning }
}

fn read_warning(message: [Entry]) -> Complaint {
  text = message[0].text
  (speaker, first) = openings.read_report(text, "Warning") else ("LaTeX", text)
  words = words_of(first, message)
  kind = warning_kind(speaker, words)
  gist = phrases.without_number(phrases.without_number(words, " on input line "), " on page ")
  subject: Text = match kind {
    :citation | :reference | :duplicate_label | :missing_file =>
      phrases.quoted_name(words) else gist
    else => if speaker.starts_with("LaTeX") { gist } else { "{speaker}: {gist}" }
  }

  Complaint {
    kind,
    subject,
    message: words,
    place: Place { line: phrases.number_after(words, "input line ") },
  }
}

fn read_engine_warning(message: [Entry]) -> Complaint {
  words = message[0].text.trim_prefix("! ")
  line = source_of(quotes_of(message)).map(found => found.0)
  Complaint { kind: :warning, subject: words, message: words, place: Place { line } }
}

// Boxes with no text can only be told apart by their size.
fn box_subject(words: Str, text: Str) -> Text {
  if not text.is_empty() { return "“{text}”" }
  size = phrases.between(words, "(", ")") else "of unknown size"
  if words.contains(`\vbox`) { return "A page or a box, {size}" }
  if words.starts_with("Overfull") {
    "A table, picture or formula, {size}"
  } else {
    "A line with no text"
  }
}

fn read_box(message: [Entry]) -> Complaint {
  words = message[0].text
  points = phrases.between(words, "(", "pt too")?.to_float() else 0.0
  Complaint {
    kind: if words.starts_with("Overfull") { :overfull } else { :underfull },
    subject: box_subject(words, phrases.readable_box_text(quotes_of(message).join(" "))),
    message: words,
    excess: u32.of((points * 100.0).round().to_int() else 0) else 0,
    place: Place {
      line: phrases.number_after(words, "at lines ") else phrases.number_after(words, "at line "),
    },
  }
}

pub spec fn misses_index(entry: Entry) -> Bool {
  name = paths.tidy(entry.text.trim_prefix("No file ").trim_suffix("."))
  entry.role == :start(:missing_file)
    and [".ind", ".nls", ".gls", ".acr"].any(ending => name.ends_with(ending))
}

// The table of file types has each of the endings that `misses_index` lists.
proof fn knows_each_index(path: Str) {
  claim if [".ind", ".nls", ".gls", ".acr"].any(ending => path.ends_with(ending)) {
    paths.file_type(path) is :index(_)
  }
}

// LaTeX writes most of its own helper files, so those are only missing until the next run.
fn read_missing_file(words: Str) -> Complaint {
  name = words.trim_prefix("No file ").trim_suffix(".")
  path = paths.tidy(name)
  proof knows_each_index(path)
  if paths.file_type(path) is :index(index) {
    return Complaint {
      kind: :index,
      subject: "{path}, which {index.builder} builds",
      message: words,
    }
  }

  kind: Kind = match paths.extension(name) {
    "bbl" => :bibliography
    "fd" => :font
    "out" => :missing_file  // hyperref never reports its own as missing, so this one is hers.
    else => if paths.origin(name) == :generated { :rerun } else { :missing_file }
  }

  Complaint { kind, subject: if kind == :missing_file { name } else { words }, message: words }
}

fn read_missing_character(words: Str) -> Complaint {
  subject =
    words.trim_prefix("Missing character: There is no ").cut_text(":mode=").0.trim_suffix("!")
  Complaint { kind: :missing_character, subject, message: words }
}

pub spec fn is_from_latex(complaint: Complaint) -> Bool {
  complaint.source == :latex and complaint.kind != :bib_error and not complaint.is_unfound
}

// Returns none for a message that doesn't complain.
pub fn read_message(message: [Entry]) -> Complaint? {
  claim (result is not none) == (message.size > 0 and message[0].role.begins_complaint())
  claim if result is some(complaint) {
    (complaint.kind == :error) == (message[0].role == :start(:error)) and complaint.cause is none
  }

  claim if result is some(complaint) { is_from_latex(complaint) }
  claim if message.size > 0 and misses_index(message[0]) { result?.kind == :index }

  first = try message.first()
  match first.role {
    :start(:error) => read_error(message)
    :start(:warning) => read_warning(message)
    :start(:engine_warning) => read_engine_warning(message)
    :start(:hbox | :vbox) => read_box(message)
    :start(:missing_file) => read_missing_file(first.text)
    :start(:missing_character) => read_missing_character(first.text)
    else => none
  }
}

// The start of the text that ran away, if these entries end with it. It's a better clue than the
// line where TeX noticed, which may be pages later.
pub fn runaway_text(above: [Entry]) -> Excerpt? {
  [heading, text] = above.last_items(2) else return none
  if heading.role != :start(:runaway) or text.role != :quote { return none }
  Excerpt { before: "", after: text.text.replace(`\ETC.`, "…") }
}
