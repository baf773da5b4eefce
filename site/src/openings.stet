// How each kind of message in a log begins.
import ./paths
import ./pdf_driver
import ./run_ends

pub type Opening =
  | error
  | runaway  // "Runaway argument?", which quotes the text that ran away.
  | warning
  | engine_warning  // A warning from TeX itself.
  | hbox
  | vbox
  | missing_character
  | missing_file
  | note  // Something that LaTeX says for the record.

// An error's first line. It names a file and a line if TeX was run with -file-line-error.
pub data ErrorLine { message: Str, named: (Str, Int)? = none }

// This takes any words for a file's name. `opening` says whether they look like one.
pub fn read_error_line(text: Str) -> ErrorLine? {
  if ["! ", "!pdfTeX error"].any(start => text.starts_with(start)) {
    return ErrorLine { message: text[1..].trim() }
  }

  if pdf_driver.is_xetex_error(text) or pdf_driver.is_xdvipdfmx_error(text) {
    return ErrorLine { message: text }
  }

  (location, some(message)) = text.cut_text(": ") else return none
  (file, some(digits)) = location.cut_last(':') else return none
  line = try digits.parse_digits(10)
  ErrorLine { message: message.trim(), named: (file, line) }
}

// Reads "Package natbib Warning: …" and its like, and returns who spoke and what they said.
pub fn read_report(text: Str, level: Str) -> (Str, Str)? {
  if not ["LaTeX", "Package ", "Class ", "Module "].any(start => text.starts_with(start)) {
    return none
  }

  (speaker, some(message)) = text.cut_text(" {level}:") else return none
  if speaker.count(" ") > 1 { return none }
  (speaker.trim_prefix("Package ").trim_prefix("Class ").trim_prefix("Module "), message.trim())
}

// LaTeX indents the later lines of a message, after the name of the package if there is one.
pub fn strip_indent(text: Str) -> Str? {
  if text.is_blank() { return none }
  if text.starts_with("    ") { return text.trim() }
  (name, some(rest)) = (try text.strip_prefix("(")).cut(')') else return none
  if not name.has(' ') and rest.starts_with("  ") { rest.trim() } else { none }
}

// Whether this is a line of a message from LaTeX or a package, which can quote any amount of the
// document.
pub fn may_quote_document(text: Str) -> Bool {
  if read_error_line(text) is some(error) { return read_report(error.message, "Error") is not none }
  ["Warning", "Info"].any(level => read_report(text, level) is not none)
    or (text.starts_with("(") and strip_indent(text) is not none)
}

const engine_warning_starts: List<Text> = [
  "pdfTeX warning",
  "! pdfTeX warning",
  "warning  (",
  `(\end occurred `,
]

const note_starts: List<Text> = [
  "File: ",
  "Package: ",
  "Document Class: ",
  "Language: ",
  `\openout`,
  "**",
]

pub fn opening(text: Str) -> Opening? {
  if engine_warning_starts.any(start => text.starts_with(start)) { return :engine_warning }

  if read_error_line(text) is some(error) {
    (file, _) = error.named else return :error
    if paths.leading_name(file) == file { return :error }
  }

  if text.starts_with("Runaway ") and text.ends_with("?") { return :runaway }
  if read_report(text, "Warning") is not none { return :warning }
  if text.cut(' ') is ("Overfull" | "Underfull" | "Tight" | "Loose", some(box)) {
    if box.starts_with(`\hbox`) { return :hbox }
    if box.starts_with(`\vbox`) { return :vbox }
  }

  if text.starts_with("Missing character: ") { return :missing_character }
  if text.starts_with("No file ") { return :missing_file }
  if read_report(text, "Info") is not none { return :note }
  if text.starts_with("This is ") and text.contains(", Version") { return :note }
  if run_ends.is_output_row(text) { return :note }
  if text.starts_with("***") { return none }  // This is the reason for an emergency stop.
  if note_starts.any(start => text.starts_with(start)) { :note } else { none }
}

// Reads "l.42 some text", by which TeX shows how far it had read in a line of the source.
pub fn read_source_line(text: Str) -> (Int, Str)? {
  (digits, source) = (try text.strip_prefix("l.")).cut(' ')
  (try digits.parse_digits(10), source else "")
}

// Whether a line may be the upper half of one of the pairs that TeX shows below an error.
pub fn begins_context(text: Str) -> Bool {
  read_source_line(text) is not none or ["<", `\`, "..."].any(start => text.starts_with(start))
}

// Returns the engine that's named by a run's first line, such as "pdfTeX".
pub fn read_banner(text: Str) -> Str? {
  (name, some(_)) = (try text.strip_prefix("This is ")).cut_text(", Version") else return none
  if name.ends_with("TeX") and not name.contains("BibTeX") { name } else { none }
}

// Whether this is the first line of any program's run, such as METAFONT's.
pub fn is_any_banner(text: Str) -> Bool {
  words = text.strip_prefix("This is ") else return false
  (name, some(rest)) = words.cut_text(", ") else return false
  read_banner(text) is not none or (not name.has(' ') and rest.cut(' ').0 is "Version" | "version")
}
