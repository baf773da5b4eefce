// How the rows of BibTeX's and Biber's logs are worded.
import ./paths
import ./phrases

pub table Program | title: Str {
  bibtex          | "BibTeX"
  biber           | "Biber"
}

// Biber begins each row of its .blg, though not of a terminal, with "[90] Biber.pm:419> ".
fn without_prefix(row: Str) -> Str {
  if not row.starts_with("[") { return row }
  (prefix, some(rest)) = row.cut_text("> ") else return row
  if prefix.count(" ") == 1 { rest } else { row }
}

// Reads one of Biber's rows as its level and its words.
pub fn read_biber(row: Str) -> (Str, Str)? {
  (level, some(rest)) = without_prefix(row).cut(' ') else return none
  if level is not ("INFO" | "WARN" | "ERROR" | "DEBUG" | "TRACE") { return none }
  (level, (try rest.strip_prefix("- ")).trim())
}

pub fn read_banner(row: Str) -> Program? {
  if read_biber(row) is some(("INFO", words)) and words.starts_with("This is Biber") {
    return :biber
  }

  (name, some(_)) = (try row.strip_prefix("This is ")).cut_text(", Version") else return none
  if name.ends_with("BibTeX") { :bibtex } else { none }
}

// Reads the row that names the .aux or the .bcf that a run is on.
pub fn read_job(row: Str) -> (Program, Text)? {
  if row.strip_prefix("The top-level auxiliary file: ") is some(name) {
    return (:bibtex, paths.tidy(name.trim()))
  }

  (_, words) = try read_biber(row)
  if not (words.starts_with("Reading '") or words.starts_with("Cannot find ")) { return none }
  name = try phrases.between(words, "'", ".bcf'")
  (:biber, paths.tidy("{name}.bcf"))
}

// BibTeX shows the line that it was reading on two such rows, which are cut where it stopped.
pub fn is_quote(row: Str) -> Bool { row.starts_with(" :") }

// A row that says where one of BibTeX's messages came from, with any words before that.
pub data Located { words: Str, file: Str, line: Int? }

fn read_line_of_file(row: Str, sign: Str) -> Located? {
  (words, some(rest)) = row.cut_last_text(sign) else return none
  (digits, some(file)) = rest.cut_text(" of file ") else return none
  Located { words, file: file.trim(), line: try digits.parse_digits(10) }
}

// Whether the message is on the row above. It always is if the style was running at the time.
pub fn Located.is_below_message(self) -> Bool { @words.trim() is "" | "while executing" }

// An error's place comes after three dashes.
pub fn read_error_place(row: Str) -> Located? {
  if is_quote(row) { return none }
  if row.cut_last_text("---while reading file ") is (words, some(file)) {
    return Located { words, file: file.trim(), line: none }
  }

  read_line_of_file(row, "---line ")
}

pub fn places_error_above(row: Str) -> Bool { read_error_place(row)?.is_below_message() == true }

// These errors are about the whole document, and need no place to show that they're errors.
pub fn is_general_error(row: Str) -> Bool {
  row.starts_with("A bad cross reference") or row.starts_with("Sorry---")
}

// The second row of a bad cross reference begins so.
pub const refers_to = "refers to entry "

// A warning's place comes after two dashes.
pub fn read_warning_place(row: Str) -> Located? {
  if is_quote(row) or read_error_place(row) is not none { return none }
  read_line_of_file(row, "--line ")
}

pub const may_be_above = "(Error may have been on previous line)"

const bibtex_starts: List<Text> = [
  "Capacity: ",
  "The top-level auxiliary file: ",
  "A level-",
  "The style file: ",
  "Database file #",
  "Warning--",
  "I'm skipping whatever remains",
  may_be_above,
  refers_to,
]

// A .blg ends by counting the calls of each function, as in "write$ -- 55".
fn is_statistic(row: Str) -> Bool { row.cut_text(" -- ").1?.parse_digits(10) is not none }

// Whether a row is plainly this program's. Its style or its libraries may print anything else.
pub fn Program.wrote(self, row: Str) -> Bool {
  match self {
    :biber => read_biber(row) is not none
    :bibtex => bibtex_starts.any(start => row.starts_with(start))
      or is_quote(row)
      or is_statistic(row)
      or is_general_error(row)
      or read_error_place(row) is not none
      or read_warning_place(row) is not none
  }
}

// A run that had anything to complain of ends with the totals, or by saying that it gave up.
pub fn Program.sums_up(self, row: Str) -> Bool {
  match self {
    :biber => read_biber(row) is some(("INFO", words)) and words.cut(':').0 is "WARNINGS" | "ERRORS"
    :bibtex => row.starts_with("(That was a fatal error)")
      or (["(There was ", "(There were "].any(start => row.starts_with(start))
        and (row.contains(" error message") or row.contains(" warning")))
  }
}
