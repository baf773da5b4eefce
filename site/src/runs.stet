// Picks one run of LaTeX out of what was pasted, and finds how it ended.
import ./entries { Entry }
import ./openings
import ./rulers { Ruler }
import ./trimming
import ./unwrap

pub type Ending = finished | stopped | cut_off

pub data Run {
  entries: List<Entry>,
  engine: Text?,  // This is none if the top of the log is missing.
  ending: Ending,
  pages: Int?,
  earlier_runs: Int,
}

// Whether an error's message says that TeX is giving up.
pub fn is_stop(message: Str) -> Bool {
  message.starts_with("Emergency stop") or message.starts_with("==> Fatal error")
}

fn gives_up(entry: Entry) -> Bool {
  if entry.role == :quote { return false }
  if openings.read_error_line(entry.text) is some(error) {
    return is_stop(error.message) or error.message.starts_with("TeX capacity exceeded")
  }

  entry.text.starts_with("(That makes 100 errors") or entry.text.equals_no_case_ascii("? x")
}

// Reads the line that ends a run, and returns the number of pages.
fn read_pages(entry: Entry) -> Int? {
  if entry.role == :quote { return none }
  if entry.text.starts_with("No pages of output") { return 0 }
  rest = try entry.text.strip_prefix("Output written on ")
  (try rest.cut_last('(').1).cut(' ').0.parse_digits(10)
}

fn read_lines(rows: [Str], engine: Str, first_number: Size) -> List<unwrap.Line> {
  restored = trimming.restore_spaces(rows, Ruler(rows, engine))
  unwrap.unwrap(
    restored.map(row => row[..]),
    engine: engine,
    first_number: first_number,
    may_be_trimmed: trimming.may_be_trimmed(rows),
  )
}

// Tools such as latexmk print several runs, and only the last says what's still wrong.
pub fn last_run(log: Str) -> Run {
  rows = log.lines()
  start = rows.find_last_where(row => openings.read_banner(row) is not none) else 0
  earlier_runs = rows[..start].count(row => openings.read_banner(row) is not none)
  engine = openings.read_banner(rows.get(start) else "")
  lines = read_lines(rows[start..], engine else "pdfTeX", start + 1)

  // What follows the end is statistics, or another tool repeating the warnings.
  var found = entries.classify(lines), pages: Int? = none
  if found.find_where(entry => read_pages(entry) is not none) is some(last) {
    pages = read_pages(found[last])
    found.truncate(last + 1)
  }

  ending: Ending = if found.any(gives_up) {
    :stopped
  } else if pages is none {
    :cut_off
  } else {
    :finished
  }

  Run { entries: found, engine, ending, pages, earlier_runs }
}
