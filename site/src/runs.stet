// Picks one run of LaTeX out of what was pasted, and finds how it ended.
import ./entries { Entry }
import ./marks
import ./openings
import ./rulers { Ruler }
import ./trimming
import ./unwrap

pub type Ending = finished | stopped | cut_off

pub data Run {
  entries: List<Entry>,
  engine: Text?,  // This is none if the top of the log is missing.
  ending: Ending,
  pages: Int?,
  earlier_runs: Int,
}

// Whether an error's message says that TeX is giving up.
pub fn is_stop(message: Str) -> Bool {
  message.starts_with("Emergency stop")
    or message.starts_with("==> Fatal error")
    or message.contains(openings.driver_failure)
}

fn gives_up(entry: Entry) -> Bool {
  if entry.role == :quote { return false }
  if openings.read_error_line(entry.text) is some(error) {
    return is_stop(error.message) or error.message.starts_with("TeX capacity exceeded")
  }

  [" ==> Fatal error", "(That makes 100 errors"].any(start => entry.text.starts_with(start))
    or entry.text.equals_no_case_ascii("? x")
}

// Reads the line that ends a run, and returns the number of pages.
fn read_pages(entry: Entry) -> Int? {
  if entry.role == :quote { return none }
  if entry.text.starts_with("No pages of output") { return 0 }
  rest = try entry.text.strip_prefix("Output written on ")
  (try rest.cut_last('(').1).cut(' ').0.parse_digits(10)
}

fn read_lines(rows: [Str], engine: Str, first_number: Size) -> List<unwrap.Line> {
  restored = trimming.restore_spaces(rows, Ruler(rows, engine))
  unwrap.unwrap(
    restored.map(row => row[..]),
    engine: engine,
    first_number: first_number,
    may_be_trimmed: trimming.may_be_trimmed(rows),
  )
}

fn first_opened(rows: [Str]) -> Text? {
  try marks.find_opened(try rows.first_where(row => not marks.find_opened(row).is_empty())).first()
}

fn is_end(row: Str) -> Bool {
  ["Output written on ", "No pages of output", "Transcript written on "].any(
    end => row.starts_with(end)
  ) or row.contains("==> Fatal error")
}

// Returns the rows where runs begin. A run may start another, as TikZ does for each picture, and
// then goes on below that one's banner. After a run that was only interrupted, the next one opens
// the same main file.
fn find_starts(rows: [Str]) -> List<Int> {
  var banners = List<Int>()
  for at, row in rows {
    if openings.read_banner(row) is not none { banners.push(at) }
  }

  var starts = List<Int>(), still_open: Text? = none
  for index, banner in banners {
    below = rows[banner..banners.get(index + 1) else rows.size]
    opened = first_opened(below)
    if still_open is none or opened == still_open {
      starts.push(banner)
      still_open = opened
    }

    if below.any(is_end) { still_open = none }
  }

  starts
}

// Tools such as latexmk print several runs, and only the last says what's still wrong.
pub fn last_run(log: Str) -> Run {
  rows = log.lines()
  starts = find_starts(rows)
  (start, earlier_runs) = (starts.last() else 0, max(starts.size - 1, 0))
  engine = openings.read_banner(rows.get(start) else "")
  lines = read_lines(rows[start..], engine else "pdfTeX", start + 1)

  // What follows the end is statistics, or another tool repeating the warnings.
  var found = entries.classify(lines), pages: Int? = none
  if found.find_where(entry => read_pages(entry) is not none) is some(last) {
    pages = read_pages(found[last])
    found.truncate(last + 1)
  }

  ending: Ending = if found.any(gives_up) {
    :stopped
  } else if pages is none {
    :cut_off
  } else {
    :finished
  }

  Run { entries: found, engine, ending, pages, earlier_runs }
}
