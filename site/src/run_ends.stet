// How a run ends: the rows that it prints last, and whether it finished.
import ./entries { Entry }
import ./openings
import ./pdf_driver

pub type Ending = finished | stopped | cut_off

// A run ends with one or more of these, in this order.
pub type Closing = fatal_error | output | transcript

const fatal_words = "==> Fatal error"
const output_start = "Output written on "
const no_output_start = "No pages of output"

pub fn is_output_row(row: Str) -> Bool {
  row.starts_with(output_start) or row.starts_with(no_output_start)
}

pub fn read_closing(row: Str) -> Closing? {
  if row.contains(fatal_words) { return :fatal_error }
  if is_output_row(row) { return :output }
  if row.starts_with("Transcript written ") { :transcript } else { none }
}

// Reads the line that says what a run wrote, and returns the number of pages.
fn read_pages(entry: Entry) -> Int? {
  if entry.role == :quote { return none }
  if entry.text.starts_with(no_output_start) { return 0 }
  rest = try entry.text.strip_prefix(output_start)
  (try rest.cut_last('(').1).cut(' ').0.parse_digits(10)
}

// What follows the end is statistics, or another tool repeating the warnings, so this drops it.
// Returns the number of pages, or none if there's no end.
pub fn cut_at_end(edit entries: List<Entry>) -> Int? {
  last = try entries.find_where(entry => read_pages(entry) is not none)
  entries.truncate(last + 1)
  read_pages(entries[last])
}

// Whether an error's message says that TeX is giving up.
pub fn is_stop(message: Str) -> Bool {
  message.starts_with("Emergency stop")
    or message.starts_with(fatal_words)
    or message.contains(pdf_driver.xetex_words)
}

// TeX also gives up with these, which aren't errors of their own.
const last_words: List<Text> = [" {fatal_words}", "(That makes 100 errors"]

fn gives_up(entry: Entry) -> Bool {
  if entry.role == :quote { return false }
  if openings.read_error_line(entry.text) is some(error) {
    return is_stop(error.message) or error.message.starts_with("TeX capacity exceeded")
  }

  last_words.any(start => entry.text.starts_with(start)) or entry.text.equals_no_case_ascii("? x")
}

pub fn find_ending(entries: [Entry], has_end: Bool) -> Ending {
  // With no end of its own, what looks like an inner run's last words may be the thesis's.
  if entries.any(entry => gives_up(entry) and (entry.is_own() or not has_end)) { return :stopped }
  if has_end { :finished } else { :cut_off }
}
