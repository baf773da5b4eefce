// Picks one run of LaTeX out of what was pasted, and finds how it ended.
import ./entries { Entry }
import ./marks
import ./openings
import ./paths
import ./rulers { Ruler }
import ./run_bounds
import ./trimming
import ./unwrap

pub type Ending = finished | stopped | cut_off

pub data Run {
  entries: List<Entry>,
  engine: Text?,  // This is none if the top of the log is missing.
  ending: Ending,
  pages: Int?,
  earlier_runs: Int,
}

// Whether an error's message says that TeX is giving up.
pub fn is_stop(message: Str) -> Bool {
  message.starts_with("Emergency stop")
    or message.starts_with("==> Fatal error")
    or message.contains(openings.driver_failure)
}

fn gives_up(entry: Entry) -> Bool {
  if entry.role == :quote { return false }
  if openings.read_error_line(entry.text) is some(error) {
    return is_stop(error.message) or error.message.starts_with("TeX capacity exceeded")
  }

  [" ==> Fatal error", "(That makes 100 errors"].any(start => entry.text.starts_with(start))
    or entry.text.equals_no_case_ascii("? x")
}

// Reads the line that ends a run, and returns the number of pages.
fn read_pages(entry: Entry) -> Int? {
  if entry.role == :quote { return none }
  if entry.text.starts_with("No pages of output") { return 0 }
  rest = try entry.text.strip_prefix("Output written on ")
  (try rest.cut_last('(').1).cut(' ').0.parse_digits(10)
}

type Row { text: Str, number: Int, is_from_driver: Bool = false }

// Another program doesn't wait for TeX to end its row. Finds where one has cut in on the chatter.
fn find_intrusion(row: Str) -> Int? {
  at = try (row.find_bytes(openings.driver_fatal) else row.find_bytes("This is "))
  chatter = row[..at]
  is_chatter = marks.looks_like_chatter(chatter)
    or paths.has_known_extension(chatter)
    or chatter.bytes.last() is some(')' | ']')
  is_program = row[at..].starts_with(openings.driver_fatal) or openings.is_any_banner(row[at..])
  if is_chatter and is_program and not openings.begins_context(row) { at } else { none }
}

fn split_rows(log: Str) -> List<Row> {
  var rows = List<Row>()
  for at, text in log.lines() {
    cut = find_intrusion(text) else 0
    if cut > 0 { rows.push(Row { text: text[..cut], number: at + 1 }) }

    // The row below a box's heading is the document's text, whatever it says.
    is_from_driver = text[cut..].starts_with(openings.driver_fatal)
      and openings.opening(rows.last()?.text else "") != :hbox
    rows.push(Row { text: text[cut..], number: at + 1, is_from_driver })
  }

  rows
}

// Each program has its own margin and its own messages, so its rows are read by themselves.
fn read_rows(printed: [Row], inner_run: Int?) -> List<Entry> {
  rows = printed.filter(row => not row.is_from_driver)
  texts = rows.map(row => row.text)
  engine = openings.read_banner(texts.first() else "") else "pdfTeX"
  restored = trimming.restore_spaces(texts, Ruler(texts, engine))
  var found = entries.classify(
    unwrap.unwrap(
      restored.map(row => row[..]),
      engine: engine,
      may_be_trimmed: trimming.may_be_trimmed(texts),
    )
  )
  for edit entry in found {
    entry.number = rows[entry.number - 1].number
    entry.inner_run = inner_run
  }

  found
}

// Puts each inner run where it was printed, though never in the middle of a message.
fn interleave(take own: List<Entry>, inner: [[Row]], has_end: Bool) -> List<Entry> {
  var all = List<Entry>(), next = 0
  for entry in take own {
    while entry.role is :chatter | :likely_chatter | :start(_)
        and next < inner.size
        and inner[next][0].number < entry.number {
      all.append(read_rows(inner[next], next))
      next += 1
    }

    all.push(entry)
  }

  if not has_end {
    for last in next..inner.size { all.append(read_rows(inner[last], last)) }
  }

  all
}

// The PDF is written last, so its failure is the last error, whenever and however often it's told.
fn add_driver_error(edit found: List<Entry>, row: Row) {
  for edit entry in found {
    if entry.role == :start(:error) and openings.is_driver_failure(entry.text) {
      entry.role = :start(:note)
    }
  }

  found.push(Entry { text: row.text, number: row.number, role: :start(:error) })
}

// Tools such as latexmk print several runs, and only the last says what's still wrong.
pub fn last_run(log: Str) -> Run {
  rows = split_rows(log)
  bounds = run_bounds.find_last(rows.map(row => row.text))
  engine = openings.read_banner(rows.get(bounds.start)?.text else "")
  var own_rows = List<Row>(), done = bounds.start
  for (from, to) in bounds.inner {
    own_rows.extend(rows[done..from])
    done = to
  }

  own_rows.extend(rows[done..])

  // What follows the end is statistics, or another tool repeating the warnings.
  var own = read_rows(own_rows, none), pages: Int? = none
  if own.find_where(entry => read_pages(entry) is not none) is some(last) {
    pages = read_pages(own[last])
    own.truncate(last + 1)
  }

  // With no end of its own, what looks like an inner run's last words may be the thesis's.
  var found = interleave(own, bounds.inner.map(((from, to)) => rows[from..to]), pages is not none)
  ending: Ending = if found.any(entry => gives_up(entry) and (entry.is_own() or pages is none)) {
    :stopped
  } else if pages is none {
    :cut_off
  } else {
    :finished
  }

  if rows[bounds.start..].first_where(row => row.is_from_driver) is some(row) {
    add_driver_error(edit found, row)
  }

  Run { entries: found, engine, ending, pages, earlier_runs: bounds.earlier_runs }
}
