// Divides the rows of LaTeX's last run among the programs that printed them.
import ./cues
import ./openings
import ./paths
import ./pdf_driver
import ./run_bounds

// `number` is its line in the paste, which two programs may share.
pub data Row { text: Str, number: Int, is_from_xdvipdfmx: Bool = false }

pub data Printout {
  engine: Text?,
  thesis: List<Row>,
  inner_runs: List<List<Row>>,
  xdvipdfmx_error: Row?,
  earlier_runs: Int,
}

// Another program doesn't wait for TeX to end its row. Finds where one has cut in on the chatter.
fn find_intrusion(row: Str) -> Int? {
  at = try (row.find_bytes(pdf_driver.xdvipdfmx_start) else row.find_bytes("This is "))
  chatter = row[..at]
  is_chatter = cues.looks_like_chatter(chatter)
    or paths.has_known_extension(chatter)
    or chatter.bytes.last() is some(')' | ']')
  is_program = pdf_driver.is_xdvipdfmx_error(row[at..]) or openings.is_any_banner(row[at..])
  if is_chatter and is_program and not openings.begins_context(row) { at } else { none }
}

fn split_rows(log: Str) -> List<Row> {
  var rows = List<Row>()
  for at, text in log.lines() {
    cut = find_intrusion(text) else 0
    if cut > 0 { rows.push(Row { text: text[..cut], number: at + 1 }) }

    // The row below a box's heading is the document's text, whatever it says.
    is_from_xdvipdfmx = pdf_driver.is_xdvipdfmx_error(text[cut..])
      and openings.opening(rows.last()?.text else "") != :hbox
    rows.push(Row { text: text[cut..], number: at + 1, is_from_xdvipdfmx })
  }

  rows
}

// xdvipdfmx may print in the middle of any run, and even of one of its messages.
fn without_xdvipdfmx(rows: [Row]) -> List<Row> { rows.filter(row => not row.is_from_xdvipdfmx) }

pub fn divide(log: Str) -> Printout {
  rows = split_rows(log)
  bounds = run_bounds.find_last(rows.map(row => row.text))
  var thesis = List<Row>(), inner_runs = List<List<Row>>(), done = bounds.start
  for (from, to) in bounds.inner {
    thesis.append(without_xdvipdfmx(rows[done..from]))
    inner_runs.push(without_xdvipdfmx(rows[from..to]))
    done = to
  }

  thesis.append(without_xdvipdfmx(rows[done..]))
  Printout {
    engine: openings.read_banner(rows.get(bounds.start)?.text else ""),
    thesis,
    inner_runs,
    xdvipdfmx_error: rows[bounds.start..].first_where(row => row.is_from_xdvipdfmx),
    earlier_runs: bounds.earlier_runs,
  }
}
