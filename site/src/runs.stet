// Reads LaTeX's last run in what was pasted, along with the runs inside it.
import ./entries { Entry }
import ./openings
import ./pdf_driver
import ./printouts { Row }
import ./rulers { Ruler }
import ./run_ends { Ending }
import ./trimming
import ./unwrap

pub data Run {
  entries: List<Entry>,
  engine: Text?,  // The banner names it.
  ending: Ending,
  pages: Int?,
  earlier_runs: Int,
}

pub fn Run.has_top(self) -> Bool { @engine is not none }

// Whether the log has its first and last lines, and TeX didn't give up.
pub fn Run.is_whole(self) -> Bool { @has_top() and @ending == :finished }

// Each program has its own margin and its own messages, so its rows are read by themselves.
fn read_rows(rows: [Row], inner_run: Int?) -> List<Entry> {
  texts = rows.map(row => row.text)
  engine = openings.read_banner(texts.first() else "") else "pdfTeX"
  restored = trimming.restore_spaces(texts, Ruler(texts, engine))
  var found = entries.classify(
    unwrap.unwrap(
      restored.map(row => row[..]),
      engine: engine,
      may_be_trimmed: trimming.may_be_trimmed(texts),
    )
  )
  for edit entry in found {
    entry.number = rows[entry.number - 1].number
    entry.inner_run = inner_run
  }

  found
}

// Puts each inner run where it was printed, though never in the middle of a message.
fn interleave(take own: List<Entry>, inner: [List<Row>], has_end: Bool) -> List<Entry> {
  var all = List<Entry>(), next = 0
  for entry in take own {
    while entry.role is :chatter | :likely_chatter | :start(_)
        and next < inner.size
        and inner[next][0].number < entry.number {
      all.append(read_rows(inner[next], next))
      next += 1
    }

    all.push(entry)
  }

  if not has_end {
    for last in next..inner.size { all.append(read_rows(inner[last], last)) }
  }

  all
}

// Tools such as latexmk print several runs, and only the last says what's still wrong.
pub fn last_run(log: Str) -> Run {
  printed = printouts.divide(log)
  var own = read_rows(printed.thesis, none)
  pages = run_ends.cut_at_end(edit own)
  var all = interleave(own, printed.inner_runs, pages is not none)
  ending = run_ends.find_ending(all, pages is not none)
  if printed.xdvipdfmx_error is some(row) {
    pdf_driver.add_xdvipdfmx_error(edit all, row.text, row.number)
  }

  Run { entries: all, engine: printed.engine, ending, pages, earlier_runs: printed.earlier_runs }
}
