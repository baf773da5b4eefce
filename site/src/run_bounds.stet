// Finds where runs begin and end in a paste. A thesis may run other programs, or LaTeX itself, and
// on a terminal their rows come in the middle of its own.
import ./cues
import ./entries
import ./nesting
import ./openings
import ./paths
import ./rulers { usual_width }
import ./run_ends { read_closing }
import ./unwrap

// The row where LaTeX's last run begins, and the rows from and up to which each run inside it goes.
pub data Bounds { start: Int, earlier_runs: Int, inner: List<(Int, Int)> }

// `to` is the row after its last, and `job` is the name of the files that it says it has written.
type End { to: Int, job: Text? }

// `main` is the first file that opens below its banner.
type Started { from: Int, is_latex: Bool, has_banner: Bool, main: Text?, end: End? = none }

// A line that names a file may be wrapped, and may then have lost a space at the margin.
fn may_go_on(row: Str) -> Bool {
  row.size >= usual_width - 1
    and row.char_count() <= usual_width + 1
    and not [").", ".log.", ".ilg.", "!"].any(end => row.ends_with(end))
}

fn first_line(rows: [Str]) -> [Str] {
  rows.first_items(1 + (rows.find_where(row => not may_go_on(row)) else rows.size))
}

fn job_of(path: Str) -> Text {
  paths.without_spaces(paths.base_name(paths.tidy(path)).cut_last('.').0)
}

// Reads "Output written on X.pdf (…)." or "Transcript written on X.log.", and returns X.
fn read_job(line: Str) -> Text? {
  file = (try line.cut_text(" written on ").1).trim_suffix(".")
  job_of(if file.ends_with(")") { file.cut_last('(').0 } else { file })
}

fn begins_something(row: Str) -> Bool {
  read_closing(row) is not none or openings.is_any_banner(row) or cues.looks_like_latex(row)
}

fn read_end(rows: [Str], from: Int) -> End? {
  closing = try read_closing(rows[from])
  line = first_line(rows[from..])
  end = End { to: from + line.size, job: read_job(line.join("")) }
  next = end.to + (rows[end.to..].find_where(begins_something) else return end)
  if read_closing(rows[next]) is some(later) and Int(later) > Int(closing) {
    return read_end(rows, next)
  }

  end
}

fn find_main(rows: [Str]) -> Text? {
  var at = 0
  while at < rows.size and (at == 0 or not openings.is_any_banner(rows[at])) {
    line = first_line(rows[at..])
    if cues.find_opened(line.join("")).first() is some(path) { return path }
    at += line.size
  }

  none
}

fn Started.is_job(self, job: Text?) -> Bool {
  @main is some(path) and paths.origin(path) == :own and job == job_of(path)
}

fn closes_outer_file(rows: [Str]) -> Bool {
  var depth = 0
  for entry in entries.classify(unwrap.unwrap(rows)) {
    if not entry.role.is_chatter() { continue }
    for cue in cues.find_cues(entry.text) {
      depth += nesting.most_step(cue)
      if depth < 0 { return true }
    }
  }

  false
}

// Says which of the open runs an end belongs to. In batch mode a run prints its banner and no end,
// so the latest may not be the one. The name decides if it can, and otherwise the parentheses do.
fn find_owner(open: [Int], started: [Started], job: Text?, above: [Str]) -> Int? {
  (outermost, latest) = (started[try open.first()], started[try open.last()])
  thesis = open.find_last_where(run => started[run].main == outermost.main)
  if outermost.is_job(job) and (latest.is_latex or not latest.is_job(job)) { return thesis }
  if latest.is_job(job)
      or latest.main == outermost.main
      or not closes_outer_file(above[latest.from..]) {
    return open.size - 1
  }

  open.find_last_where(run => started[run].is_job(job)) else thesis
}

// Lists the runs as they begin. The first may have lost its banner.
fn find_runs(rows: [Str]) -> List<Started> {
  var started = List<Started>(), open = List<Int>()
  top = rows[..rows.find_where(row => openings.read_banner(row) is not none) else rows.size]
  if top.any(cues.looks_like_latex) {
    started.push(Started { from: 0, is_latex: true, has_banner: false, main: find_main(top) })
    open.push(0)
  }

  var at = 0
  while at < rows.size {
    if read_end(rows, at) is some(end) {
      if find_owner(open, started, end.job, rows[..at]) is some(owner) {
        started[open[owner]].end = end
        open.truncate(owner)
      }

      at = end.to
      continue
    }

    // Another program only matters while LaTeX is running.
    is_latex = openings.read_banner(rows[at]) is not none
    if is_latex or (openings.is_any_banner(rows[at]) and not open.is_empty()) {
      open.push(started.size)
      started.push(Started { from: at, is_latex, has_banner: true, main: find_main(rows[at..]) })
    }

    at += 1
  }

  started
}

// If the outer run never ends, it either broke off or the paste is cut short. A run that takes its
// place has the same main file, and isn't named after something else, as TikZ's are.
fn is_inside(run: Started, outer: Started) -> Bool {
  if outer.end is some(end) { return run.from < end.to }
  if not run.is_latex { return true }
  if not outer.has_banner { return false }
  (outer.main is not none and run.main != outer.main)
    or (run.end?.job is some(job) and not run.is_job(job))
}

pub fn find_last(rows: [Str]) -> Bounds {
  var last: Started? = none, banners = 0, inner = List<(Int, Int)>()
  for run in find_runs(rows) {
    if last is some(outer) and is_inside(run, outer) {
      // Whatever an inner run starts counts as part of it.
      is_deeper = run.from < (inner.last()?.1 else 0)
      if run.end is some(end) and not is_deeper { inner.push((run.from, end.to)) }
    } else if run.is_latex {
      last = run
      inner.clear()
      if run.has_banner { banners += 1 }
    }
  }

  Bounds { start: last?.from else 0, earlier_runs: max(banners - 1, 0), inner }
}
