// Finds BibTeX's and Biber's runs in what was pasted, and sets them apart from LaTeX's.
import ./bib_rows { Program }
import ./cues
import ./openings

pub data BibRun {
  program: Program,
  job: Text?,  // The .aux or the .bcf that it ran on.
  from: Int,   // It has the rows from this one, counting from 0, up to but not including `to`.
  to: Int,
}

// One row alone begins no run, since LaTeX may be quoting it from the document.
fn read_start(rows: [Str]) -> Program? {
  [first, second, ..] = rows else return none
  if bib_rows.read_biber(first) is some(("ERROR", _)) { return none }
  program = try (bib_rows.read_banner(first) else bib_rows.read_job(first).map(job => job.0))
  if program.wrote(second) { program } else { none }
}

// Counts a run's rows, given all of those up to the next run. With no totals to end it, LaTeX's
// may follow it with no banner, if that was lost or if LaTeX ran the program itself.
fn run_size(program: Program, rows: [Str]) -> Int {
  if rows.find_last_where(row => program.sums_up(row)) is some(last) { return last + 1 }
  var size = 1
  for at in 1..rows.size {
    is_own = program.wrote(rows[at]) or bib_rows.places_error_above(rows.get(at + 1) else "")
    if is_own { size = at + 1 } else if cues.looks_like_latex(rows[at]) { return size }
  }

  rows.size
}

// Reads the run that begins at this row.
fn read_run(program: Program, rows: [Str], from: Int) -> BibRun {
  var next = from + 1, job = bib_rows.read_job(rows[from])
  while next < rows.size and openings.read_banner(rows[next]) is none {
    if job is none and bib_rows.read_job(rows[next]) is some(named) and named.0 == program {
      job = named
    } else if read_start(rows[next..]) is not none {
      break
    }

    next += 1
  }

  to = from + run_size(program, rows[from..next])
  BibRun { program, job: job.map(named => named.1), from, to }
}

pub fn find_runs(rows: [Str]) -> List<BibRun> {
  var found = List<BibRun>(), at = 0
  while at < rows.size {
    if read_start(rows[at..]) is some(program) {
      run = read_run(program, rows, at)
      at = run.to
      found.push(run)
    } else {
      at += 1
    }
  }

  found
}

spec fn is_replaced(run: BibRun, runs: [BibRun]) -> Bool {
  run.job is not none and runs.any(other => other.job == run.job and other.from > run.from)
}

// Only the last run on each file says what's still wrong. One that names no file always counts.
pub fn runs_that_count(runs: [BibRun]) -> List<BibRun> {
  claim result == runs.filter(run => not is_replaced(run, runs))

  var last = Map<Text, Int>()
  for at, run in runs {
    invariant every job, from in last { runs[..at].any(it => it.job == job and it.from == from) }
    invariant every it in runs[..at] {
      if it.job is some(job) { last.get(job) is some(from) and from >= it.from }
    }

    if run.job is some(job) { last[job] = max(run.from, last.get(job) else run.from) }
  }

  runs.filter(run => if run.job is some(job) { last[job] == run.from } else { true })
}

// LaTeX's log is measured as a whole, for its margin and its parentheses, so the other programs'
// rows have to go before it's read. Returns all the rest, and then those rows.
pub fn separate(text: Str) -> (Text, Text) {
  runs = find_runs(text.lines())
  if runs.is_empty() { return (text, "") }

  rows = text.split_inclusive('\n')
  var rest = "", bibliography = "", done = 0
  for run in runs {
    rest.add(rows[done..run.from].join(""))
    bibliography.add(rows[run.from..run.to].join(""))
    done = run.to
  }

  (rest + rows[done..].join(""), bibliography)
}
