// The logs that are open, and what a new one does to them.
import ./agenda
import ./bib_messages { Bibliography }
import ./bib_runs
import ./bibliography
import ./complaints { Source }
import ./openings
import ./report { Report, decode }

pub const most_megabytes = 20
pub const most_bytes = most_megabytes * 1_000_000

pub data Log { name: Text, text: Text }

pub type Refusal =
  | not_a_log
  | too_large
  | too_large_together
  | several_logs(names: List<Text>)
  | strays(names: List<Text>)  // These end in .log, but hold neither LaTeX's nor a bibliography's.

fn text_of(log: Log?) -> Str {
  if log is some(it) { it.text } else { "" }
}

pub type Opened {
  pub readonly latex: Log?,
  pub readonly bibliography: Log?,
  pub readonly built: Bibliography,
  pub readonly report: Report,
}
  // The page only shows what these gave, so the claims about them hold of the page's report.
  claim @built == bib_messages.read_log(text_of(@bibliography))
  claim @report == bibliography.join(decode(text_of(@latex)), @built.complaints)

pub fn Opened.log_from(self, source: Source) -> read Log? {
  if source == :latex { @latex } else { @bibliography }
}

fn is_dot_log(name: Str) -> Bool { name.lower_ascii().ends_with(".log") }

// METAFONT leaves a .log too, which reads much like one of LaTeX's that has lost its top.
fn is_latex_log(log: Log, decoded: Report) -> Bool {
  is_foreign = decoded.run.engine is none and openings.is_any_banner(log.text.cut('\n').0)
  decoded.is_log() and not (is_foreign and is_dot_log(log.name))
}

spec fn holds_latex(log: Log) -> Bool { is_latex_log(log, decode(bib_runs.separate(log.text).0)) }

spec fn is_stray(log: Log) -> Bool {
  is_dot_log(log.name) and not holds_latex(log) and bib_runs.separate(log.text).1.is_empty()
}

// A .log that holds LaTeX's is the one that's read. One that may have been meant for it is only
// passed over if another is read.
spec fn reads_what_she_meant(logs: [Log], latex: Log?) -> Bool {
  every log in logs {
    (not (is_dot_log(log.name) and holds_latex(log))
        or latex == Log { name: log.name, text: bib_runs.separate(log.text).0 })
      and (not is_stray(log) or logs.any(other => is_dot_log(other.name) and holds_latex(other)))
  }
}

// LaTeX's log is looked for in a .log first, and in a .blg last.
fn rank(name: Str) -> Int {
  if is_dot_log(name) { 0 } else if name.lower_ascii().ends_with(".blg") { 2 } else { 1 }
}

// What was pasted or dropped at one time. `decoded` is the report on its LaTeX log.
type Given { latex: Log?, decoded: Report, bibliography: Log? }

fn sort_out(logs: [Log]) -> Given {
  proved require logs.is_sorted_by(log => rank(log.name))
  claim if succeeds { result.decoded == decode(text_of(result.latex)) }
  claim if succeeds { reads_what_she_meant(logs, result.latex) }

  var latex: Log? = none, decoded = decode(""), others = List<Log>()
  var rivals = List<Text>(), strays = List<Text>()
  for at, log in logs {
    // The logs are in order of rank, so each .log that holds LaTeX's has become a rival.
    invariant rivals.last() == latex?.name
    invariant every name in rivals { logs[..at].any(it => it.name == name and holds_latex(it)) }
    invariant every done in logs[..at] {
      if is_dot_log(done.name) and holds_latex(done) {
        rivals.size > 1 or latex == Log { name: done.name, text: bib_runs.separate(done.text).0 }
      }
    }

    invariant if logs[..at].any(is_stray) { not strays.is_empty() }

    (rest, runs) = bib_runs.separate(log.text)
    found = decode(rest)
    is_latex = is_latex_log(log, found) and rivals.all(name => rank(name) == rank(log.name))
    if is_latex {
      rivals.push(log.name)
      latex = Log { name: log.name, text: rest }
      decoded = found
    }

    if not runs.is_empty() {
      others.push(Log { name: log.name, text: if is_latex { runs } else { log.text } })
    } else if is_dot_log(log.name) and not is_latex {
      strays.push(log.name)
    }
  }

  if rivals.size > 1 { fail Refusal.several_logs(rivals) }
  if not strays.is_empty() and not rivals.any(name => is_dot_log(name)) {
    fail Refusal.strays(strays)
  }

  (name, text) = (others.map(it => it.name).join(", "), others.map(it => it.text).join("\n"))
  Given { latex, decoded, bibliography: if others.is_empty() { none } else { Log { name, text } } }
}

// Returns what's open once she has given these logs.
pub fn receive(open: Opened?, logs: [Log]) -> Opened {
  claim if succeeds { reads_what_she_meant(logs, result.latex) }
  claim if succeeds {
    text_of(result.latex).size + text_of(result.bibliography).size <= 20_000_000
  }

  if logs.sum(log => log.text.size) > most_bytes { fail Refusal.too_large }
  given = sort_out(logs.sorted_by(log => (rank(log.name), log.name[..])))
  if given.latex is none and given.bibliography is none { fail Refusal.not_a_log }

  latex = if given.latex is none { open?.latex } else { given.latex }
  keeps_bibliography = given.bibliography is none and open?.latex is none
  kept = if keeps_bibliography { open?.bibliography } else { given.bibliography }
  if text_of(latex).size + text_of(kept).size > most_bytes { fail Refusal.too_large_together }

  decoded = if given.latex is none { decode(text_of(latex)) } else { given.decoded }
  built = bib_messages.read_log(text_of(kept))
  Opened { latex, bibliography: kept, built, report: bibliography.join(decoded, built.complaints) }
}

// While a run that counts has an error or an unfound key, the page has no good news.
pub proof fn never_reassures(latex: Report, log: Str) {
  claim if bib_messages.read_log(log) returns built
      and bibliography.join(latex, built.complaints) returns both
      and (built.runs.any(run => bib_messages.error_rows(run, log.lines()) > 0)
        or built.complaints.any(it => it.is_unfound)) {
    both.verdict is not (:clean | :polish | :rerun)
  }
}

pub proof fn latex_error_comes_first(log: Str, built: Bibliography) {
  claim if decode(log) returns latex
      and bibliography.join(latex, built.complaints) returns both
      and latex.run.entries.find_where(report.is_error) is some(at) {
    both.verdict is :fix_errors | :clear_helpers
      and agenda.make_agenda(both.complaints).first() is some(item)
      and item.complaints.first() is some(first)
      and first.source == :latex
      and first.kind == :error
      and first.entry == at
  }
}
