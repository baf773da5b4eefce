// The logs that are open, and what a new one does to them.
import ./agenda
import ./bib_messages { Bibliography }
import ./bib_runs
import ./bibliography
import ./complaints { Source }
import ./openings
import ./report { Report, decode }

pub const most_megabytes = 20
pub const most_bytes = most_megabytes * 1_000_000

pub data Log { name: Text, text: Text }

pub type Refusal = not_a_log | too_large | too_large_together

fn text_of(log: Log?) -> Str {
  if log is some(it) { it.text } else { "" }
}

pub type Opened {
  pub readonly latex: Log?,
  pub readonly bibliography: Log?,
  pub readonly built: Bibliography,
  pub readonly report: Report,
}
  // The page only shows what these gave, so the claims about them hold of the page's report.
  claim @built == bib_messages.read_log(text_of(@bibliography))
  claim @report == bibliography.join(decode(text_of(@latex)), @built.complaints)

pub fn Opened.log_from(self, source: Source) -> read Log? {
  if source == :latex { @latex } else { @bibliography }
}

// What was pasted or dropped at one time. `decoded` is the report on its LaTeX log.
type Given { latex: Log?, decoded: Report, bibliography: Log? }

fn sort_out(logs: [Log]) -> Given {
  claim result.decoded == decode(text_of(result.latex))

  var latex: Log? = none, decoded = decode(""), others = List<Log>()
  for log in logs {
    (rest, runs) = bib_runs.separate(log.text)
    found = decode(rest)
    is_latex = latex is none and found.is_log()
    if is_latex {
      latex = Log { name: log.name, text: rest }
      decoded = found
    }

    if not runs.is_empty() {
      others.push(Log { name: log.name, text: if is_latex { runs } else { log.text } })
    }
  }

  (name, text) = (others.map(it => it.name).join(", "), others.map(it => it.text).join("\n"))
  Given { latex, decoded, bibliography: if others.is_empty() { none } else { Log { name, text } } }
}

pub fn is_dot_log(name: Str) -> Bool { name.lower_ascii().ends_with(".log") }

// METAFONT leaves a .log too, which reads much like one of LaTeX's that has lost its top.
fn is_latex_log(log: Log, decoded: Report) -> Bool {
  is_foreign = decoded.run.engine is none and openings.is_any_banner(log.text.cut('\n').0)
  decoded.is_log() and not (is_foreign and is_dot_log(log.name))
}

spec fn holds_latex(log: Log) -> Bool { is_latex_log(log, decode(bib_runs.separate(log.text).0)) }

spec fn is_stray(log: Log) -> Bool {
  is_dot_log(log.name) and not holds_latex(log) and bib_runs.separate(log.text).1.is_empty()
}

// A .log that holds LaTeX's is the one that's read. One that may have been meant for it is only
// passed over if another is read.
spec fn reads_what_she_meant(logs: [Log], latex: Log?) -> Bool {
  every log in logs {
    (not (is_dot_log(log.name) and holds_latex(log))
        or latex == Log { name: log.name, text: bib_runs.separate(log.text).0 })
      and (not is_stray(log) or logs.any(other => is_dot_log(other.name) and holds_latex(other)))
  }
}

// Returns what's open once she has given these logs.
pub fn receive(open: Opened?, logs: [Log]) -> Opened {
  claim if succeeds { reads_what_she_meant(logs, result.latex) }
  claim if succeeds {
    text_of(result.latex).size + text_of(result.bibliography).size <= 20_000_000
  }

  if logs.sum(log => log.text.size) > most_bytes { fail Refusal.too_large }
  given = sort_out(logs)
  if given.latex is none and given.bibliography is none { fail Refusal.not_a_log }

  latex = if given.latex is none { open?.latex } else { given.latex }
  keeps_bibliography = given.bibliography is none and open?.latex is none
  kept = if keeps_bibliography { open?.bibliography } else { given.bibliography }
  if text_of(latex).size + text_of(kept).size > most_bytes { fail Refusal.too_large_together }

  decoded = if given.latex is none { decode(text_of(latex)) } else { given.decoded }
  built = bib_messages.read_log(text_of(kept))
  Opened { latex, bibliography: kept, built, report: bibliography.join(decoded, built.complaints) }
}

// While a run that counts has an error or an unfound key, the page has no good news.
pub proof fn never_reassures(latex: Report, log: Str) {
  claim if bib_messages.read_log(log) returns built
      and bibliography.join(latex, built.complaints) returns both
      and (built.runs.any(run => bib_messages.error_rows(run, log.lines()) > 0)
        or built.complaints.any(it => it.is_unfound)) {
    both.verdict is not (:clean | :polish | :rerun)
  }
}

pub proof fn latex_error_comes_first(log: Str, built: Bibliography) {
  claim if decode(log) returns latex
      and bibliography.join(latex, built.complaints) returns both
      and latex.run.entries.find_where(report.is_error) is some(at) {
    both.verdict is :fix_errors | :clear_helpers
      and agenda.make_agenda(both.complaints).first() is some(item)
      and item.complaints.first() is some(first)
      and first.source == :latex
      and first.kind == :error
      and first.entry == at
  }
}
