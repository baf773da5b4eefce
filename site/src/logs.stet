// The logs that are open, and what a new one does to them.
import ./agenda
import ./bib_messages { Bibliography }
import ./bibliography
import ./complaints { Source }
import ./drops
import ./report { Report, decode }

pub const most_megabytes = 20
pub const most_bytes = most_megabytes * 1_000_000

pub data Log { name: Text, text: Text }

pub type Refusal =
  | not_a_log
  | too_large
  | too_large_together
  | several_logs(names: List<Text>)
  | strays(names: List<Text>)  // These end in .log, but hold neither LaTeX's nor a bibliography's.

pub fn text_of(log: Log?) -> Str {
  if log is some(it) { it.text } else { "" }
}

pub type Opened {
  pub readonly latex: Log?,
  pub readonly bibliography: Log?,
  pub readonly built: Bibliography,
  pub readonly report: Report,
}
  // The page only shows what these gave, so the claims about them hold of the page's report.
  claim @built == bib_messages.read_log(text_of(@bibliography))
  claim @report == bibliography.join(decode(text_of(@latex)), @built.complaints)

pub fn Opened.log_from(self, source: Source) -> read Log? {
  if source == :latex { @latex } else { @bibliography }
}

// Returns what's open once she has given these logs.
pub fn receive(open: Opened?, logs: [Log]) -> Opened {
  claim if succeeds { drops.reads_what_she_meant(logs, result.latex) }
  claim if succeeds {
    text_of(result.latex).size + text_of(result.bibliography).size <= 20_000_000
  }

  if logs.sum(log => log.text.size) > most_bytes { fail Refusal.too_large }
  given = drops.sort_out(logs)
  if given.latex is none and given.bibliography is none { fail Refusal.not_a_log }

  latex = if given.latex is none { open?.latex } else { given.latex }
  keeps_bibliography = given.bibliography is none and open?.latex is none
  kept = if keeps_bibliography { open?.bibliography } else { given.bibliography }
  if text_of(latex).size + text_of(kept).size > most_bytes { fail Refusal.too_large_together }

  decoded = if given.latex is none { decode(text_of(latex)) } else { given.decoded }
  built = bib_messages.read_log(text_of(kept))
  Opened { latex, bibliography: kept, built, report: bibliography.join(decoded, built.complaints) }
}

// While a run that counts has an error or an unfound key, the page has no good news.
pub proof fn never_reassures(latex: Report, log: Str) {
  claim if bib_messages.read_log(log) returns built
      and bibliography.join(latex, built.complaints) returns both
      and (built.runs.any(run => bib_messages.error_rows(run, log.lines()) > 0)
        or built.complaints.any(it => it.is_unfound)) {
    both.verdict is not (:clean | :polish | :rerun)
  }
}

pub proof fn latex_error_comes_first(log: Str, built: Bibliography) {
  claim if decode(log) returns latex
      and bibliography.join(latex, built.complaints) returns both
      and latex.run.entries.find_where(report.is_error) is some(at) {
    both.verdict is :fix_errors | :clear_helpers
      and agenda.make_agenda(both.complaints).first() is some(item)
      and item.complaints.first() is some(first)
      and first.source == :latex
      and first.kind == :error
      and first.entry == at
  }
}
