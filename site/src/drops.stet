// Decides which of the files that she gives is LaTeX's log, and which are the bibliography's. She
// may drop a whole folder's files, and a paste counts as one file.
import ./bib_runs
import ./logs { Log, Refusal, text_of }
import ./openings
import ./report { Report, decode }

// Her other files may be large, so they're only read if none of the first has LaTeX's banner.
pub type Turn = first | if_needed | if_top_has_banner

// What a file's name says about it. LaTeX's log is taken from the lowest rank that has one.
table Naming | turn: Turn         | rank: Int {
  dot_log    | :first             | 0
  dot_txt    | :if_needed         | 1
  other      | :if_top_has_banner | 1
  dot_blg    | :first             | 2
}

fn naming(name: Str) -> Naming {
  lower = name.lower_ascii()
  if lower.ends_with(".log") { return :dot_log }
  if lower.ends_with(".blg") { return :dot_blg }
  if lower.ends_with(".txt") { :dot_txt } else { :other }
}

// A file that comes alone is read whatever its name.
pub fn turn_to_read(name: Str, files_dropped: Int) -> Turn {
  if files_dropped == 1 { :first } else { naming(name).turn }
}

// A log by another name shows itself within this many bytes.
pub const top_bytes = 10_000

pub fn has_banner(text: Str) -> Bool {
  text.lines().any(row => openings.read_banner(row) is not none)
}

// METAFONT leaves a .log too, which reads much like one of LaTeX's that has lost its top.
fn is_latex_log(log: Log, decoded: Report) -> Bool {
  is_foreign = not decoded.run.has_top() and openings.is_any_banner(log.text.cut('\n').0)
  decoded.is_log() and not (is_foreign and naming(log.name) == :dot_log)
}

spec fn is_dot_log(name: Str) -> Bool { name.lower_ascii().ends_with(".log") }

spec fn holds_latex(log: Log) -> Bool { is_latex_log(log, decode(bib_runs.separate(log.text).0)) }

spec fn is_stray(log: Log) -> Bool {
  is_dot_log(log.name) and not holds_latex(log) and bib_runs.separate(log.text).1.is_empty()
}

// A .log that holds LaTeX's is the one that's read. One that may have been meant for it is only
// passed over if another is read.
pub spec fn reads_what_she_meant(logs: [Log], latex: Log?) -> Bool {
  every log in logs {
    (not (is_dot_log(log.name) and holds_latex(log))
        or latex == Log { name: log.name, text: bib_runs.separate(log.text).0 })
      and (not is_stray(log) or logs.any(other => is_dot_log(other.name) and holds_latex(other)))
  }
}

// What one file holds.
type Contents {
  log: read Log,
  bibliography: Text,  // These are the rows of BibTeX's and Biber's runs.
  rest: Text,
  decoded: Report,   // This is the report on the rest.
  latex_rank: Int?,  // This is none unless the rest is LaTeX's log.
}

fn look_inside(log: Log) -> Contents {
  (rest, bibliography) = bib_runs.separate(log.text)
  decoded = decode(rest)
  latex_rank: Int? = if is_latex_log(log, decoded) { naming(log.name).rank } else { none }
  Contents { log, bibliography, rest, decoded, latex_rank }
}

fn Contents.is_stray(self) -> Bool {
  naming(@log.name) == :dot_log and @latex_rank is none and @bibliography.is_empty()
}

// Returns the index of LaTeX's log, if there is one. It fails where she may have meant another.
fn choose_latex(files: [Contents]) -> Int? {
  proved require every file in files {
    file.latex_rank is none or file.latex_rank == naming(file.log.name).rank
  }

  // A .log has rank 0. One that holds LaTeX's is chosen, and only that lets a stray be passed over.
  claim if succeeds {
    every at, file in files {
      (file.latex_rank != 0 or result == at)
        and (not file.is_stray() or files.any(other => other.latex_rank == 0))
    }
  }

  best = files.filter_map(it => it.latex_rank).min()
  var candidates = List<Int>(), strays = List<Text>()
  for at, file in files {
    invariant every done in 0..at {
      best is none or files[done].latex_rank != best or candidates.has(done)
    }

    invariant if files[..at].any(it => it.is_stray()) { not strays.is_empty() }

    if best is not none and file.latex_rank == best { candidates.push(at) }
    if file.is_stray() { strays.push(file.log.name) }
  }

  if candidates.size > 1 {
    fail Refusal.several_logs(candidates.map(at => files[at].log.name))
  }

  if not strays.is_empty() and best != Naming.dot_log.rank { fail Refusal.strays(strays) }
  candidates.first()
}

// A thesis with a bibliography in each chapter has a .blg for each. A file is kept whole, so that
// its rows keep their numbers, unless it has LaTeX's log too.
fn join_bibliographies(files: [Contents], latex: Int?) -> Log? {
  var names = List<Str>(), texts = List<Str>()
  for at, file in files {
    if file.bibliography.is_empty() { continue }
    names.push(file.log.name)
    texts.push(if at == latex { file.bibliography } else { file.log.text })
  }

  if names.is_empty() { none } else { Log { name: names.join(", "), text: texts.join("\n") } }
}

// What was pasted or dropped at one time. `decoded` is the report on its LaTeX log.
pub data Given { latex: Log?, decoded: Report, bibliography: Log? }

pub fn sort_out(logs: [Log]) -> Given {
  claim if succeeds { result.decoded == decode(text_of(result.latex)) }
  claim if succeeds { reads_what_she_meant(logs, result.latex) }

  // The order of the drop changes nothing.
  sorted = logs.sorted_by(log => (naming(log.name).rank, log.name[..]))
  var files = sorted.map(look_inside)
  chosen = choose_latex(files)
  bibliography = join_bibliographies(files, chosen)
  at = chosen else return Given { latex: none, decoded: decode(""), bibliography }
  Contents { log, rest, decoded, .. } = files.swap_remove(at)
  Given { latex: Log { name: log.name, text: rest }, decoded, bibliography }
}
