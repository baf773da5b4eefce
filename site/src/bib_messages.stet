// Reads the complaints of BibTeX and Biber, each with its place.
import ./bib_rows { Located, Program }
import ./bib_runs { BibRun }
import ./complaints { Complaint, Excerpt, Place }
import ./doubts { Doubt }
import ./paths
import ./phrases

const no_entry = "I didn't find a database entry for "

// Such a complaint is never aftermath, and never sends her to a helper file or has her delete one.
pub spec fn is_sound(complaint: Complaint) -> Bool {
  complaint.source == :bibliography
    and complaint.kind is :bib_error | :citation | :warning
    and complaint.is_unfound == (complaint.kind == :citation)
    and (not complaint.is_unfound or complaint.place == Place {})
    and complaint.cause is none
    and not complaint.is_in_helper
    and avoids_helpers(complaint.place)
}

spec fn avoids_helpers(place: Place) -> Bool {
  file = place.file else return true
  paths.extension(file).lower_ascii() is not ("aux" | "bcf" | "bst")
}

// An error that has its place on the next row is counted there.
pub spec fn reports_error(program: Program, rows: [Str], at: Int) -> Bool {
  row = rows.get(at) else return false
  match program {
    :bibtex => bib_rows.read_error_place(row) is not none
      or (bib_rows.is_general_error(row)
        and not bib_rows.places_error_above(rows.get(at + 1) else ""))
    :biber => bib_rows.read_biber(row) is some(("ERROR", _))
  }
}

fn complain(program: Program, is_error: Bool, words: Str, take place: Place) -> Complaint {
  subject = "{program.title}: {words}"
  Complaint {
    kind: if is_error { :bib_error } else { :warning },
    subject,
    message: subject,
    place,
    source: :bibliography,
  }
}

fn warn(program: Program, words: Str, take place: Place) -> Complaint {
  if not words.starts_with(no_entry) { return complain(program, false, words, place) }
  quoted = if program == :bibtex {
    words.cut('"').1?.trim_suffix("\"")
  } else {
    phrases.quoted_name(words)
  }

  Complaint {
    kind: :citation,
    subject: quoted else words[no_entry.size..],
    message: words,
    is_unfound: true,
    source: :bibliography,
  }
}

// Any file but a .bib is one that she didn't write.
fn place_in(file: Str, line: Int?) -> Place {
  path = paths.tidy(file)
  if paths.extension(path).lower_ascii() == "bib" { Place { file: path, line } } else { Place {} }
}

// Biber takes a data source of any name.
fn place_in_data_source(path: Str, line: Int, doubt: Doubt?) -> Place {
  if paths.extension(path).lower_ascii() is "aux" | "bcf" | "bst" { return Place {} }
  Place { file: path, line, doubt }
}

// The data sources that a run of Biber has named so far.
data DataSources { last: Text, are_several: Bool }

// The lower row is indented by the width of the upper one.
fn read_quote(rows: [Str]) -> Excerpt? {
  [upper, lower, ..] = rows else return none
  if not (bib_rows.is_quote(upper) and bib_rows.is_quote(lower)) { return none }
  (before, rest) = (upper[2..].trim_prefix(" "), lower[2..].trim_prefix(" "))
  after = rest.strip_prefix(" ".repeat(before.size)) else rest.trim_start()
  if before.is_blank() and after.is_blank() { none } else { Excerpt { before, after } }
}

fn read_bibtex_error(found: Located, rows: [Str], at: Int) -> Complaint {
  start = if found.is_below_message() { max(at - 1, 0) } else { at }
  words = if start < at { rows[start] } else { found.words }
  place = if bib_rows.is_general_error(words) { Place {} } else { place_in(found.file, found.line) }
  var error = complain(:bibtex, true, words.trim(), place)
  error.entry = start
  error.excerpt = read_quote(rows[at + 1..])
  if rows.get(at + 3)?.trim() == bib_rows.may_be_above and bib_rows.is_quote(rows[at + 1]) {
    error.message.add(" {bib_rows.may_be_above}")
  }

  error
}

fn read_bibtex_row(rows: [Str], at: Int) -> Complaint? {
  claim if result is some(complaint) { is_sound(complaint) }
  claim (result?.kind == :bib_error) == reports_error(:bibtex, rows, at)

  if bib_rows.read_error_place(rows[at]) is some(found) {
    return read_bibtex_error(found, rows, at)
  }

  next = rows.get(at + 1) else ""
  if bib_rows.places_error_above(next) { return none }
  if bib_rows.is_general_error(rows[at]) {
    rest = if next.starts_with(bib_rows.refers_to) { " {next.trim()}" } else { "" }
    return Complaint { ..complain(:bibtex, true, "{rows[at].trim()}{rest}", Place {}), entry: at }
  }

  var words = try rows[at].strip_prefix("Warning--"), place = Place {}
  if bib_rows.read_warning_place(words) is some(found) {
    words = found.words
    place = place_in(found.file, found.line)
  } else if bib_rows.read_warning_place(next) is some(found) and found.is_below_message() {
    place = place_in(found.file, found.line)
  }

  Complaint { ..warn(:bibtex, words.trim(), place), entry: at }
}

// Reads "BibTeX subsystem: FILE, line 14, WORDS", where the file is usually a temporary copy.
fn locate_biber(message: Str, is_warning: Bool, sources: DataSources?) -> (Place, Str)? {
  rest = try message.strip_prefix("BibTeX subsystem: ")
  lower = rest.lower_ascii()
  ending = try [".utf8", ".bib"].first_where(it => lower.contains("{it}, line "))
  end = (try lower.find_bytes("{ending}, line ")) + ending.size
  (digits, words) = rest[end..].trim_prefix(", line ").cut(',')
  line = try digits.parse_digits(10)
  place = if ending == ".bib" {
    place_in(rest[..end], line)
  } else if sources is some(named) {
    // An error comes as its file is read, but a warning may be kept until all of them have been.
    doubt: Doubt? = if is_warning and named.are_several { :several_sources } else { none }
    place_in_data_source(named.last, line, doubt)
  } else {
    Place { line, doubt: :temporary_copy }
  }

  (place, words?.trim().trim_prefix("warning: ") else message)
}

fn read_biber_row(rows: [Str], at: Int, sources: DataSources?) -> Complaint? {
  claim if result is some(complaint) { is_sound(complaint) }
  claim (result?.kind == :bib_error) == reports_error(:biber, rows, at)

  (level, message) = try bib_rows.read_biber(rows[at])
  if level is not ("ERROR" | "WARN") { return none }
  (place, words) = locate_biber(message, level == "WARN", sources) else (Place {}, message)
  if level == "ERROR" { complain(:biber, true, words, place) } else { warn(:biber, words, place) }
}

fn read_data_source(row: Str) -> Text? {
  ("INFO", words) = try bib_rows.read_biber(row) else return none
  if not words.starts_with("Found ") { return none }
  paths.tidy((try words.cut_text(" data source '").1).trim_suffix("'"))
}

pub spec fn error_rows(run: BibRun, log: [Str]) -> Int {
  rows = log.slice(run.from, run.to) else return 0
  range_list(0, rows.size).count(at => reports_error(run.program, rows, at))
}

fn read_run(run: BibRun, log: [Str]) -> List<Complaint> {
  claim result.all(is_sound)
  claim result.count(it => it.kind == :bib_error) == error_rows(run, log)

  rows = log[run.from..run.to]
  var found = List<Complaint>(), sources: DataSources? = none
  for at, row in rows {
    if read_data_source(row) is some(file) {
      are_several = sources is some(named) and (named.are_several or named.last != file)
      sources = DataSources { last: file, are_several }
    }

    reading = match run.program {
      :bibtex => read_bibtex_row(rows, at)
      :biber => read_biber_row(rows, at, sources).map(it => Complaint { ..it, entry: at })
    }

    complaint = reading else continue
    found.push(Complaint { ..complaint, entry: run.from + complaint.entry })
  }

  found
}

// What a bibliography log says. Its complaints are in the log's order.
pub type Bibliography {
  pub readonly runs: List<BibRun>,
  pub readonly earlier_runs: Int,
  pub readonly complaints: List<Complaint>,
}
  claim @complaints.all(is_sound)

pub fn read_log(log: Str) -> Bibliography {
  // Each error of each run that counts is listed once.
  claim result.runs == bib_runs.runs_that_count(bib_runs.find_runs(log.lines()))
  claim result.complaints.count(it => it.kind == :bib_error)
    == result.runs.sum(run => error_rows(run, log.lines()))

  rows = log.lines()
  all = bib_runs.find_runs(rows)
  runs = bib_runs.runs_that_count(all)
  complaints = runs.flat_map(run => read_run(run, rows))
  Bibliography { runs, earlier_runs: all.size - runs.size, complaints }
}
