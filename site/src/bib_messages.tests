import ./complaints { Kind }
import ./fixtures { biber_log, bibtex_log, lost_comma }
import ./wording

fn summary(log: Str) -> List<Text> {
  read_log(log).complaints
    .map(it => "{it.kind.name} | {it.subject} | {wording.describe_place(it.place)}")
}

test "BibTeX's error has its place and its quote, and its closing total isn't a complaint" {
  log = bibtex_log(lost_comma)
  expect summary(log) == [
    "bib_error | BibTeX: I was expecting a `,' or a `}' | refs.bib, line 14",
    "citation | smith2019 | Whole document",
    "warning | BibTeX: empty year in nye1976 | Whole document",
  ]
  found = read_log(log).complaints
  expect found.map(it => (it.entry, it.is_unfound)) == [(4, false), (9, true), (10, false)]
  expect found[0].excerpt == Excerpt { before: "  ", after: "title = \{Flow (part 1}," }
  expect found[0].message.ends_with(bib_rows.may_be_above)
}

test "trimming the rows loses no quote" {
  log = bibtex_log(lost_comma).lines().map(row => row.trim_end()).join("\n")
  expect read_log(log).complaints[0].excerpt?.after == "  title = \{Flow (part 1},"
}

test "a quote is never read as a message" {
  quoted =
    each("a---line 9 of file b.bib", "a---while reading file b.aux", "Warning--a", "Sorry---a")
  expect summary(bibtex_log("Repeated entry---line 3 of file refs.bib\n : {quoted}\n : \n"))
    == ["bib_error | BibTeX: Repeated entry | refs.bib, line 3"]
}

test "a warning doesn't take the place of the message below it" {
  below = each("Repeated entry---line 3 of file refs.bib", "Warning--b--line 3 of file refs.bib")
  expect summary(bibtex_log("Warning--a\n{below}\n")).map(it => it.cut_last('|').1)
    == [" Whole document", " refs.bib, line 3"]
}

const subsystem = `BibTeX subsystem: C:\Temp\biber_tmp_Ab3x\9f2c_77.utf8, line 14, `

test "a temporary copy stands for the data source named last above it, in its own run" {
  found = "INFO - Found BibTeX data source"
  error = "ERROR - {subsystem}syntax error\n"
  first = biber_log("{error}{found} 'a.bib'\n{found} './o'b c.bib'\n{error}{found} 'd.bib'\n")
  expect summary(first + biber_log(error, job: "other.bcf")) == [
    "bib_error | Biber: syntax error | Unknown file, line 14 (uncertain)",
    "bib_error | Biber: syntax error | o'b c.bib, line 14",
    "bib_error | Biber: syntax error | Unknown file, line 14 (uncertain)",
  ]
}

type Named = refs | own

test "a warning about a temporary copy is uncertain just if different sources are named above it" (
  above: List<(Named, Bool)>,
  last: Named,
) {
  found = "INFO - Found BibTeX data source"
  rows = above.map(
    ((file, is_rooted)) => "{found} '{if is_rooted { "./" } else { "" }}{file.name}.bib'\n"
  )
  earlier = biber_log("{found} 'earlier.bib'\n", job: "other.bcf")
  log = biber_log("""
    {rows.join("")}{found} '{last.name}.bib'
    WARN - {subsystem}warning: junk
    ERROR - {subsystem}syntax error
    WARN - BibTeX subsystem: named.bib, line 3, warning: junk
    {found} 'later.bib'
    """)
  mark = if above.any(it => it.0 != last) { " (uncertain)" } else { "" }
  expect summary(earlier + log) == [
    "warning | Biber: junk | {last.name}.bib, line 14{mark}",
    "bib_error | Biber: syntax error | {last.name}.bib, line 14",
    "warning | Biber: junk | named.bib, line 3",
  ]
}

test "a data source needn't end in .bib, but she's never sent to a helper file" {
  (name, place) = each(("refs.txt", "refs.txt, line 14"), ("thesis.bcf", "Whole document"))
  expect summary(biber_log("INFO - Found BibTeX data source '{name}'\nERROR - {subsystem}oh\n"))
    == ["bib_error | Biber: oh | {place}"]
}

// Messages as each program prints them, beside what she should be shown.
table Message | program: Program | printed: Str                                         | kind: Kind                                    | subject: Str                                         | place: Str {
  repeated    | :bibtex          | "Repeated entry---line 30 of file ./my refs.BIB\n : @book\{a\n :        ,\nI'm skipping whatever remains of this entry" | :bib_error | "BibTeX: Repeated entry" | "my refs.BIB, line 30"
  unopened    | :bibtex          | "I couldn't open database file refs.bib\n---line 5 of file thesis.aux\n : \\bibdata\{refs\n :              }" | :bib_error | "BibTeX: I couldn't open database file refs.bib" | "Whole document"
  no_files    | :bibtex          | "I found no database files---while reading file thesis.aux" | :bib_error                             | "BibTeX: I found no database files"                  | "Whole document"
  commas      | :bibtex          | "Too many commas in name 1 of \"a,b,c,d\" for entry a\nwhile executing---line 1049 of file plain.bst" | :bib_error | "BibTeX: Too many commas in name 1 of \"a,b,c,d\" for entry a" | "Whole document"
  overflow    | :bibtex          | "Sorry---you've exceeded BibTeX's hash size 100000"  | :bib_error                                    | "BibTeX: Sorry---you've exceeded BibTeX's hash size 100000" | "Whole document"
  placed      | :bibtex          | "Sorry---too long\n---line 5 of file refs.bib"       | :bib_error                                    | "BibTeX: Sorry---too long"                           | "Whole document"
  crossref    | :bibtex          | "A bad cross reference---entry \"a\"\nrefers to entry \"b\", which doesn't exist" | :bib_error       | "BibTeX: A bad cross reference---entry \"a\" refers to entry \"b\", which doesn't exist" | "Whole document"
  month       | :bibtex          | "Warning--string name \"june\" is undefined\n--line 22 of file refs.bib" | :warning                  | "BibTeX: string name \"june\" is undefined"          | "refs.bib, line 22"
  braces      | :bibtex          | "Warning--\"a\" isn't a brace-balanced string\nwhile executing--line 9 of file plain.bst" | :warning | "BibTeX: \"a\" isn't a brace-balanced string"        | "Whole document"
  unknown     | :bibtex          | "Warning--I didn't find a database entry for \"O'Neill:19\"" | :citation                             | "O'Neill:19"                                         | "Whole document"
  syntax      | :biber           | "INFO - Found BibTeX data source 'a.bib'\nERROR - {subsystem}syntax error: at end" | :bib_error      | "Biber: syntax error: at end"                        | "a.bib, line 14"
  direct      | :biber           | "ERROR - BibTeX subsystem: bib\\b, c.bib, line 2, syntax error" | :bib_error                         | "Biber: syntax error"                                | "bib/b, c.bib, line 2"
  control     | :biber           | "ERROR - BibTeX subsystem: thesis.bcf, line 2, odd"  | :bib_error                                    | "Biber: BibTeX subsystem: thesis.bcf, line 2, odd"   | "Whole document"
  absent      | :biber           | "[9] Utils.pm:410> ERROR - Cannot find 'refs.bib'!"  | :bib_error                                    | "Biber: Cannot find 'refs.bib'!"                     | "Whole document"
  macro       | :biber           | "INFO - Found BibTeX data source 'b.bib'\nWARN - {subsystem}warning: undefined macro" | :warning     | "Biber: undefined macro"                             | "b.bib, line 14"
  twice       | :biber           | "WARN - Duplicate entry key: 'a' in file 'refs.bib'" | :warning                                      | "Biber: Duplicate entry key: 'a' in file 'refs.bib'" | "Whole document"
  uncited     | :biber           | "[9] Biber.pm:130> WARN - I didn't find a database entry for 'O'Neill:19' (section 0)" | :citation   | "O'Neill:19"                                         | "Whole document"
}

type Job = thesis | intro
type Printed { program: Program, job: Job, messages: List<Message>, has_total: Bool }

fn Printed.own(self) -> List<Message> { @messages.filter(it => it.program == @program) }

fn Printed.log(self) -> Text {
  body = @own().map(it => "{it.printed}\n").join("")
  match @program {
    :bibtex => bibtex_log(body, job: "{@job.name}.aux")
      + if @has_total { "(There were 2 error messages)\n" } else { "" }
    :biber => biber_log(body, job: "{@job.name}.bcf")
      + if @has_total { "INFO - WARNINGS: 1\nINFO - ERRORS: 1\n" } else { "" }
  }
}

test "each message of each run that counts is read once, in any company" (runs: List<Printed>) {
  set_time_limit(120s)
  var expected = List<Text>()
  for at, run in runs {
    if runs[at + 1..].any(later => later.program == run.program and later.job == run.job) {
      continue
    }

    // The warning names b.bib, so it has two sources above it if the error has named a.bib.
    own = run.own()
    for index, it in own {
      mark = if it == :macro and own[..index].has(:syntax) { " (uncertain)" } else { "" }
      expected.push("{it.kind.name} | {it.subject} | {it.place}{mark}")
    }
  }

  expect summary(runs.map(it => it.log()).join("Latexmk: applying rule\n")) == expected
}
