import ./agenda
import ./bib_messages
import ./checklist
import ./fixtures {
  asks_for_run, begun, bibtex_log, citing_log, labels_changed, lost_comma, no_entry, whole,
}
import ./outline
import ./timeline

fn joined(latex: Str, bibliography: Str) -> Report {
  join(report.decode(latex), bib_messages.read_log(bibliography).complaints)
}

test "BibTeX's error comes first, its key is marked, and its warning joins the others" {
  expect checklist.write(joined(citing_log(), bibtex_log(lost_comma))) == """
    Fix the bibliography, then build it again

    1. BibTeX: I was expecting a `,' or a `}'
       refs.bib, line 14

    2. 2 missing citations
       - nye1976 — chapters/methods.tex, line 30; chapters/methods.tex, line 48
       - smith2019 (not found in your .bib files) — chapters/methods.tex, line 44

    3. LaTeX needs another run
       - {labels_changed} — Whole document

    4. 1 other warning
       - BibTeX: empty year in nye1976 — Whole document

    """
}

test "a key that LaTeX doesn't report is counted once, though several runs miss it" {
  runs = bibtex_log(no_entry("a") + no_entry("a")) + bibtex_log(no_entry("a"), job: "b.aux")
  expect joined(whole("(./t.tex)"), runs).complaints.map(it => (it.subject, it.is_unfound))
    == [("a", true)]
}

test "a label that's spelled like an unfound key is neither marked nor taken for its row" {
  label = "LaTeX Warning: Reference `a' on page 1 undefined on input line 2.\n\n"
  found = joined(whole("(./t.tex\n{label})"), bibtex_log(no_entry("a"))).complaints
  expect found.map(it => (it.kind, it.is_unfound)) == [(:reference, false), (:citation, true)]
}

test "a .bib file follows her other files in the tree, and has no pin on the map" {
  both = joined(citing_log(), bibtex_log("Repeated entry---line 3 of file bib/refs.bib\n"))
  expect outline.make_outline(both).map((_, part) => "{part.label}: {part.complaints.size}")
    == ["thesis.tex: 0", "methods.tex: 3", "refs.bib: 1", "Whole document: 1"]
  expect timeline.lay_out(both) == timeline.lay_out(report.decode(citing_log()))
}

table Said  | text: Str {
  error     | "! Oh.\nl.1 a\n\n\n"
  unbuilt   | "No file thesis.bbl.\n"
  index     | "No file thesis.ind.\n"
  rerun     | asks_for_run
  citation  | "LaTeX Warning: Citation `a' on page 1 undefined on input line 2.\n\n"
  undefined | "LaTeX Warning: There were undefined references.\n\n"
  overfull  | "Overfull \\hbox (1pt too wide)\na\n []\n\n"
}

fn latex_log(said: [Said], is_whole: Bool, more: Str = "") -> Text {
  body = "(./thesis.tex\n{said.map(it => "{it.text}").join("")}{more})"
  if is_whole { whole(body) } else { begun(body) }
}

test "the verdict treats a marked key as it does a missing file" (
  said: List<Said>,
  is_whole: Bool,
) {
  expect joined(latex_log(said, is_whole), bibtex_log(no_entry(each("a", "b")))).verdict
    == report.decode(latex_log(said, is_whole, more: "No file results.tex.\n")).verdict
}

test "its errors follow LaTeX's alone, by message in the log's order, and none is aftermath" (
  said: List<Said>,
  is_whole: Bool,
) {
  errors = ["Z", "A", "Z"].map(words => "{words}---line 1 of file a.bib\n").join("")
  both = joined(latex_log(said, is_whole), bibtex_log("Warning--a\n{errors}"))
  expect both.verdict == if said.has(:error) { :fix_errors } else { :fix_bibliography }
  items = agenda.make_agenda(both.complaints)
  first = if said.has(:error) { 1 } else { 0 }
  expect items[first..first + 2].map(item => (item.topic.error, item.to_fix().size))
    == [("BibTeX: Z", 2), ("BibTeX: A", 1)]
}

test "a warning of BibTeX's leaves a clean run with nothing urgent" {
  expect joined(whole("(./t.tex)"), bibtex_log("Warning--There were undefined\n")).verdict
    == :polish
}
