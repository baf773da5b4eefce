import ./fixtures { bibtex_log, citing_log, lost_comma, whole }

// What a thesis's folder may hold.
table File  | title: Str     | text: Str                        | has_latex: Bool              | has_bibliography: Bool {
  thesis    | "thesis.log"   | citing_log()                     | true                         | false
  figure    | "FIGURE.LOG"   | whole("(./figure.tex)")          | true                         | false
  latexmk   | "latexmk.log"  | citing_log() + bibtex_log("")    | true                         | true
  bibtex    | "bibtex.log"   | bibtex_log("Warning--a")         | false                        | true
  missfont  | "missfont.log" | "mktextfm larm1200"              | false                        | false
  empty     | "empty.log"    | ""                               | false                        | false
  metafont  | "larm1200.log" | "This is METAFONT, Version 2.7\n(./larm1200.mf [0] )\n" | false | false
  blg       | "thesis.blg"   | bibtex_log(lost_comma)           | false                        | true
  other_blg | "intro.blg"    | bibtex_log("", job: "intro.aux") | false                        | true
}

test "in any order, a drop is read unless it has two LaTeX logs, or a stray and none" (
  drawn: List<File>,
) {
  set_time_limit(120s)
  files = Set.of(drawn.first_items(4)).keys()
  before = logs.receive(none, [Log { name: "old.log", text: whole("(./thesis.tex)") }])
  latex = files.filter(file => file.has_latex)
  has_stray = files.any(file => not file.has_latex and not file.has_bibliography)
  is_refused = files.is_empty() or latex.size > 1 or (has_stray and latex.is_empty())
  dropped = files.map(file => Log { name: file.title, text: file.text })
  after = logs.receive(before, dropped) catch Refusal(_) {
    expect is_refused
    return
  }

  expect not is_refused
  expect after.latex?.name == (latex.first()?.title else "old.log")
  expect (after.bibliography?.name.split_text(", ") else []).sorted()
    == files.filter(file => file.has_bibliography).map(file => file.title).sorted()
  expect logs.receive(before, dropped.reversed()) == after
  expect logs.receive(none, [after.latex, after.bibliography].filter_map(it => it)).report
    == after.report
}
