import ./runs

fn complaint(rows: List<Text>) -> Complaint {
  read_message(runs.last_run(rows.join("\n")).entries) else panic("it should complain")
}

test "an error has a title, a line, and the source on each side of it" {
  found = complaint(["! Undefined control sequence.", `l.42 at \SI`, "            per day"])
  expect found.subject == `Unknown command \SI` and found.place.line == 42
  expect found.excerpt == Excerpt { before: `at \SI`, after: " per day" }
}

test "an unknown command inside a macro is the one that's named" {
  found =
    complaint(["! Undefined control sequence.", `\rate ->\mathbb `, "      R", `l.3 \rate`, ""])
  expect found.subject == `Unknown command \mathbb`
}

test "a title names what's at fault, or else keeps TeX's words" {
  expect complaint(["! LaTeX Error: File `a b.sty' not found."]).subject == "Can't find a b.sty"
  expect complaint(["! LaTeX Error: Environment algn undefined."]).subject
    == "Unknown environment algn"
  expect complaint([`! File ended while scanning use of \emph .`]).subject
    == `\emph is never closed`
  expect complaint([
    `! LaTeX Error: Command \R already defined.`,
    `     Or name \end... illegal`,
  ]).subject == `\R is defined twice`
  expect complaint(["! Package x Error: 5% is", "(x)     too much."]).subject
    == "Package x Error: 5% is too much."
}

test "citations are read from LaTeX, natbib and biblatex" {
  found = complaint([
    each(
      "LaTeX Warning: Citation `rerun to' on page 3 undefined on input line 9.",
      "Package natbib Warning: Citation `rerun to' on page iv undefined on input line 9.",
      "LaTeX Warning: Citation 'rerun to' undefined on input line 9.",
    ),
  ])
  expect found.kind == :citation and found.subject == "rerun to" and found.place.line == 9
}

test "a request for another run is told from one for Biber, and from a wrong key" {
  expect complaint(["LaTeX Warning: Label(s) may have changed. Rerun to get it right."]).kind
    == :rerun
  afterwards = "(biblatex)      and rerun LaTeX afterwards."
  expect complaint(["Package biblatex Warning: Please (re)run Biber", afterwards]).kind
    == :bibliography
  expect complaint(["Package biblatex Warning: The entry could not be found", afterwards]).kind
    == :warning
}

test "a missing file matters according to who writes it" {
  expect complaint(["No file thesis.toc."]).kind == :rerun
  expect complaint(["No file thesis.bbl."]).kind == :bibliography
  expect complaint(["No file ch/four.tex."])
    is Complaint { kind: :missing_file, subject: "ch/four.tex", .. }
}

test "a warning's subject leaves out its line and page" {
  expect complaint(["LaTeX Warning: Marginpar on page 4 moved on input line 7."]).subject
    == "Marginpar moved."
}

test "an overfull line has its text, its excess and its first line" {
  found = complaint([
    `Overfull \hbox (12.345pt too wide) in paragraph at lines 10--12`,
    `[]\T1/lmr/m/n/12 a) b`,
    " []",
  ])
  expect found.subject == "“a) b”" and found.excess == 1235 and found.place.line == 10
}

test "two tables of different widths aren't repeats of each other" {
  found = complaint([`Overfull \hbox (9.5pt too wide) in paragraph at lines 1--9`, " [][] ", " []"])
  expect found.subject == "A table, picture or formula, 9.5pt too wide"
}
