import ./checklist
import ./fixtures { bibtex_log, citing_log, lost_comma, whole }
import ./typesetter { Engine, Step, typeset }

fn named(name: Str, text: Str) -> Log { Log { name, text } }

// What she may paste, and which of the two logs that has.
table Paste | text: Str                             | has_latex: Bool | has_bibliography: Bool {
  latex     | citing_log()                          | true            | false
  bibtex    | bibtex_log(lost_comma)                | false           | true
  latexmk   | "Latexmk: Running\n{bibtex_log("")}"  | false           | true
  both      | citing_log() + bibtex_log(lost_comma) | true            | true
  neither   | "@book\{a, title = \{b}}"             | false           | false
}

test "a new LaTeX log replaces an open one and its bibliography's, and any other paste joins" (
  pastes: List<Paste>,
) {
  var open: Opened? = none, latex: Text? = none, other: Text? = none
  for at, paste in pastes {
    name = "paste {at}"
    if not paste.has_latex and not paste.has_bibliography {
      expect receive(open, [named(name, paste.text)]) fails Refusal.not_a_log
      continue
    }

    if paste.has_latex {
      if latex is not none { other = none }
      latex = name
    }

    if paste.has_bibliography { other = name }
    open = receive(open, [named(name, paste.text)])
    expect (open?.latex?.name, open?.bibliography?.name) == (latex, other)
  }
}

test "the list is the same however the two logs arrive" {
  (latex, bibtex) = (named("t.log", citing_log()), named("t.blg", bibtex_log(lost_comma)))
  expected = checklist.write(receive(receive(none, [latex]), [bibtex]).report)
  expect expected.starts_with("Fix the bibliography")
  for opened in [
    receive(receive(none, [bibtex]), [latex]),
    receive(none, [latex, bibtex]),
    receive(none, [named("both", latex.text + bibtex.text)]),
    receive(none, [named("both", bibtex.text + latex.text)]),
  ] {
    expect checklist.write(opened.report) == expected
  }
}

test "BibTeX's rows in the same paste move none of LaTeX's complaints, even in a damaged log" (
  steps: List<Step>,
  engine: Engine,
  is_finished: Bool,
  has_top: Bool,
  is_trimmed: Bool,
  is_first: Bool,
) {
  set_time_limit(120s)
  var tex = typeset(steps + [Step.cite([:plain])], true, false, engine: engine)
  if is_finished { tex.finish() }
  printed = if is_trimmed { tex.trimmed_log() } else { tex.log() }
  latex = "{if has_top { printed[..] } else { printed.cut('\n').1 else "" }}\n"
  bibtex = bibtex_log(lost_comma)
  both = receive(none, [named("both", if is_first { bibtex + latex } else { latex + bibtex })])
  expect both.report.complaints.filter(it => it.source == :latex) == decode(latex).complaints
  expect both.built.complaints.size == 3
}

test "several .blg files all count, and one that's empty is passed over" {
  opened = receive(none, [
    named("t.log", whole("(./t.tex)")),
    named("a.blg", bibtex_log("Warning--a", job: "a.aux")),
    named("empty.blg", ""),
    named("b.blg", bibtex_log("Warning--b", job: "b.aux")),
  ])
  expect opened.bibliography?.name == "a.blg, b.blg"
  expect opened.report.complaints.map(it => it.subject) == ["BibTeX: a", "BibTeX: b"]
}

test "the two logs share the limit, and one that's replaced takes none of it" {
  set_time_limit(120s)
  latex = named("t.log", citing_log())
  room = 20_000_000 - latex.text.size - bibtex_log("").size
  (fits, over) = (bibtex_log("x".repeat(room)), bibtex_log("x".repeat(room + 1)))
  full = receive(receive(none, [latex]), [named("t.blg", fits)])
  expect receive(full, [named("u.blg", fits)]).bibliography?.name == "u.blg"
  expect receive(full, [named("t.blg", over)]) fails Refusal.too_large_together
  expect receive(receive(none, [named("t.blg", over)]), [latex]) fails Refusal.too_large_together
  expect receive(none, [latex, named("t.blg", over)]) fails Refusal.too_large
}
