import test_tabs { css, open_tab }
import ./advice
import ./answers { certain_places, places_in }
import ./fixtures { begun, whole }
import ./report
import ./typesetter { Engine, Step, typeset }
import ./wording

const chapters = "(./thesis.aux) (./chapters/intro.tex [1]) (./chapters/methods.tex [2])"

fn mismatch(start: Str, begun_at: Int, ended_by: Str, ended_at: Int) -> Text {
  ending = "\\end\{{ended_by}}"
  message = "LaTeX Error: \\begin\{itemize} on input line {begun_at} ended by {ending}."
  "\n{start}{message}\n\nl.{ended_at} {ending}\n\nYour command was ignored.\n\n"
}

fn left_open(start: Str = "! ") -> Text { mismatch(start, 57, "document", 80) }

test "with several files, an open environment may be in any of them" with test_tabs {
  tab = open_tab("/")
  error = left_open(start: each("! ", "./thesis.tex:80: "))
  tab.paste(css("h1"), whole("(./thesis.tex {chapters}{error})"))
  expect tab.texts(css("h1")) == ["Fix the first error, then run again"]
  expect tab.count(css(".start")) == 0
  expect tab.texts(css(".spot")) == ["Unknown file, line 57 (uncertain)"]
  expect tab.texts(css(".advice")) == [
    `Look for \begin{itemize} at line 57 of your source files: thesis.tex, chapters/intro.tex, chapters/methods.tex. It needs an \end{itemize}.`,
  ]
  expect tab.texts(css(`.part[title="Unknown file"] .tally`)) == ["1"]
  tab.click("Copy list")
  expect tab.copied()?.ends_with("\n   Unknown file, line 57 (uncertain)\n") == true
}

test "with one file it's in that one, though not surely in the last chapter" with test_tabs {
  tab = open_tab("/")
  error = left_open(start: each("! ", "./thesis.tex:80: "))
  tab.paste(css("h1"), whole("(./thesis.tex (/texmf/a.sty) (./thesis.aux)\nChapter 1.{error})"))
  expect tab.texts(css(".start")) == ["Start in thesis.tex, line 57"]
  expect tab.texts(css(".spot")) == ["thesis.tex, line 57"]
}

test "a mismatch with any other \\end is where TeX stopped" with test_tabs {
  tab = open_tab("/")
  error = mismatch("! ", 12, each("figure", "documentation"), 30)
  tab.paste(css("h1"), whole("(./thesis.tex (./chapters/methods.tex{error}))"))
  expect tab.texts(css(".spot")) == ["chapters/methods.tex, line 30"]
}

test "she's told where to search, though another error heads the item" with test_tabs {
  tab = open_tab("/")
  earlier = each(mismatch("! ", 12, "figure", 30), "\n! Oh.\nl.78 a\n\n\n")
  tab.paste(css("h1"), whole("(./thesis.tex {chapters}{earlier}{left_open()})"))
  expect tab.count(css(".item")) == 1
  expect tab.texts(css(".advice")).map(it => it.contains("thesis.tex, chapters/intro.tex"))
    == [false, true]
}

test "one file isn't certain if the log may have lost another" {
  unknown: List<Text> = ["Unknown file, line 57 (uncertain)"]
  expect places_in("{each("", "(./last.tex", "(./last.tex)")}{left_open()})") == unknown
  expect places_in(begun("(./thesis.tex{left_open(start: "./last.tex:80: ")}")) == unknown
  error = left_open(start: each("! ", "./thesis.tex:80: "))
  expect places_in(
    each(whole("(./thesis.tex{error}))"), begun("(./thesis.tex (my a.tex\n){error}"))
  ) == ["thesis.tex, line 57 (uncertain)"]
}

test "with no file to list, the advice has no list" {
  errors = report.decode(left_open()).complaints
  expect advice.for_error(errors[0], errors)
    == `Look for \begin{itemize} at line 57 of your source files. It needs an \end{itemize}.`
}

test "aftermath goes by where TeX stopped, and not by the line of the \\begin" {
  (above, below) = ("\n! Oh.\nl.55 a\n\n\n", "! Missing } inserted.\nl.80 a\n\n\n")
  log = whole("(./thesis.tex {each("", chapters)}{above}{left_open()}{below})")
  expect report.decode(log).complaints.map(it => (it.subject, it.cause)) == [
    ("Oh.", none),
    (`A \begin and its \end don't match`, none),
    ("A brace or bracket has no partner", `A \begin and its \end don't match`),
  ]
}

test "an environment that's left open is given a file just if no other of hers could hold it" (
  steps: List<Step>,
  is_terminal: Bool,
  names_files: Bool,
  engine: Engine,
) {
  var tex = typeset(steps, is_terminal, names_files, engine: engine)
  tex.print_on_new_line("\n(/texmf/pgf.code.tex) (./uni.sty) (./thesis.bbl)")
  tex.end_inside("proof", 57)
  tex.print("(./later.tex)")
  tex.finish()
  found = report.decode(tex.log()).complaints.sorted_by(it => it.entry)
  expect found.map(it => it.kind) == tex.truths.map(truth => truth.0)
  error = found[found.size - 1]
  if tex.sources.size == 1 {
    expect wording.describe_place(error.place) == "thesis.tex, line 57"
  } else {
    expect wording.describe_place(error.place) == "Unknown file, line 57 (uncertain)"
    expect advice.for_error(error, [error]).contains(": {tex.sources.join(", ")}. ")
  }
}

test "an environment that's left open is seen wherever the margin falls, though rows are trimmed" {
  var tex = typeset([], false, each(true, false), engine: each(:pdftex, :xetex, :luatex))
  tex.end_inside("x".repeat(each(1..81)), 57)
  tex.finish()
  expect certain_places(each(tex.log(), tex.trimmed_log())) == [(:error, "thesis.tex", 57)]
}
