import test_tabs { css, open_tab }
import ./helpers { whole }

const chapters = "(./thesis.aux) (./chapters/intro.tex [1]) (./chapters/methods.tex [2])"

fn mismatch(start: Str, begun_at: Int, ended_by: Str, ended_at: Int) -> Text {
  ending = "\\end\{{ended_by}}"
  message = "LaTeX Error: \\begin\{itemize} on input line {begun_at} ended by {ending}."
  "\n{start}{message}\n\nl.{ended_at} {ending}\n\nYour command was ignored.\n\n"
}

fn left_open(start: Str = "! ") -> Text { mismatch(start, 57, "document", 80) }

test "with several files, an open environment may be in any of them" with test_tabs {
  tab = open_tab("/")
  error = left_open(start: each("! ", "./thesis.tex:80: "))
  tab.paste(css("h1"), whole("(./thesis.tex {chapters}{error})"))
  expect tab.texts(css("h1")) == ["Fix the first error, then run again"]
  expect tab.count(css(".start")) == 0
  expect tab.texts(css(".spot")) == ["Unknown file, line 57 (uncertain)"]
  expect tab.texts(css(".advice")) == [
    `Look for \begin{itemize} at line 57 of your source files: thesis.tex, chapters/intro.tex, chapters/methods.tex. It needs an \end{itemize}.`,
  ]
  expect tab.texts(css(`.part[title="Unknown file"] .tally`)) == ["1"]
  tab.click("Copy list")
  expect tab.copied()?.ends_with("\n   Unknown file, line 57 (uncertain)\n") == true
}

test "with one file it's in that one, though not surely in the last chapter" with test_tabs {
  tab = open_tab("/")
  error = left_open(start: each("! ", "./thesis.tex:80: "))
  tab.paste(css("h1"), whole("(./thesis.tex (/texmf/a.sty) (./thesis.aux)\nChapter 1.{error})"))
  expect tab.texts(css(".start")) == ["Start in thesis.tex, line 57"]
  expect tab.texts(css(".spot")) == ["thesis.tex, line 57"]
}

test "a mismatch with any other \\end is where TeX stopped" with test_tabs {
  tab = open_tab("/")
  error = mismatch("! ", 12, each("figure", "documentation"), 30)
  tab.paste(css("h1"), whole("(./thesis.tex (./chapters/methods.tex{error}))"))
  expect tab.texts(css(".spot")) == ["chapters/methods.tex, line 30"]
}
