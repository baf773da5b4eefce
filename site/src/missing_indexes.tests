import test_tabs { css, open_tab }
import ./complaints { Place }
import ./fixtures { asks_for_run, begun, labels_changed, whole }
import ./report

const missing = "No file thesis.acr.\nNo file thesis.ind.\n\n{asks_for_run}"

test "a missing index and glossary come before the request for a run" with test_tabs {
  tab = open_tab("/")
  tab.paste(css("h1"), whole("(./thesis.tex\n{missing})"))
  expect tab.texts(css("h1")) == ["Build the index or glossary, then run again"]
  expect tab.texts(css(".item h3"))
    == ["The index or glossary needs building", "LaTeX needs another run"]
  expect tab.texts(css(".item:first-child :is(.subject, .spot)")) == [
    "thesis.acr, which makeglossaries builds",
    "Whole document",
    "thesis.ind, which makeindex builds",
    "Whole document",
  ]
  tab.click("Copy list")
  expect tab.copied() == """
    Build the index or glossary, then run again

    1. The index or glossary needs building
       - thesis.acr, which makeglossaries builds — Whole document
       - thesis.ind, which makeindex builds — Whole document

    2. LaTeX needs another run
       - {labels_changed} — Whole document

    All clear: thesis.tex

    """
}

test "an unbuilt bibliography is just as urgent, and comes before both" with test_tabs {
  tab = open_tab("/")
  tab.paste(css("h1"), whole("(./thesis.tex\n{missing}No file thesis.bbl.\n)"))
  expect tab.texts(css("h1")) == ["Run BibTeX or Biber, then LaTeX twice"]
  expect tab.texts(css(".item h3")) == [
    "The bibliography needs building",
    "The index or glossary needs building",
    "LaTeX needs another run",
  ]
  expect tab.texts(css(".urgency")) == ["Worth a look", "Worth a look", "Worth a look"]
}

table Index | ending: Str | builder: Str {
  subjects  | "ind"       | "makeindex"
  symbols   | "nls"       | "makeindex"
  glossary  | "gls"       | "makeglossaries"
  acronyms  | "acr"       | "makeglossaries"
}

table Other | text: Str {
  error     | "! Oh.\nl.1 a\n\n\n"
  unbuilt   | "No file thesis.bbl.\n"
  contents  | "No file thesis.toc.\n"
  chapter   | "No file results.tex.\n"
  citation  | "\nLaTeX Warning: Citation `a' on page 1 undefined on input line 2.\n\n"
  undefined | "\nLaTeX Warning: There were undefined references.\n\n"
  overfull  | "\nOverfull \\hbox (1pt too wide)\na\n []\n\n"
}

test "only an error, a partial log or an unbuilt bibliography outranks a missing index" (
  above: List<Other>,
  index: Index,
  below: List<Other>,
  is_whole: Bool,
) {
  (before, after) = (above.map(it => "{it.text}").join(""), below.map(it => "{it.text}").join(""))
  body = "(./thesis.tex\n{before}No file thesis.{index.ending}.\n{after})"
  decoded = report.decode(if is_whole { whole(body) } else { begun(body) })
  expect decoded.verdict.headline
    == if (above + below).has(:error) {
      "Fix the first error, then run again"
    } else if not is_whole {
      "This is only part of a log"
    } else if (above + below).has(:unbuilt) {
      "Run BibTeX or Biber, then LaTeX twice"
    } else {
      "Build the index or glossary, then run again"
    }

  expect decoded.complaints.filter(it => it.subject.contains(index.builder)).map(it => it.place)
    == [Place {}]
}

test "an index is known by its ending, however its name is printed" {
  (printed, shown) = each(
    (`"my thesis".ind`, "my thesis.ind"),
    (`"my thesis.ind"`, "my thesis.ind"),
    ("./build/THESIS.IND", "build/THESIS.IND"),
  )
  decoded = report.decode(whole("(./thesis.tex\nNo file {printed}.\n)"))
  expect decoded.complaints.map(it => it.subject) == ["{shown}, which makeindex builds"]
}
