import test_tabs { css, open_tab }
import ./helpers { whole }

const rerun = "\nLaTeX Warning: Label(s) may have changed. Rerun to get cross-references right.\n\n"
const missing = "No file thesis.acr.\nNo file thesis.ind.\n{rerun}"

test "a missing index and glossary come before the request for a run" with test_tabs {
  tab = open_tab("/")
  tab.paste(css("h1"), whole("(./thesis.tex\n{missing})"))
  expect tab.texts(css("h1")) == ["Build the index or glossary, then run again"]
  expect tab.texts(css(".item h3"))
    == ["The index or glossary needs building", "LaTeX needs another run"]
  expect tab.texts(css(".item:first-child :is(.subject, .spot)")) == [
    "thesis.acr, which makeglossaries builds",
    "Whole document",
    "thesis.ind, which makeindex builds",
    "Whole document",
  ]
  tab.click("Copy list")
  expect tab.copied() == """
    Build the index or glossary, then run again

    1. The index or glossary needs building
       - thesis.acr, which makeglossaries builds — Whole document
       - thesis.ind, which makeindex builds — Whole document

    2. LaTeX needs another run
       - Label(s) may have changed. Rerun to get cross-references right. — Whole document

    """
}

test "an unbuilt bibliography is just as urgent, and comes before both" with test_tabs {
  tab = open_tab("/")
  tab.paste(css("h1"), whole("(./thesis.tex\n{missing}No file thesis.bbl.\n)"))
  expect tab.texts(css("h1")) == ["Run BibTeX or Biber, then LaTeX twice"]
  expect tab.texts(css(".item h3")) == [
    "The bibliography needs building",
    "The index or glossary needs building",
    "LaTeX needs another run",
  ]
  expect tab.texts(css(".urgency")) == ["Worth a look", "Worth a look", "Worth a look"]
}
