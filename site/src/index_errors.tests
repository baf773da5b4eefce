import test_tabs { css, open_tab }
import ./fixtures { foo_error, whole }

with test_tabs

const usual = "A _ or ^ or a math command is outside $…$, or a $ has no partner. For an underscore in text, write \\_."

const error = """
  ! Missing $ inserted.
  l.12   \\item flow_
                    rate, 4

  """

fn shown(files: Str) -> List<Text> {
  tab = open_tab("/")
  tab.paste(css("h1"), whole("(./thesis.tex (./thesis.aux) {files}[1] )", pages: 90))
  tab.texts(css("h1, .item :is(h3, .spot, .advice)"))
}

test "an error in an index or a glossary sends her to her entry" {
  set_time_limit(120s)
  (file, list, entry) = each(
    ("thesis.ind", "index", `\index entry`),
    ("thesis.gls", "glossary", "glossary entry"),
    ("thesis.acr", "acronym", "acronym entry"),
    ("thesis.nls", "nomenclature", `\nomenclature entry`),
  )
  expect shown("(./{file}\n{error})") == [
    "Fix the first error, then run again",
    "Math and text are mixed up",
    "{file}, line 12",
    "{usual} {file} is built from your {list} entries. Fix the {entry} in your source, run LaTeX, and then build the file again.",
  ]
}

test "an error in the contents still calls for deleting them" {
  expect shown("(./thesis.toc\n{error})") == [
    "Delete LaTeX's helper files, then run again",
    "Math and text are mixed up",
    "thesis.toc, line 12",
    "LaTeX wrote this file, so don't edit it. Delete it and run again.",
  ]
}

test "a list that the verdict doesn't name is only deleted by the advice, and only if it's the run's" {
  (fix, delete) = (
    "Fix the first error, then run again",
    "LaTeX wrote this file, so don't edit it. Delete it and run again.",
  )
  (file, verdict, advice) = each(
    ("thesis.loa", fix, delete),
    ("thesis.lot", "Delete LaTeX's helper files, then run again", delete),
    ("other.loa", fix, "Check its spelling, or load the package that defines it."),
  )
  expect shown("(./{file}\n{foo_error})")
    == [verdict, `Unknown command \foo`, "{file}, line 9", advice]
}

test "the same error in the contents and in the index gets the right advice for each" {
  expect shown("(./thesis.toc\n{error}[1]) (./thesis.ind\n{error})")[2..] == [
    "thesis.toc, line 12",
    "thesis.ind, line 12",
    "LaTeX wrote thesis.toc, so don't edit it. Delete it and run again.",
    "{usual} thesis.ind is built from your index entries. Fix the \\index entry in your source, run LaTeX, and then build the file again.",
  ]
}
