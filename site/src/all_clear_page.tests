import test_tabs { BrowserTab, css, open_tab }
import ./fixtures { asks_for_run, bibtex_log, box, foo_error, whole }
import ./page_steps { after_pasting }
import ./paths

with test_tabs

const chapter_files: List<Text> = [
  "chapters/intro.tex", "chapters/methods.tex", "chapters/results.tex",
]

// Makes the log of a thesis with a file for each of its three chapters.
fn thesis(intro: Str = "", methods: Str = "", results: Str = "", end: Str = "") -> Text {
  whole("""
    (./thesis.tex (./chapters/intro.tex
    Chapter 1.
    {intro}[1]) (./chapters/methods.tex
    Chapter 2.
    {methods}[2]) (./chapters/results.tex
    Chapter 3.
    {results}[3])
    {end})
    """)
}

fn undefined(what: Str, line: Int) -> Text {
  "\nLaTeX Warning: {what} on page 1 undefined on input line {line}.\n\n"
}

// Reads the marks in the tree, and then at the end of the copied list.
fn expect_marked(tab: BrowserTab, names: [Text]) {
  expect tab.texts(css(".part .clear")) == List<Text>.filled(names.size, "All clear")
  expect tab.texts(css(".part:has(.clear svg) .label span"))
    == names.map(name => "{paths.base_name(name).cut_text(" of ").0}")
  tab.click("Copy list")
  copied = tab.copied() else panic("the list is copied")
  if names.is_empty() {
    expect not copied.contains("All clear") and not copied.ends_with("\n\n")
  } else {
    expect copied.ends_with("\n\nAll clear: {names.join("; ")}\n") and not copied.contains("\n\n\n")
  }
}

test "a request for a run belongs to no file, and a reload or a choice changes no mark" {
  tab = after_pasting(thesis(methods: undefined("Citation `nye1976'", 30), end: asks_for_run))
  for step in 0..3 {
    if step == 1 { tab.reload() }
    if step == 2 { tab.click(css(`.part[title="chapters/methods.tex"]`)) }
    expect tab.texts(css("h1")) == ["Another run may be all you need"]
    expect tab.is_visible(css(`.part[title="Whole document"]`))
    expect_marked(tab, ["chapters/intro.tex", "chapters/results.tex"])
  }
}

test "BibTeX's error about the whole document takes no mark away" {
  tab = after_pasting(thesis(methods: undefined("Citation `nye1976'", 30), end: asks_for_run))
  tab.paste(css("h1"), bibtex_log("Sorry---you've exceeded BibTeX's hash size 100000"))
  expect tab.texts(css("h1, .start")) == ["Fix the bibliography, then build it again"]
  expect_marked(tab, ["chapters/intro.tex", "chapters/results.tex"])
}

test "a table's overfull line counts for its chapter" {
  tab = after_pasting(thesis(results: "(./tables/flux.tex{box("3--9")}) (./tables/sites.tex) "))
  expect_marked(tab, ["chapters/intro.tex", "chapters/methods.tex", "tables/sites.tex"])
}

test "a table that two chapters bring in counts for both" {
  units = "(./tables/units.tex{undefined("Reference `a'", 4)}) "
  expect_marked(after_pasting(thesis(intro: units, results: units)), ["chapters/methods.tex"])
}

test "a thesis in one file has its chapters marked" {
  log = whole("(./thesis.tex\nChapter 1.\nChapter 2.\n{undefined("Reference `a'", 4)}Chapter 3.\n)")
  expect_marked(after_pasting(log), ["Chapter 1 of thesis.tex", "Chapter 3 of thesis.tex"])
}

test "a German thesis in one file has its error in the appendix, and its chapter marked" {
  tab = after_pasting(whole("(./thesis.tex\nKapitel 1.\nAnhang A.\n{foo_error}[1] )", pages: 90))
  expect tab.texts(css(".start")) == ["Start in thesis.tex, line 9 in Anhang A"]
  expect tab.texts(css(".part :is(.label > span, .clear, .tally)"))
    == ["thesis.tex", "Kapitel 1", "All clear", "Anhang A", "1"]
  expect_marked(tab, ["Kapitel 1 of thesis.tex"])
}

test "a clean run has every file marked, and the next log takes the marks away" {
  tab = after_pasting(thesis())
  expect tab.texts(css("h1")) == ["A clean run"]
  expect_marked(tab, ["thesis.tex"] + chapter_files)
  cited = undefined("Citation `nye1976'", 30)
  tab.paste(css("h1"), thesis(intro: cited, methods: cited, results: cited))
  expect_marked(tab, [])
}

test "the names are copied in the tree's order, which isn't the log's" {
  log = whole(
    "(./t.tex (./macros.tex)\nChapter 1.\n(./a.tex) (./b.tex)\nChapter 2.\n(./a.tex (./c.tex)))"
  )
  expect_marked(after_pasting(log), [
    "t.tex", "Chapter 1 of t.tex", "a.tex", "c.tex", "b.tex", "Chapter 2 of t.tex", "macros.tex",
  ])
}

fn three_files(aux: Str = "", end: Str = "") -> Text {
  whole(
    "(./thesis.tex (./thesis.aux\n{aux}) (./intro.tex [1]) (./methods.tex [2]) )\n{end}",
    pages: 90,
  )
}

fn answers(tab: BrowserTab) -> List<Text> { tab.texts(css("h1, .item :is(h3, .subject, .spot)")) }

test "a repeated label takes every mark away, though a request for a run takes none" {
  tab = after_pasting(three_files(aux: "\nLaTeX Warning: Label `fig:rig' multiply defined.\n\n"))
  expect answers(tab) == [
    "Another run of LaTeX alone won't fix this",
    "1 repeated label",
    "fig:rig",
    "Whole document",
  ]
  expect_marked(tab, [])
  tab.paste(css("h1"), three_files(aux: "\n{asks_for_run}"))
  expect_marked(tab, ["thesis.tex", "intro.tex", "methods.tex"])
}

test "a brace that's still open at the end takes every mark away" {
  remark = `(\end occurred inside a group at level 1)`
  tab = after_pasting(
    three_files(
      end: "{remark}\n\n### simple group (level 1) entered at line 57 (\{)\n### bottom level"
    )
  )
  expect answers(tab) == ["Nothing urgent", "1 other warning", remark, "Whole document"]
  expect_marked(tab, [])
}
