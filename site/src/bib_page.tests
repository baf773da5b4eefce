import test_tabs { BrowserTab, becomes_true, css, open_tab }
import ./fixtures {
  asks_for_run, biber_log, bibtex_log, citing_log, labels_changed, lost_comma, no_entry, whole,
}
import ./page_steps { after_pasting_each }

with test_tabs

const fix_bibliography = "Fix the bibliography, then build it again"

fn verdict(tab: BrowserTab) -> List<Text> { tab.texts(css("h1, .start")) }

fn list(tab: BrowserTab) -> List<Text> {
  tab.texts(css(".item :is(h3, .subject, .count, .unfound, .spot)"))
}

const latex_alone: List<Text> = [
  "2 missing citations",
  "nye1976",
  "2 times",
  "chapters/methods.tex, line 30",
  "chapters/methods.tex, line 48",
  "smith2019",
  "chapters/methods.tex, line 44",
  "LaTeX needs another run",
  labels_changed,
  "Whole document",
]

fn expect_lost_comma(tab: BrowserTab) {
  expect verdict(tab) == [fix_bibliography, "Start in refs.bib, line 14"]
  expect list(tab) == [
    "BibTeX: I was expecting a `,' or a `}'",
    "refs.bib, line 14",
    "2 missing citations",
    "nye1976",
    "2 times",
    "chapters/methods.tex, line 30",
    "chapters/methods.tex, line 48",
    "smith2019",
    "not found in your .bib files",
    "chapters/methods.tex, line 44",
    "LaTeX needs another run",
    labels_changed,
    "Whole document",
    "1 other warning",
    "BibTeX: empty year in nye1976",
    "Whole document",
  ]
}

test "BibTeX's log joins LaTeX's, and both outlast a reload" {
  tab = after_pasting_each([citing_log(), bibtex_log(lost_comma)])
  expect_lost_comma(tab)
  expect tab.texts(css(".facts"))
    == ["Pasted log · pdfTeX · 3 pages", "Pasted log · BibTeX on thesis.aux"]
  expect tab.texts(css(".excerpt")) == ["title = \{Flow (part 1},"]
  expect tab.has_text(css(".item:first-child"), "may be on the line before")
  expect tab.texts(css(`.part[title="refs.bib"] .tally.tone-error`)) == ["1"]
  expect tab.count(css(".pin")) == 4 and tab.has_text(css("figcaption"), "Each pin is a complaint")
  tab.reload()
  expect_lost_comma(tab)
}

test "it's the same if BibTeX's log comes first, or both are in one paste" {
  set_time_limit(120s)
  (latex, bibtex) = (citing_log(), bibtex_log(lost_comma))
  tab = after_pasting_each(
    each([bibtex, latex].list(), [bibtex + latex].list(), [latex + bibtex].list())
  )
  expect_lost_comma(tab)
  tab.reload()
  expect_lost_comma(tab)
}

fn with_files() -> BrowserTab {
  tab = open_tab("/")
  tab.add_file("thesis.log", "text/plain", citing_log().bytes)
  tab.add_file("thesis.txt", "text/plain", citing_log().bytes)
  tab.add_file("thesis.blg", "text/plain", bibtex_log(lost_comma).replace("\n", "\r\n").bytes)
  tab.add_file("intro.blg", "text/plain", bibtex_log("", job: "intro.aux").bytes)
  tab.add_file("thesis.pdf", "application/pdf", [0xff, 0xfe])
  tab
}

test "it's the same if the files are dropped together, among others" {
  set_time_limit(120s)
  (tab, latex) = (with_files(), each("thesis.log", "thesis.txt"))
  tab.drop_files(css("h1"), ["thesis.pdf", "intro.blg", "thesis.blg", latex])
  expect becomes_true(5s, () => tab.count(css(".item")) > 0)
  expect_lost_comma(tab)
  expect tab.texts(css(".facts")) == [
    "{latex} · pdfTeX · 3 pages",
    "intro.blg, thesis.blg · BibTeX on intro.aux · BibTeX on thesis.aux",
  ]
}

test "it's the same if the files are opened one after the other" {
  set_time_limit(120s)
  tab = with_files()
  for at, name in each(["thesis.log", "thesis.blg"], ["thesis.blg", "thesis.log"]) {
    tab.type(css("input[type=file]"), name)
    expect becomes_true(5s, () => tab.count(css(".facts")) == at + 1)
  }

  expect_lost_comma(tab)
}

test "LaTeX's error still comes first" {
  error = "! Undefined control sequence.\nl.12 \\SI\n\n\n"
  tab = after_pasting_each([citing_log(more: error + asks_for_run), bibtex_log(lost_comma)])
  expect verdict(tab)
    == ["Fix the first error, then run again", "Start in chapters/methods.tex, line 12"]
  expect tab.texts(css(".item h3"))[..2]
    == [`Unknown command \SI`, "BibTeX: I was expecting a `,' or a `}'"]
}

test "keys are matched exactly, and another run isn't promised to mend them" {
  bibtex = bibtex_log(no_entry("nye1976") + no_entry("Smith2019"))
  tab = after_pasting_each([citing_log(), bibtex])
  expect verdict(tab) == ["Another run will help, but won't fix everything"]
  expect tab.has_text(css(".explanation"), "any key that BibTeX or Biber didn't find")
  expect list(tab)[..11] == [
    "3 missing citations",
    "nye1976", "2 times", "not found in your .bib files", "chapters/methods.tex, line 30",
    "chapters/methods.tex, line 48",
    "smith2019", "chapters/methods.tex, line 44",
    "Smith2019", "not found in your .bib files", "Whole document",
  ]
  tab.paste(css("h1"), citing_log(more: "") + bibtex)
  expect verdict(tab) == ["Another run of LaTeX alone won't fix this"]
}

test "a key that only BibTeX misses is enough to keep another run from being all she needs" {
  tab = after_pasting_each([
    whole("(./thesis.tex\n{asks_for_run})") + bibtex_log(no_entry("nye1976")),
  ])
  expect verdict(tab) == ["Another run will help, but won't fix everything"]
  expect tab.texts(css(".explanation")) == [
    "LaTeX needs another run for its cross-references. Missing files, missing characters and repeated labels will still need you. So will any key that BibTeX or Biber didn't find.",
  ]
}

test "of eight runs of BibTeX, six are named and the rest are counted" {
  var paste = whole("(./thesis.tex [1] )", pages: 90)
  for chapter in 1..=8 {
    paste.add("This is BibTeX, Version 0.99d\nThe top-level auxiliary file: c{chapter}.aux\n")
  }

  tab = after_pasting_each([paste])
  expect verdict(tab) == ["A clean run"]
  expect tab.texts(css(".facts")) == [
    "Pasted log · pdfTeX · 90 pages",
    "Pasted log · BibTeX on c1.aux · BibTeX on c2.aux · BibTeX on c3.aux · BibTeX on c4.aux · BibTeX on c5.aux · BibTeX on c6.aux · and 2 more",
  ]
}

test "a later run of BibTeX replaces one on the same .aux, and no other" {
  first = bibtex_log(lost_comma) + citing_log()
  tab = after_pasting_each([first + bibtex_log("") + citing_log()])
  expect verdict(tab) == ["Another run may be all you need"] and list(tab) == latex_alone
  expect tab.texts(css(".facts")) == [
    "Pasted log · pdfTeX · 3 pages · the last of 2 runs",
    "Pasted log · BibTeX on thesis.aux · not counting 1 earlier run",
  ]
  tab.paste(css("h1"), first + bibtex_log("", job: "chapters/intro.aux") + citing_log())
  expect_lost_comma(tab)
}

test "a later run of Biber doesn't replace BibTeX's" {
  expect_lost_comma(after_pasting_each([bibtex_log(lost_comma) + biber_log("") + citing_log()]))
}

const biber_rows: List<Text> = [
  "[0] Config.pm:307> INFO - This is Biber 2.19",
  "[90] Biber.pm:419> INFO - Reading 'thesis.bcf'",
  "[150] bibtex.pm:1519> INFO - Found BibTeX data source 'refs.bib'",
  "[170] bibtex.pm:1519> INFO - Found BibTeX data source 'bib/ice cores.bib'",
  `[180] Utils.pm:410> ERROR - BibTeX subsystem: C:\Temp\biber_tmp_Ab3x\9f2c_77.utf8, line 14, syntax error: found "year", expected end of entry ("}" or ")") (skipping to next "@")`,
  "[181] Biber.pm:136> INFO - ERRORS: 1",
]

test "Biber's error is in the data source named last, with or without its prefixes" {
  rows = each(biber_rows, biber_rows.map(row => "{row.cut_text("> ").1 else ""}"))
  tab = after_pasting_each([citing_log(), rows.join("\n")])
  expect verdict(tab) == [fix_bibliography, "Start in bib/ice cores.bib, line 14"]
  expect tab.texts(css(".item.tone-error .spot")) == ["bib/ice cores.bib, line 14"]
  tab.paste(css("h1"), rows.filter(row => not row.contains("data source")).join("\n"))
  expect verdict(tab) == [fix_bibliography]
  expect tab.texts(css(".item.tone-error .spot")) == ["Unknown file, line 14 (uncertain)"]
  tab.click("Unknown file, line 14 (uncertain)")
  expect tab.has_text(css("dialog .alert"), "temporary copy")
}

test "Biber's warning about a copy is uncertain if she has two .bib files" {
  rows: List<Text> = [
    "INFO - This is Biber 2.19",
    "INFO - Reading 'thesis.bcf'",
    "INFO - Found BibTeX data source 'refs.bib'",
    "INFO - Found BibTeX data source 'own.bib'",
    "WARN - BibTeX subsystem: /tmp/biber_tmp_x/9f_77.utf8, line 9, warning: 1 characters of junk seen at toplevel",
    "INFO - WARNINGS: 1",
  ]
  tab = after_pasting_each([rows.filter(row => not row.contains("own.bib")).join("\n")])
  expect tab.texts(css(".spot")) == ["refs.bib, line 9"]
  tab.click("New log")
  tab.paste(css("h1"), rows.join("\n"))
  expect tab.texts(css(".spot")) == ["own.bib, line 9 (uncertain)"]
  tab.click("own.bib, line 9 (uncertain)")
  expect tab.has_text(css("dialog .alert"), "may be of any .bib file")
}

test "an error in the .aux is about the whole document, and nothing is to be deleted" {
  body = """
    I couldn't open database file refs.bib
    ---line 5 of file thesis.aux
     : \\bibdata\{refs
     :              }
    I'm skipping whatever remains of this command
    I found no database files---while reading file thesis.aux
    """
  tab = after_pasting_each([
    citing_log(),
    bibtex_log(body).replace("Database file #1: refs.bib\n", ""),
  ])
  expect verdict(tab) == [fix_bibliography]
  expect list(tab)
    == [
      "BibTeX: I couldn't open database file refs.bib",
      "Whole document",
      "BibTeX: I found no database files",
      "Whole document",
    ] + latex_alone
  expect not tab.screen().lower_ascii().contains("delete")
}

test "running out of room and a bad cross reference are errors about the whole document" {
  set_time_limit(120s)
  (first, rest, more) = each(
    ("Sorry---you've exceeded BibTeX's hash size 100000", "(That was a fatal error)", ""),
    (
      `A bad cross reference---entry "nye1976"`,
      "refers to entry \"proc76\", which doesn't exist\n(There was 1 error message)",
      ` refers to entry "proc76", which doesn't exist`,
    ),
  )
  tab = after_pasting_each([citing_log(), bibtex_log("{first}\n{rest}")])
  expect verdict(tab) == [fix_bibliography]
  expect list(tab) == ["BibTeX: {first}{more}", "Whole document"] + latex_alone
}

const repeats = """
  Warning--string name "june" is undefined
  --line 22 of file refs.bib
  Repeated entry---line 30 of file refs.bib
   : @book\{nye1976
   :              ,
  Repeated entry---line 72 of file refs.bib
   : @book\{glen1955
   :               ,
  """

test "a .bib file counts its complaints, and narrows the list to them" {
  tab = after_pasting_each([citing_log(), bibtex_log(repeats)])
  errors: List<Text> = [
    "BibTeX: Repeated entry",
    "2 times",
    "refs.bib, line 30",
    "refs.bib, line 72",
  ]
  warning: List<Text> = [
    "1 other warning",
    `BibTeX: string name "june" is undefined`,
    "refs.bib, line 22",
  ]
  expect list(tab) == errors + latex_alone + warning
  expect tab.texts(css(".excerpt")) == ["@book\{nye1976,", "@book\{glen1955,"]
  expect tab.texts(css(`.part[title="refs.bib"] .tally.tone-error`)) == ["2"]
  expect tab.texts(css(`.part[title="refs.bib"] .tally.tone-warning`)) == ["1"]
  tab.click(css(`.part[title="refs.bib"]`))
  expect list(tab) == errors + warning
}

test "a new LaTeX log replaces both, and BibTeX's by itself is only part of a log" {
  tab = after_pasting_each([citing_log(), bibtex_log(lost_comma), citing_log()])
  for _ in 0..2 {
    expect verdict(tab) == ["Another run may be all you need"] and list(tab) == latex_alone
    expect tab.count(css(".facts")) == 1 and not tab.screen().contains("refs.bib")
    tab.reload()
  }

  tab.click("New log")
  tab.paste(css("h1"), bibtex_log("Warning--empty year in nye1976\n"))
  tab.reload()
  expect verdict(tab) == ["This is only part of a log"]
  expect list(tab) == ["1 other warning", "BibTeX: empty year in nye1976", "Whole document"]
  expect tab.has_text(css(".explanation"), "Paste LaTeX's log too")
  tab.paste(css("h1"), bibtex_log(lost_comma))
  expect verdict(tab) == [fix_bibliography, "Start in refs.bib, line 14"]
}

test "a place leads to its line in the right log" {
  tab = after_pasting_each([citing_log() + bibtex_log(lost_comma)])
  tab.click("refs.bib, line 14")
  marked = css("#original [class*=mark]")
  expect tab.texts(marked) == ["I was expecting a `,' or a `}'---line 14 of file refs.bib"]
  tab.click("Unwrapped")
  expect tab.count(css(".line")) > 0 and tab.count(css(".marked")) == 0
  tab.click("Close the log")
  tab.click("chapters/methods.tex, line 44")
  expect tab.has_text(css(".marked"), "Citation `smith2019'")
  tab.click("Bibliography log")
  expect tab.has_text(css("#original"), "This is BibTeX") and tab.count(marked) == 0
}

test "with no LaTeX log, only the bibliography's is there to read" {
  tab = after_pasting_each([bibtex_log("")])
  tab.click("Read the log")
  expect tab.texts(css("[role=tab]")) == ["Bibliography log"]
  expect tab.has_text(css("#original"), "This is BibTeX")
}

test "LaTeX's log never comes back without a bibliography log that couldn't be kept" {
  tab = after_pasting_each([citing_log()])
  tab.set_storage_full(true)
  tab.paste(css("h1"), bibtex_log(lost_comma))
  expect_lost_comma(tab)
  tab.reload()
  expect tab.is_visible("Your log")
}

test "BibTeX's rows are read after a reload, even if they were stored as part of LaTeX's log" {
  tab = open_tab("/")
  tab.store(:tab, "name", "Pasted log")
  tab.store(:tab, "log", bibtex_log(lost_comma) + citing_log())
  tab.reload()
  expect_lost_comma(tab)
}

test "the sample has BibTeX's error, which is copied with the marks, and it fits a phone" {
  tab = open_tab("/")
  tab.resize(360, 800)
  tab.click("A lost comma")
  expect not tab.overflows_horizontally(css("html"))
  tab.click("Copy list")
  expect tab.copied() == """
    Fix the bibliography, then build it again

    1. BibTeX: I was expecting a `,' or a `}'
       glaciers.bib, line 14

    2. 2 missing citations
       - rothlisberger1972 — chapters/introduction.tex, line 14
       - Shreve1972 (not found in your .bib files) — chapters/background.tex, line 9

    3. LaTeX needs another run
       - {labels_changed} — Whole document

    4. 2 other warnings
       - BibTeX: string name "june" is undefined — glaciers.bib, line 22
       - BibTeX: empty year in nye1976 — Whole document

    """
}
