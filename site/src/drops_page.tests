import test_tabs { BrowserTab, becomes_true, css, open_tab }
import ./fixtures { foo_error, whole }

with test_tabs

const bibtex = "This is BibTeX, Version 0.99d\nThe top-level auxiliary file: thesis.aux\n"

fn thesis(methods: Str) -> Text {
  whole("(./thesis.tex (./methods.tex\n{methods}[1]) )", pages: 90)
}

// Opens a clean thesis.log, and then gets the folder ready with a new one.
fn with_clean_log(new_log: Str) -> BrowserTab {
  tab = open_tab("/")
  tab.add_file("thesis.log", "text/plain", thesis("").bytes)
  tab.drop_files(css("h1"), ["thesis.log"])
  expect becomes_true(5s, () => tab.is_visible("A clean run"))
  tab.add_file("thesis.log", "text/plain", new_log.bytes)
  tab.add_file("thesis.blg", "text/plain", bibtex.bytes)
  tab.add_file("missfont.log", "text/plain", "mktextfm larm1200\n".bytes)
  tab.add_file("figure.log", "text/plain", whole("(./figure.tex [1] )").bytes)
  tab
}

fn expect_refused(tab: BrowserTab, notice: Str) {
  expect becomes_true(5s, () => tab.count(css(".alert")) == 1)
  expect tab.texts(css(".alert")) == [notice]
  for _ in 0..2 {
    expect tab.texts(css(".facts, h1")) == ["thesis.log · pdfTeX · 90 pages", "A clean run"]
    tab.reload()
  }
}

test "a failed thesis.log is read, in whatever order it comes with missfont.log and a .blg" {
  set_time_limit(120s)
  var names: List<Text> = ["missfont.log", "thesis.blg", "thesis.log"]
  names.rotate_left(each(0..3))
  if each(false, true) { names.reverse() }
  tab = with_clean_log(thesis(foo_error))
  tab.drop_files(css("h1"), names)
  expect becomes_true(5s, () => tab.count(css(".facts")) == 2)
  for _ in 0..2 {
    expect tab.texts(css(".alert, .facts, h1, .spot")) == [
      "thesis.log · pdfTeX · 90 pages",
      "thesis.blg · BibTeX on thesis.aux",
      "Fix the first error, then run again",
      "methods.tex, line 9",
    ]
    tab.reload()
  }
}

test "an empty thesis.log is refused, and so is the .blg that comes with it" {
  tab = with_clean_log("")
  tab.drop_files(css("h1"), ["thesis.log", "thesis.blg"])
  expect_refused(
    tab,
    "thesis.log doesn't look like a LaTeX log, so nothing was read. Drop your thesis's own .log file, which is next to your PDF.",
  )
}

test "two LaTeX logs are refused in either order, and the notice names both" {
  tab = with_clean_log(thesis(foo_error))
  tab.drop_files(css("h1"), each(["figure.log", "thesis.log"], ["thesis.log", "figure.log"]))
  expect_refused(
    tab,
    "figure.log and thesis.log each hold a LaTeX log, so nothing was read. Drop just your thesis's own .log file, with any .blg files.",
  )
}

test "three LaTeX logs are named in alphabetical order" {
  tab = with_clean_log("")
  names: List<Text> = ["c.log", "a.log", "b.log"]
  for name in names { tab.add_file(name, "text/plain", thesis("").bytes) }
  tab.drop_files(css("h1"), names)
  expect_refused(
    tab,
    "a.log, b.log and c.log each hold a LaTeX log, so nothing was read. Drop just your thesis's own .log file, with any .blg files.",
  )
}

test "two strays are refused, and the notice names both" {
  tab = with_clean_log("")
  tab.add_file("empty.log", "text/plain", "".bytes)
  tab.drop_files(css("h1"), ["missfont.log", "empty.log"])
  expect_refused(
    tab,
    "empty.log and missfont.log don't look like a LaTeX log, so nothing was read. Drop your thesis's own .log file, which is next to your PDF.",
  )
}

test "a LaTeX log by another name is found among other files, and beside a bibliography's" {
  set_time_limit(120s)
  tab = with_clean_log("")
  tab.add_file("notes.txt", "text/plain", "Ask about the rig.".bytes)
  tab.add_file("thesis.pdf", "application/pdf", concat(["! ", [0xff, 0xfe]]))
  (name, beside) =
    each(("out.txt", "thesis.blg"), ("out.txt", "bibtex.log"), ("run.out", "thesis.blg"))
  tab.add_file(name, "text/plain", thesis(foo_error).bytes)
  tab.add_file("bibtex.log", "text/plain", bibtex.bytes)
  tab.drop_files(css("h1"), ["thesis.pdf", "notes.txt", name, beside])
  expect becomes_true(5s, () => tab.is_visible("{name} · pdfTeX · 90 pages"))
  expect tab.texts(css(".alert, .spot")) == ["methods.tex, line 9"]
}

test "a bibliography's log by itself still joins the open one, even if it's named .log" {
  tab = with_clean_log("")
  tab.add_file("bibtex.log", "text/plain", bibtex.bytes)
  name = each("thesis.blg", "bibtex.log")
  tab.drop_files(css("h1"), [name])
  expect becomes_true(5s, () => tab.count(css(".facts")) == 2)
  expect tab.texts(css(".alert, .facts"))
    == ["thesis.log · pdfTeX · 90 pages", "{name} · BibTeX on thesis.aux"]
}
