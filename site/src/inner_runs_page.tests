import test_tabs { BrowserTab, css, open_tab }
import ./fixtures { begun, box, foo_error, run_of, whole }
import ./page_steps { after_pasting, marked }

with test_tabs

const font = """
  kpathsea: Running mktextfm larm1200
  This is METAFONT, Version 2.71828182 (TeX Live 2024) (preloaded base=mf)
  (/usr/share/texmf-dist/fonts/source/lh/lh-t2a/larm1200.mf [0] [1] )
  Font metrics written on larm1200.tfm.
  Output written on larm1200.600gf (256 characters, 53000 bytes).
  Transcript written on larm1200.log.

  """

fn in_methods(body: Str) -> Text {
  whole("(./thesis.tex (./methods.tex\n{body}[1]) )", pages: 90)
}

fn expect_one_error(tab: BrowserTab, place: Str) {
  expect tab.texts(css("h1, .spot")) == ["Fix the first error, then run again", place]
  expect tab.texts(css(".facts")) == ["Pasted log · pdfTeX · 90 pages"]
  expect tab.count(css(".doubts, .alert")) == 0
}

test "a figure that's built during the run doesn't hide her error" {
  tab = after_pasting(in_methods(run_of("figure", "figure") + foo_error))
  expect_one_error(tab, "methods.tex, line 9")
  expect marked(tab) == ["figure.tex"]
}

test "an error in the figure is at the figure's line" {
  tab = after_pasting(in_methods(run_of("figure", "figure", body: foo_error)))
  expect_one_error(tab, "figure.tex, line 9")
  expect marked(tab).is_empty()
}

test "TikZ's run of the main file doesn't replace the thesis's" {
  picture = run_of("thesis", "thesis-figure0")
  tab = after_pasting(in_methods(each(picture + foo_error, foo_error + picture)))
  expect_one_error(tab, "methods.tex, line 9")
  expect marked(tab).is_empty()
}

test "a whole run still replaces one that failed or broke off" {
  earlier = each(in_methods(foo_error), begun("(./thesis.tex (./methods.tex\n{foo_error}"))
  tab = after_pasting(earlier + in_methods(""))
  expect tab.texts(css(".facts, h1"))
    == ["Pasted log · pdfTeX · 90 pages · the last of 2 runs", "A clean run"]
}

fn with_font(methods: Str) -> Text {
  whole("(./thesis.tex (./intro.tex\n{font}[1]) (./methods.tex\n{methods}[2]) )", pages: 90)
}

test "a font that's built during the run doesn't hide the chapters after it" {
  tab = after_pasting(with_font(foo_error))
  expect_one_error(tab, "methods.tex, line 9")
  tab.click("Copy list")
  expect tab.copied()?.ends_with("\nAll clear: intro.tex\n") == true

  tab.paste(css("h1"), with_font(""))
  expect tab.texts(css(".facts, h1, .doubts")) == ["Pasted log · pdfTeX · 90 pages", "A clean run"]
  expect marked(tab) == ["thesis.tex", "intro.tex", "methods.tex"]
}

test "a figure's warning counts towards the verdict, and its file is in the tree but not on the map" {
  tab = after_pasting(in_methods(run_of("figure", "figure", body: "No file figure.aux.\n")))
  expect tab.texts(css(".facts, h1"))
    == ["Pasted log · pdfTeX · 90 pages", "Another run may be all you need"]
  expect tab.texts(css(".item :is(h3, .subject, .spot)"))
    == ["LaTeX needs another run", "No file figure.aux.", "Whole document"]
  expect marked(tab) == ["thesis.tex", "methods.tex", "figure.tex"]
  expect tab.texts(css(".file-bar")) == ["thesis", "methods"]
}

// README.md gives the last two as a limit: neither row is seen to be another program's.
test "a box stays with the file that has just closed, if what comes between is seen as a run" {
  (between, place) = each(
    ("", "intro.tex"),
    (run_of("figure", "figure"), "intro.tex"),
    (font.cut('\n').1 else "", "intro.tex"),
    (begun("entering extended mode\n"), "thesis.tex"),
    (font, "thesis.tex"),
  )
  tab = after_pasting(whole("(./thesis.tex (./intro.tex [1])\n{between}{box("40--4")})"))
  expect tab.texts(css(".spot")) == ["{place}, line 40 (uncertain)"]
}
