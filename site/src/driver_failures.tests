import test_tabs { css, open_tab }
import ./helpers { whole }

const banner = "This is XeTeX, Version 3.141592653-2.6-0.999996\n"

const written =
  "Output written on thesis.xdv (90 pages, 9000 bytes).\nTranscript written on thesis.log.\n"

const fatal = `xdvipdfmx:fatal: Unable to open "thesis.pdf".`
const no_pdf = "\n\nNo output PDF file written.\n"

test "a run isn't clean if xdvipdfmx then fails, unless a clean run follows" with test_tabs {
  run = "{banner}(./thesis.tex (./intro.tex [1]) )\n{written}"
  tab = open_tab("/")
  tab.paste(css("h1"), "{run}{fatal}{no_pdf}")
  expect tab.texts(css("h1, .start, .doubts, .item :is(h3, .count, .spot, samp)")) == [
    "Fix the first error, then run again",
    "The PDF couldn't be written",
    "Whole document",
    "! {fatal}",
  ]
  tab.click(css(".spot"))
  expect tab.texts(css(".marked :is(.line-number, .text)")) == ["5", fatal]

  tab.click("Close the log")
  tab.paste(css("h1"), "{run}{fatal}{no_pdf}{each(run, whole("(./thesis.tex)"))}")
  expect tab.texts(css("h1, .item")) == ["A clean run"]
}
