import test_tabs { css, open_tab }
import ./samples { Sample }

with test_tabs

test "a place leads to its lines in the log, with the file beside them" {
  tab = open_tab("/")
  tab.click("The night before")
  tab.click("chapters/results.tex, line 63")
  expect tab.texts(css(".marked .text")).first() == "! Undefined control sequence."
  expect tab.texts(css(".marked mark")) == [`l.63 A lag of \SI`, `{40}{min} (see below`]
  expect tab.texts(css(".marked .file")).last() == "results.tex"
  tab.click("As TeX wrote it")
  expect tab.has_text(css("#original"), "ters/results.tex")
  expect not tab.has_text(css("#original"), "chapters/results.tex")
  tab.press("escape")
  expect tab.count(css("dialog")) == 0
}

test "an uncertain place says why" {
  tab = open_tab("/")
  tab.click("Half a log")
  tab.click("Unknown file, line 77 (uncertain)")
  expect tab.has_text(css("dialog .alert"), "No file is open at this point")
  tab.click("Close the log")
  tab.click("Read the log")
  expect tab.count(css(".line")) > 0 and tab.count(css(".marked")) == 0
}

test "pasting a new log while reading the old one goes back to the list" {
  tab = open_tab("/")
  tab.click("The night before")
  tab.click("chapters/results.tex, line 63")
  tab.paste(css("#unwrapped"), Sample.rerun.log)
  expect tab.count(css("dialog")) == 0
  expect tab.texts(css("h1")) == ["Another run may be all you need"]
}
