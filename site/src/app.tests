import test_tabs { css, open_tab, role }
import ./helpers { whole }
import ./samples { Sample }

with test_tabs

test "a pasted log is decoded at once, and says where to start" {
  tab = open_tab("/")
  tab.paste("Your log", Sample.errors.log)
  expect tab.texts(css("h1")) == ["Fix the first error, then run again"]
  expect tab.texts(css(".start")) == ["Start in chapters/methods.tex, line 88"]
  expect tab.texts(css(".facts")) == ["Pasted log · pdfTeX · 24 pages"]
}

test "a log that's entered without a paste waits for Decode" {
  tab = open_tab("/")
  expect tab.is_disabled("Decode")
  tab.type("Your log", "{whole("(./t.tex\n! Oh.\n)")}{whole("(./t.tex)")}")
  tab.click("Decode")
  expect tab.texts(css("h1")) == ["A clean run"]
  expect tab.texts(css(".facts")) == ["Pasted log · pdfTeX · 3 pages · the last of 2 runs"]
  tab.click("New log")
  expect tab.value("Your log") == ""
}

test "pasting something else keeps the open log, and pasting a log replaces it" {
  tab = open_tab("/")
  tab.click("A false alarm")
  tab.paste(css("h1"), `\documentclass{report}`)
  expect tab.has_text(role(:alert), "doesn't look like a LaTeX log")
  expect tab.texts(css("h1")) == ["Another run may be all you need"]
  tab.paste(css("h1"), Sample.tail.log)
  expect tab.texts(css("h1")) == ["This is only part of a log"]
  expect tab.count(css(".alert")) == 0
}
