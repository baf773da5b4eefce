import test_tabs { becomes_true, css, open_tab, role }
import ./fixtures { whole }
import ./samples { Sample }

with test_tabs

test "a pasted log is decoded at once, and says where to start" {
  tab = open_tab("/")
  tab.paste("Your log", Sample.errors.log)
  expect tab.texts(css("h1")) == ["Fix the first error, then run again"]
  expect tab.texts(css(".start")) == ["Start in chapters/methods.tex, line 88 in Chapter 3"]
  expect tab.texts(css(".facts")) == ["Pasted log · pdfTeX · 24 pages"]
}

test "a log that's entered without a paste waits for Decode" {
  tab = open_tab("/")
  expect tab.is_disabled("Decode")
  tab.type("Your log", "{whole("(./t.tex\n! Oh.\n)")}{whole("(./t.tex)")}")
  tab.click("Decode")
  expect tab.texts(css("h1")) == ["A clean run"]
  expect tab.texts(css(".facts")) == ["Pasted log · pdfTeX · 3 pages · the last of 2 runs"]
  tab.click("New log")
  expect tab.value("Your log") == ""
}

test "pasting something else keeps the open log, and pasting a log replaces it" {
  tab = open_tab("/")
  tab.click("A false alarm")
  tab.paste(css("h1"), `\documentclass{report}`)
  expect tab.has_text(role(:alert), "doesn't look like a LaTeX log")
  expect tab.texts(css("h1")) == ["Another run may be all you need"]
  tab.paste(css("h1"), Sample.tail.log)
  expect tab.texts(css("h1")) == ["This is only part of a log"]
  expect tab.count(css(".alert")) == 0
}

test "a log can be chosen, or dropped among other files" {
  tab = open_tab("/")
  tab.add_file("t.log", "text/plain", Sample.rerun.log.bytes)
  tab.add_file("u.log", "text/plain", Sample.errors.log.bytes)
  tab.add_file("u.pdf", "application/pdf", [0xff, 0xfe])
  tab.type(css("input[type=file]"), "t.log")
  expect becomes_true(5s, () => tab.is_visible("t.log · pdfTeX · 9 pages"))
  tab.drop_files(css("h1"), ["u.pdf", "u.log"])
  expect becomes_true(5s, () => tab.is_visible("u.log · pdfTeX · 24 pages"))
  tab.drop_files(css("h1"), ["u.pdf"])
  expect becomes_true(5s, () => tab.count(css(".alert")) == 1)
  expect tab.is_visible("u.log · pdfTeX · 24 pages")
}

test "the log outlasts a reload, until she asks for a new one" {
  tab = open_tab("/")
  tab.click("A false alarm")
  tab.reload()
  expect tab.texts(css("h1")) == ["Another run may be all you need"]
  tab.click("New log")
  tab.reload()
  expect tab.is_visible("Your log")
}

test "an old log never comes back in place of one that couldn't be kept" {
  tab = open_tab("/")
  tab.click("A false alarm")
  tab.set_storage_full(true)
  tab.paste(css("h1"), Sample.errors.log)
  expect tab.texts(css("h1")) == ["Fix the first error, then run again"]
  tab.reload()
  expect tab.is_visible("Your log")
}

test "the list can be copied as text" {
  citation = "LaTeX Warning: Citation `nye' undefined on input line 2.\n\n"
  tab = open_tab("/")
  tab.paste(css("h1"), whole("(./t.tex\n{citation}{citation}! Oh.\nl.5 a\n\n\n)"))
  tab.click("Copy list")
  expect tab.copied() == """
    Fix the first error, then run again

    1. Oh.
       t.tex, line 5

    2. 1 missing citation
       - nye — t.tex, line 2 ×2

    """
}

test "the page fits a phone" {
  tab = open_tab("/")
  tab.resize(360, 800)
  expect not tab.overflows_horizontally(css("html"))
  tab.click("The night before")
  expect not tab.overflows_horizontally(css("html"))
}

test "the open log doesn't hide why a dropped file was refused" {
  tab = open_tab("/")
  tab.click("The night before")
  tab.click("Read the log")
  tab.add_file("t.pdf", "application/pdf", [0xff, 0xfe])
  tab.drop_files(css("#unwrapped"), ["t.pdf"])
  expect becomes_true(5s, () => tab.count(css(".alert")) == 1)
  expect tab.count(css("#unwrapped")) == 0
}

test "a log that doesn't add up says so, though it has no complaint to mark uncertain" {
  tab = open_tab("/")
  tab.paste(css("h1"), whole(each("(./t.tex (./a.tex [1]\n[9])", "(./t.tex [1]\n[9]))")))
  expect tab.has_text(css(".doubts"), "part of it may be missing")
  tab.paste(css("h1"), whole("(./t.tex (./a.tex [1]\n[2]))"))
  expect tab.count(css(".doubts")) == 0
}
