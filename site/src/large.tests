import test_tabs { becomes_true, css, open_tab }
import ./fixtures { bibtex_log, no_entry, whole, wrap }
import ./report

// This is about 1.5 MB, which is several times the log of a long thesis.
fn large_log() -> Text {
  var body = "(./t.tex"
  for chapter in 1..=40 {
    body.add(" (./ch{chapter}.tex\nChapter {chapter}.\n")
    for line in 1..=200 {
      body.add("LaTeX Warning: Citation `key{line}' on page 1 undefined on input line {line}.\n\n")
      body.add("Overfull \\hbox ({line}.0pt too wide) in paragraph at lines {line}--{line}\n")
      body.add("\\T1/lmr/m/n/12 line {line}) of chapter {chapter}\n []\n\n")
    }

    body.add(")")
  }

  whole("{body}\n! Oh.\nl.9 a\n\n\n)")
}

test "a very long log still makes a short list, with exact counts" with test_tabs {
  set_time_limit(120s)
  tab = open_tab("/")
  tab.add_file("t.log", "text/plain", large_log().bytes)
  tab.drop_files(css("h1"), ["t.log"])
  expect becomes_true(60s, () => tab.count(css(".item")) > 0)
  expect tab.texts(css(".item h3"))
    == ["Oh.", "200 missing citations", "8,000 overfull lines or boxes"]
  expect tab.texts(css(".count")).first() == "40 times"
  tab.click(css(".spot", text: "t.tex, line 9"))
  expect becomes_true(5s, () => tab.is_visible(css(".marked mark")))
}

test "a very long bibliography log is counted exactly too" with test_tabs {
  set_time_limit(120s)
  var body = ""
  for line in 1..=5000 {
    body.add("Repeated entry---line {line} of file a.bib\n{no_entry("key{line}")}")
  }

  tab = open_tab("/")
  tab.add_file("t.log", "text/plain", large_log().bytes)
  tab.add_file("t.blg", "text/plain", bibtex_log(body).bytes)
  tab.drop_files(css("h1"), ["t.log", "t.blg"])
  expect becomes_true(60s, () => tab.count(css(".item")) > 0)
  expect tab.texts(css(".item h3"))
    == ["Oh.", "BibTeX: Repeated entry", "5,000 missing citations", "8,000 overfull lines or boxes"]
  expect tab.texts(css(".count"))[..2] == ["5000 times", "40 times"]
}

test "a file that's too large is refused" with test_tabs {
  set_time_limit(120s)
  tab = open_tab("/")
  tab.add_file("t.log", "text/plain", "x".repeat(20_000_001).bytes)
  tab.drop_files(css("h1"), ["t.log"])
  expect tab.has_text(css(".alert"), "over 20 MB")
}

test "a line of 4 MB is read in good time" {
  rows = "{"x".repeat(79)}\n".repeat(50_000)
  expect report.decode(whole("(./t.tex\n{rows})")).verdict == :clean
}

test "time keeps in step with a line's length, however that begins and ends" {
  start = each("", "(./", "! ", "LaTeX Warning: ", "Overfull \\hbox\n", "pdfTeX warning: ")
  (filler, end) = each(("[1 <./a.png>] ", ""), ("some words ", "a.tex:3: Oh."))
  line = "{start}{filler.repeat(2_000_000 / filler.size)}{end}"
  rows = wrap(line)
  expect report.decode(whole("(./t.tex\n{rows}\n\n)")).run.ending == :finished
}
