import test_tabs { css, open_tab }
import ./fixtures { whole }

with test_tabs

test "the list is in order of urgency, though the log has a citation first" {
  tab = open_tab("/")
  tab.click("The night before")
  expect tab.texts(css(".item h3")) == [
    "Unknown environment algin",
    `Unknown command \SI`,
    "2 missing citations",
    "1 broken cross-reference",
    "LaTeX needs another run",
    "1 other warning",
    "3 overfull lines or boxes",
    "1 loose line or page",
  ]
}

test "an error shows its places and its source, with its aftermath folded away" {
  tab = open_tab("/")
  tab.click("The night before")
  expect tab.texts(css(".excerpt"))
    == [`\begin{algin}`, `in July) the discharge peaked at \SI{18}{m^3/s}`]
  expect tab.texts(css(".item:nth-child(2) :is(.count, .spot)"))
    == ["2 times", "chapters/results.tex, line 41", "chapters/results.tex, line 63"]
  expect not tab.is_visible("Misplaced alignment tab character &.")
  tab.click("4 later errors are likely just the aftermath")
  expect tab.is_visible("Misplaced alignment tab character &.")
}

test "each missing citation has its count and its chapters" {
  tab = open_tab("/")
  tab.click("The night before")
  expect tab.texts(css(".item:nth-child(3) :is(.subject, .count, .spot)")) == [
    "rothlisberger1972",
    "3 times",
    "chapters/introduction.tex, line 14",
    "chapters/methods.tex, line 22",
    "chapters/results.tex, line 77",
    "nye1976",
    "chapters/methods.tex, line 23",
  ]
}

test "overfull lines are measured in millimeters, the worst first" {
  tab = open_tab("/")
  tab.click("The night before")
  expect tab.texts(css(".item:nth-child(7) :is(.excess, .spot)")) == [
    "17.0 mm", "tables/dye-traces.tex, line 4", "3.3 mm", "chapters/introduction.tex, line 27",
    "0.3 mm", "chapters/discussion.tex, line 33",
  ]
}

test "a place that can't be recovered says so" {
  tab = open_tab("/")
  tab.click("Half a log")
  expect tab.texts(css(".spot.uncertain"))
    == ["Unknown file, line 77 (uncertain)", "Unknown file, line 58 (uncertain)"]
}

test "long lists are cut short, but are counted in full" {
  var body = ""
  for line in [1, 1, 2, 3, 4, 5, 6] { body.add("LaTeX Warning: Again on input line {line}.\n\n") }
  for name in ["a", "b", "c", "d"] { body.add("LaTeX Warning: Only {name}.\n\n") }
  tab = open_tab("/")
  tab.paste(css("h1"), whole("(./t.tex\n{body})"))
  expect tab.texts(css(".count")) == ["7 times"] and tab.count(css(".repeats")) == 4
  tab.click("Show all 5")
  tab.click("and 2 more")
  expect tab.count(css(".repeats")) == 5 and tab.count(css(".spot")) == 10
  expect tab.texts(css(".spot"))[0] == "t.tex, line 1 ×2"
}

test "an error in the bibliography sends her to the .bib file" {
  tab = open_tab("/")
  tab.paste(css("h1"), whole("(./t.tex (./t.bbl\n! Misplaced alignment tab character &.\n\n))"))
  expect tab.has_text(css(".advice"), "made from your .bib file")
}

test "a repeated label and a missing character are listed, and another run isn't promised" {
  label = "LaTeX Warning: Label `eq:flux' multiply defined.\n\n"
  character = "Missing character: There is no ( in font nullfont!\n"
  summary = "LaTeX Warning: There were multiply-defined labels.\n\n"
  tab = open_tab("/")
  tab.paste(css("h1"), whole("(./t.tex\n{label}No file t.toc.\n{character.repeat(3)}{summary})"))
  expect tab.texts(css("h1")) == ["Another run will help, but won't fix everything"]
  expect tab.texts(css(".item :is(h3, .subject, .count)")) == [
    "1 repeated label", "eq:flux", "1 missing character", "( in font nullfont", "3 times",
    "LaTeX needs another run", "No file t.toc.",
  ]
}
