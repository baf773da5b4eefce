import test_tabs { css, open_tab }
import ./fixtures { whole }
import ./samples { Sample }

with test_tabs

test "each file counts its complaints by urgency, without the aftermath" {
  tab = open_tab("/")
  tab.click("The night before")
  expect tab.texts(css(`.part[title="chapters/methods.tex"] :is(small, .tally)`))
    == ["Chapter 3", "1", "2"]
  expect tab.texts(css(".tally.tone-error")) == ["1", "2"]
  expect tab.texts(css(".tally.tone-missing")) == ["1", "2", "2", "1"]
  expect tab.texts(css(".tally.tone-cosmetic")) == ["1", "1", "1", "1"]
}

test "choosing a file narrows the list to it" {
  tab = open_tab("/")
  tab.click("The night before")
  tab.click(css(`.part[title="chapters/introduction.tex"]`))
  expect tab.texts(css(".item h3")) == ["1 missing citation", "1 overfull line or box"]
  tab.click(css(`.part[title="chapters/background.tex"]`))
  expect tab.is_visible("The log has no complaints here.")
  tab.click("Show all files")
  expect tab.count(css(".item")) == 8
}

test "a new log is shown in full, so that the choice of a file can't hide an error" {
  tab = open_tab("/")
  tab.click("A false alarm")
  tab.click(css(`.part[title="chapters/background.tex"]`))
  tab.paste(css("h1"), Sample.errors.log)
  expect tab.count(css(".item")) == 8
}

test "a guess at the file is marked in the verdict, the list and the tree" {
  tab = open_tab("/")
  tab.paste(css("h1"), whole("(./t.tex (./a.tex\n! Oh.\nl.4 a\n\n\n)"))
  expect tab.texts(css(".start")) == ["Start in a.tex, line 4 (uncertain)"]
  expect tab.has_text(css(".doubts"), "uncertain for 1 complaint.")
  expect tab.texts(css(".spot")) == ["a.tex, line 4 (uncertain)"]
  expect tab.texts(css(`.part[title="a.tex"] small`)) == ["uncertain"]
}
