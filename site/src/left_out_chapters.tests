// \includeonly leaves a chapter out, and one that has never been typeset has no .aux file.
import test_tabs { css, open_tab }
import ./complaints { Kind, Place }
import ./fixtures { asks_for_run, labels_changed, whole }
import ./report { decode }
import ./typesetter { Typesetter }

const helpers_read = "(./thesis.aux (./intro.aux)\nNo file results.aux.\n)"
const reference = "\nLaTeX Warning: Reference `ch:results' on page 1 undefined on input line 4.\n\n"

const left_out =
  "results seems to be left out of this run, so references to it can't be settled yet."

fn only_intro(in_intro: Str, at_end: Str = "") -> Text {
  whole("(./thesis.tex {helpers_read} (./intro.tex\n{in_intro}[1]) {helpers_read} {at_end})")
}

fn subjects(log: Str, kind: Kind) -> List<Text> {
  decode(log).complaints.filter(it => it.kind == kind).map(it => it.subject)
}

test "a chapter that's left out is among the other warnings, and asks for no run" with test_tabs {
  tab = open_tab("/")
  tab.paste(css("h1"), only_intro(reference))
  expect tab.texts(css("h1")) == ["Another run of LaTeX alone won't fix this"]
  expect tab.texts(css(".item :is(h3, .subject, .count, .spot)")) == [
    "1 broken cross-reference", "ch:results", "intro.tex, line 4",
    "1 other warning", left_out, "2 times", "Whole document ×2",
  ]
  tab.paste(css("h1"), only_intro(""))
  expect tab.texts(css("h1")) == ["Nothing urgent"]
}

test "LaTeX's own request for a run stands, though a chapter is left out" {
  log = only_intro(reference, at_end: "\n\n{asks_for_run}")
  expect decode(log).verdict == :rerun
  expect subjects(log, :rerun) == [labels_changed]
  expect subjects(log, :warning) == [left_out, left_out]
}

test "a chapter that's typeset for the first time needs another run" {
  body = """
    (./thesis.tex (./thesis.aux (./intro.aux)
    No file results.aux.
    ) (./intro.tex [1]) (./results.tex [2]) (./thesis.aux (./intro.aux)
    (./results.aux)) )
    """
  expect decode(whole(body)).verdict == :rerun
  expect subjects(whole(body), :rerun) == ["No file results.aux."]
}

test "any other missing helper file needs another run" {
  expect subjects(whole("(./t.tex\nNo file u.aux.\n(./t.aux\nNo file t.toc.\n))"), :rerun)
    == ["No file u.aux.", "No file t.toc."]
}

test "a chapter may be opened by its full path, but a namesake elsewhere isn't that chapter" {
  (path, is_chapter) = each(
    ("/home/ann/thesis/results.tex", true),
    ("./tables/results.tex", false),
    ("../paper/results.tex", false),
    ("/usr/share/texmf/results.tex", false),
  )
  expect (decode(whole("(./thesis.tex {helpers_read} ({path}))")).verdict == :rerun) == is_chapter
}

type Chapter { is_included: Bool, has_aux: Bool }

// These names end alike, so that one could be mistaken for another.
const chapter_names: List<Text> = ["results", "appendix/results", "more results", "./v1.2/results"]

// The "%" in `spelling` stands for a file's name.
fn open_as(edit tex: Typesetter, spelling: Str, name: Str) {
  tex.print(" ({spelling.replace("%", name)}")
}

fn read_aux_files(edit tex: Typesetter, chapters: [Chapter], spelling: Str) {
  open_as(edit tex, spelling, "thesis.aux")
  for at, chapter in chapters {
    if chapter.has_aux {
      open_as(edit tex, spelling, "{chapter_names[at]}.aux")
      tex.print(")")
    } else {
      tex.print_on_new_line("No file {chapter_names[at]}.aux.\n")
    }
  }

  tex.print(")")
}

// Returns the log of a run, which writes an .aux file for each chapter that it includes.
fn run_includes(edit chapters: List<Chapter>, spelling: Str) -> Text {
  var tex =
    Typesetter(is_terminal: false, names_files: false, main: spelling.replace("%", "thesis.tex"))
  read_aux_files(edit tex, chapters, spelling)
  for at in 0..chapters.size {
    if not chapters[at].is_included { continue }
    open_as(edit tex, spelling, "{chapter_names[at]}.tex")
    tex.print(" [{at + 1}])")
    chapters[at].has_aux = true
  }

  read_aux_files(edit tex, chapters, spelling)
  tex.finish()
  tex.log()
}

test "whichever chapters are included, another run is advised just if it would change something" (
  drawn: List<Chapter>,
) {
  spelling = each("./%", `"%"`, "/Users/ann/OneDrive - University/%", `"C:\My Thesis\%"`)
  var chapters = drawn.first_items(chapter_names.size).list()
  log = run_includes(edit chapters, spelling)
  decoded = decode(log)
  expect (decoded.verdict == :rerun) == (run_includes(edit chapters, spelling) != log)
  expect decoded.complaints.count(it => it.kind == :warning)
    == 2 * chapters.count(it => not it.has_aux)
  expect decoded.complaints.all(it => it.place == Place {})
}
