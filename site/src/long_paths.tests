// With -file-line-error, an error begins with its file's path, which TeX wraps like any other text.
import test_tabs { css, open_tab }
import ./answers { certain_places, places_in }
import ./fixtures { whole, wrap }
import ./outline
import ./report
import ./typesetter { Spelling, Typesetter }

const citation = "LaTeX Warning: Citation `nye1976' on page 1 undefined on input line 30.\n"

fn files_in(log: Str) -> List<Text> { outline.make_outline(report.decode(log)).keys() }

test "every part of the page gives the whole of a wrapped path" with test_tabs {
  name = "seasonal-variation-of-basal-discharge.tex"
  path = "chapters/04-results-and-discussion/sections/{name}"
  body = """
    (./thesis.tex
    (./chapters/04-results-and-discussion/sections/seasonal-variation-of-basal-disc
    harge.tex
    ./chapters/04-results-and-discussion/sections/seasonal-variation-of-basal-disch
    arge.tex:12: Undefined control sequence.
    l.12 The flux is \\SI


    {citation}
    ))
    """
  tab = open_tab("/")
  tab.paste(css("h1"), whole(body))
  expect tab.texts(css(".start")) == ["Start in {path}, line 12"]
  expect tab.texts(css(".item h3")) == [`Unknown command \SI`, "1 missing citation"]
  expect tab.texts(css(".spot")) == ["{path}, line 12", "{path}, line 30"]
  expect tab.texts(css(".part .label span")) == ["thesis.tex", name]
  expect tab.count(css(".doubts")) == 0
  tab.click("Copy list")
  expect tab.copied() == """
    Fix the first error, then run again

    1. Unknown command \\SI
       {path}, line 12

    2. 1 missing citation
       - nye1976 — {path}, line 30

    """
  tab.click(css(".spot", text: "{path}, line 12"))
  expect tab.texts(css(".marked .text")).first() == "./{path}:12: Undefined control sequence."
  expect tab.texts(css(".marked .file")).last() == name
}

test "the end of a package's path isn't taken for a file of hers" {
  body = """
    (./thesis.tex
    (C:/texlive/2024/texmf-dist/tex/generic/pgf/frontendlayer/tikz/libraries/tikzli
    brarycalc.code.tex
    C:/texlive/2024/texmf-dist/tex/generic/pgf/frontendlayer/tikz/libraries/tikzlib
    rarycalc.code.tex:40: Undefined control sequence.
    l.40 \\foo


    )

    {citation}
    )
    """
  expect places_in(whole(body))
    == ["thesis.tex, while loading tikzlibrarycalc.code.tex, line 40", "thesis.tex, line 30"]
  expect files_in(whole(body)) == ["thesis.tex"]
}

test "a path with spaces is whole at every length" {
  path = "{"/Users/ann/OneDrive - University/".pad_end(each(60..=250) - 12, fill: 'x')}/results.tex"
  error = "{wrap("{path}:12: Undefined control sequence.")}\nl.12 The flux is \\SI\n\n"
  log = whole("(./thesis.tex\n{wrap("({path}")}\n{error}\n{citation}\n))")
  expect places_in(log) == ["{path}, line 12", "{path}, line 30"]
  expect files_in(log) == ["thesis.tex", path]
}

test "a row that happens to fill the margin stays apart from the error below it" {
  body = """
    (./thesis.tex
    [1] [2] [3] [4] [5] [6] [7] [8] [9] [10] [11] [12] [13] [14] (chapters/data.tex
    chapters/data.tex:7: Undefined control sequence.
    l.7 \\foo


    ))
    """
  expect places_in(whole(body)) == ["chapters/data.tex, line 7"]
}

test "a path with spaces needs no root or quotes, if the log has opened it" {
  path = "my chapters/{"x".repeat(each(1, 70))}/results.tex"
  error = "{wrap("{path}:12: Undefined control sequence.")}\nl.12 a) \\SI\n\n"
  log = whole("(thesis.tex\n{wrap("(\"{path}\"")}\n{error}\n{citation}\n))")
  expect places_in(log) == ["{path}, line 12", "{path}, line 30"]
}

test "words in front of a file and a line aren't an error's path" {
  expect places_in(whole("(thesis.tex (ch/a.tex\nTo do in ch/a.tex:3: cite Nye\n))")).is_empty()
  expect places_in(whole("(thesis.tex\n> at 10:3: tea.\nl.3 \\show\n\n)")) == ["thesis.tex, line 3"]
}

test "an error whose path can't be made out is still listed, if TeX shows that line below it" {
  path = each("my notes/a.tex", "- University/results.tex")
  error = "(thesis.tex\n{path}:3: Undefined control sequence.\n<argument> \\SI\n     "
  expect places_in(whole("{error}\nl.3 a\n\n)")) == ["{path}, line 3 (uncertain)"]
  expect places_in(whole("{error}\nl.4 a\n\n)")) == ["thesis.tex, line 4"]
  expect places_in(whole("{error}\n! Oh.\nl.3 a\n\n)")) == ["thesis.tex, line 3"]
}

test "a long path fits a phone" with test_tabs {
  path = "/Users/ann/{"x".repeat(150)}/results.tex"
  tab = open_tab("/")
  tab.resize(360, 800)
  tab.paste(css("h1"), whole("{wrap("({path}")}\n{wrap("{path}:12: Oh.")}\n\n{citation}\n)"))
  expect not tab.overflows_horizontally(css("html"))
  tab.click(css(".part"))
  expect not tab.overflows_horizontally(css("html"))
}

test "the unknown command is named wherever the error's line ends" {
  error = wrap("./{"x".repeat(each(1..160))}.tex:3: Undefined control sequence.")
  context = each(`\rate ->\mathbb `, `<argument> \mathbb `)
  expect report.decode("{error}\n{context}\n      R\nl.3 \\rate\n").complaints.map(it => it.subject)
    == [`Unknown command \mathbb`]
}

test "an error gets its whole path, wherever the margin falls in it or in the line above" {
  var tex = Typesetter(is_terminal: false, names_files: true)
  tex.input_padded(Spelling.all[each(0..Spelling.all.size)], each(0..240))
  if each(true, false) { tex.print_on_new_line("Chapter 1.\n") }
  tex.perform(:error([], []), 12)
  tex.perform(:cite([]), 30)
  tex.finish()
  expect certain_places(tex.log()) == tex.truths
}

test "a row that fills the margin isn't taken for the start of the path below it" {
  var tex = Typesetter(is_terminal: false, names_files: true)
  tex.input_padded(Spelling.all[each(0..Spelling.all.size)], each(0, 60, 70, 160))
  row = each("%", "see %", "figures/%", "./figures/%/", "/usr/my %.sty", "[1 <./%.png>]")
  tex.print_on_new_line(row.replace("%", "y".repeat(each(79, 158) + 1 - row.size)))
  tex.perform(:error([], []), 12)
  tex.perform(:cite([]), 30)
  tex.finish()
  expect certain_places(tex.log()) == tex.truths
}

test "a usual path is still whole if the log has lost the line that opens it" {
  spelling: Spelling = each(:relative, :synced, :drive, :quoted, :bare)
  var tex = Typesetter(is_terminal: false, names_files: true)
  tex.input_padded(spelling, each(0..160))
  tex.print("\n")
  lost = tex.log().size
  tex.print(each("", "y".repeat(79), "[1 <./{"y/".repeat(72)}yy.png>]"))
  tex.perform(:error([], []), 12)
  expect certain_places(tex.log()[lost..]) == tex.truths
}

test "a path may be longer than any system allows" {
  var tex = Typesetter(is_terminal: false, names_files: true)
  tex.input_padded(Spelling.all[each(0..Spelling.all.size)], each(400, 1000, 5000))
  tex.perform(:error([], []), 12)
  tex.perform(:cite([]), 30)
  tex.finish()
  expect certain_places(tex.log()) == tex.truths
}
