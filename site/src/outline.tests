import ./fixtures { whole }
import ./samples { Sample }

fn summary(log: Str) -> List<Text> {
  make_outline(report.decode(log))
    .map((name, part) => "{part.parent else ""} > {name}: {part.complaints.size}")
}

test "her files are listed as they nest, and LaTeX's own only if they have complaints" {
  expect summary(Sample.errors.log) == [
    " > meltwater.tex: 1",
    "meltwater.tex > chapters/introduction.tex: 2",
    "meltwater.tex > chapters/background.tex: 0",
    "meltwater.tex > chapters/methods.tex: 7",
    "meltwater.tex > chapters/results.tex: 4",
    "chapters/results.tex > tables/dye-traces.tex: 1",
    "meltwater.tex > chapters/discussion.tex: 2",
    "meltwater.tex > meltwater.bbl: 1",
    " > Whole document: 1",
  ]
}

test "a thesis in one file is divided into its chapters" {
  warning = "LaTeX Warning: Oh.\n\n"
  expect summary(whole("(./t.tex\n{warning}Chapter 1.\nChapter 2.\n{warning}(./a.tex)\n{warning})"))
    == [
      " > t.tex: 1",
      "t.tex > Chapter 1 of t.tex: 0",
      "t.tex > Chapter 2 of t.tex: 2",
      "Chapter 2 of t.tex > a.tex: 0",
    ]
}

test "a complaint with no known file still has a part" {
  expect summary(Sample.tail.log).last() == " > Unknown file: 2"
}

test "a stop in another file stays with the error that caused it" {
  expect summary("(./t.tex (./a.tex)\n! File ended while scanning use of \\x.\n! Emergency stop.")
    == [" > t.tex: 0", "t.tex > a.tex: 2"]
}

test "files with the same name are told apart" {
  parts = make_outline(report.decode(whole("(./t.tex (./a/main.tex) (./b/main.tex) (./b/c.tex))")))
  expect parts.map((_, part) => part.label) == ["t.tex", "a/main.tex", "b/main.tex", "c.tex"]
}
