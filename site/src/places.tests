import ./fixtures { begun, whole }
import ./runs

fn all_in(log: Str) -> List<Complaint> {
  run = runs.last_run(log)
  find_complaints(run.entries, nesting.follow_files(run))
}

// These are the places in full, and not as the page words them.
fn locate_all(log: Str) -> List<Place> { all_in(log).map(complaint => complaint.place) }

const warning = "\nLaTeX Warning: Oh on input line 7.\n\n"

test "a chapter covers the files inside it, and ends with its own file" {
  expect locate_all(whole("(./t.tex (./a.tex\nChapter 2.\n(./table.tex{warning})){warning})")) == [
    Place { file: "table.tex", line: 7, chapter: "Chapter 2" },
    Place { file: "t.tex", line: 7 },
  ]
}

test "a package's complaint goes to her file, without the package's line number" {
  expect locate_all(whole("(./t.tex (/texmf/a.sty (/texmf/b.sty{warning})))"))
    == [Place { file: "t.tex", package: "b.sty, line 7" }]
}

test "doubt about her file isn't hidden by a package that opens inside it" {
  expect locate_all(begun("(./t.tex\nStep 1)\n(/texmf/a.sty{warning}"))[0].doubt == :lost_track
}

test "a complaint with no file open is uncertain" {
  expect locate_all(warning) == [Place { line: 7, doubt: :no_file }]
}

test "an error that names its file is believed" {
  expect locate_all(whole("(./t.tex\n./ch/a.tex:4: Oh.\n")) == [Place { file: "ch/a.tex", line: 4 }]
}

test "a brace that's never closed is in the file that has just ended" {
  found = all_in(
    whole(
      "(./t.tex (./a.tex)\nRunaway argument?\n\{the end) \\ETC.\n! File ended while scanning use of \\emph .\nl.9 \\input\{a}\n\n\n)"
    )
  )
  expect found.map(complaint => complaint.place) == [Place { file: "a.tex" }]
  expect found[0].excerpt?.after == "\{the end) …"
}

test "a paragraph that ends on an earlier line than it began spans two files" {
  box = "Overfull \\hbox (1pt too wide) in paragraph at lines 40--3\ntext\n"
  expect locate_all(whole("(./t.tex (./a.tex)\n{box})"))[0].doubt == :spans_files
}

test "a request for another run belongs to no file" {
  expect locate_all(whole("(./t.tex\nNo file t.toc.\n)")) == [Place {}]
}

test "an \\if that's never closed is in the file that has just ended, unless none has" {
  error = "! Incomplete \\iffalse; all text was ignored after line 12.\nl.90 a\n\n\n"
  expect locate_all(whole("(./t.tex (./a.tex [1])\n{error})"))
    == [Place { file: "a.tex", line: 12 }]
  expect locate_all(whole("(./t.tex (./a.tex) [1]\n{error})"))
    == [Place { file: "t.tex", line: 90 }]
}

test "a chapter is over once the next has begun, even in a file inside its own" {
  expect locate_all(whole("(./t.tex\nChapter 1.\n(./b.tex\nChapter 2.\n) (./c.tex{warning}))"))
    == [Place { file: "c.tex", line: 7 }]
}

test "a name that's been cut short, or has run into other words, is uncertain" {
  log = each(
    "(./t.tex\n(./{"x".repeat(73)}\nresults.tex{warning}",
    "(./t.tex (./a.tex./plot.lua:7: oh\nl.5 a\n",
    "{"x".repeat(79)}\nlts.tex:3: Oh.\nl.3 a\n",
  )
  expect locate_all(log).map(place => place.doubt is none) == [false]
}
