import ./answers { clear_in }
import ./fixtures { asks_for_run, bibtex_log, lost_comma, whole }

const warning = "\nLaTeX Warning: Oh on input line 4.\n\n"

test "a complaint counts for every file that leads to it, even through a package" {
  expect clear_in(whole("(./t.tex (./a.tex (./my.sty (./b.tex (./c.tex{warning})) (./d.tex))))"))
    == ["d.tex"]
}

test "a file counts for each that brings it in, though it complains only once" {
  (first, second) = each((warning, ""), ("", warning), ("", " (./v.tex{warning})"))
  expect clear_in(
    whole("(./t.tex (./a.tex (./u.tex{first})) (./b.tex) (./c.tex (./u.tex{second})))")
  ) == ["b.tex"]
}

test "files may bring each other in" {
  expect clear_in(whole("(./t.tex (./a.tex (./b.tex (./a.tex)){warning}) (./c.tex))")) == ["c.tex"]
}

test "a chapter answers for the files that it brings in, and not for the preamble" {
  expect clear_in(whole("(./t.tex{warning}Chapter 1.\nChapter 2.\n(./a.tex{warning}))"))
    == ["Chapter 1 of t.tex"]
}

test "an aftermath counts against its own file, though the tree has it with its cause" {
  errors =
    "! File ended while scanning use of \\x.\nl.3 a\n\n\n(./b.tex\n! Emergency stop.\nl.1 b\n\n\n"
  log = whole("(./t.tex (./c.tex) (./a.tex)\n{errors}))")
  expect outline.make_outline(report.decode(log))["b.tex"].complaints.is_empty()
  expect clear_in(log) == ["c.tex"]
}

test "only her LaTeX source files are marked" {
  others = "(./t.aux) (./my.sty) (/texmf/a.tex) (./model.py) (./t.w18) (./refs.bib) (./t.bbl)"
  expect clear_in(whole("(./t.tex {others} (./plot.tikz) (./A.TEX))"))
    == ["A.TEX", "plot.tikz", "t.tex"]
}

test "a .bbl counts for the file that reads it, and a .bib for none" {
  expect clear_in(whole("(./t.tex (./a.tex) (./b.tex (./b.bbl{warning})))")) == ["a.tex"]
  expect clear_in(whole("(./t.tex (./t.bbl))") + bibtex_log(lost_comma)) == ["t.tex"]
  expect clear_in(bibtex_log(lost_comma)).is_empty()
}

// Faults that TeX only reports once it has left their file, and whether one costs her the marks.
table Slip  | is_unplaced: Bool | words: Str {
  label     | true              | "LaTeX Warning: Label `a' multiply defined."
  citation  | true              | "Package natbib Warning: Citation `a' multiply defined."
  summed_up | true              | "LaTeX Warning: There were multiply-defined labels."
  brace     | true              | `(\end occurred inside a group at level 2)`
  condition | false             | `(\end occurred when \iftrue on line 3 was incomplete)`
  link      | false             | "pdfTeX warning (dest): name\{a} has been referenced but does not exist"
}

type File = thesis | intro | methods | flux | units
type Step = input(File) | finish_file | begin_chapter | warn | ask_for_run | slip(Slip)

// What a generated thesis did, noted as its log is written. A spot is a file, with its chapter if
// that began in it.
type Spot = (File, Int?)
type Thesis { log: Text, spots: List<Spot>, inputs: List<(Spot, File)>, complaining: List<Spot> }

fn write_thesis(steps: [Step]) -> Thesis {
  var thesis = Thesis {
    log: "(./thesis.tex\n",
    spots: [(:thesis, none)],
    inputs: [],
    complaining: [],
  }

  var open: List<Spot> = [(:thesis, none)], afterwords = ""
  for at, step in steps {
    here = copy open[open.size - 1]
    match step {
      :input(file) => {
        thesis.log.add("(./{file.name}.tex\n")
        thesis.inputs.push((here, file))
        open.push((file, none))
      }
      :finish_file => if open.size > 1 {
        thesis.log.add(")\n")
        _ = open.pop()
      }
      :begin_chapter => {
        thesis.log.add("Chapter {at}.\n")
        for edit spot in open { spot.1 = none }
        open[open.size - 1].1 = at
      }
      :warn => {
        thesis.log.add(warning)
        thesis.complaining.push(here)
      }
      :ask_for_run => thesis.log.add(asks_for_run)
      :slip(slip) => afterwords.add("{slip.words}\n\n")
    }

    thesis.spots.push(open[open.size - 1])
  }

  thesis.log = whole(thesis.log + ")\n".repeat(open.size) + afterwords)
  thesis
}

fn covers(outer: Spot, inner: Spot) -> Bool { outer == inner or outer == (inner.0, none) }

// Looks down from a file or a chapter, where the code works up from each complaint.
fn Thesis.complains(self, spot: Spot, seen: [File]) -> Bool {
  @complaining.any(it => covers(spot, it))
    or File.all.any(
      file => not seen.has(file)
        and @inputs.any(it => covers(spot, it.0) and it.1 == file)
        and @complains((file, none), seen.list() + [file])
    )
}

test "just the files and chapters with no complaint in or under them are marked" (
  drawn: List<Step>,
) {
  set_time_limit(120s)
  steps = each(drawn, drawn.filter(step => step is not :slip(_)))
  thesis = write_thesis(steps)
  is_anywhere = steps.any(step => step is :slip(slip) and slip.is_unplaced)
  spots = Set.of(thesis.spots).keys()
  var expected = List<Text>()
  for spot in spots {
    if is_anywhere or thesis.complains(spot, []) { continue }
    match spot {
      (file, none) => expected.push("{file.name}.tex")
      (file, some(number)) => if spots.count(it => it.0 == file and it.1 is not none) > 1 {
        expected.push("Chapter {number} of {file.name}.tex")
      }
    }
  }

  expect clear_in(thesis.log) == expected.sorted()
}
