import ./fixtures { begun, biber_log, bibtex_log, lost_comma, whole }
import ./typesetter { Engine, Step, typeset }

table Output | text: Str {
  broken     | bibtex_log(lost_comma)
  quiet      | bibtex_log("")
  statistics | bibtex_log("Done.\nYou've used 2 entries,\n* -- 5\nwrite$ -- 55\n")
  no_style   | bibtex_log("I couldn't open style file (./a.tex\n---line 2 of file thesis.aux\n")
  noisy      | bibtex_log("** A style (./a.tex\nWarning--a)\n(There was 1 warning)\n")
  fatal      | bibtex_log("Sorry---you've exceeded BibTeX's hash size 9\n(That was a fatal error)\n")
  crossref   | bibtex_log("A bad cross reference---entry \"a)\"\nrefers to entry \"b)\"\n")
  no_banner  | "The top-level auxiliary file: thesis.aux\nThe style file: plain.bst\n"
  biber      | biber_log("WARN - a) {"long ".repeat(30)}\nINFO - WARNINGS: 1\nINFO - ERRORS: 0\n")
  prefixed   | "[0] Config.pm:307> INFO - This is Biber 2.19\n[9] biber:3> ERROR - a.tex:3: (\n"
}

fn print(outputs: [Output]) -> Text { outputs.map(it => "{it.text}").join("") }

test "LaTeX's runs come out of a paste just as they went in, whatever ran around them" (
  steps: List<Step>,
  engine: Engine,
  is_terminal: Bool,
  is_finished: Bool,
  before: List<Output>,
  between: List<Output>,
  after: List<Output>,
) {
  set_time_limit(120s)
  var tex = typeset(steps, is_terminal, false, engine: engine)
  if is_finished { tex.finish() }
  (first, last) = (whole("(./thesis.tex)"), "{tex.log()}\n")
  expect separate("{print(before)}{first}{print(between)}{last}{print(after)}")
    == (first + last, print(before + between + after))
}

test "LaTeX's rows are left to it after another program's, though they have no banner" {
  output = each(Output.all).text
  rest = each("[3]) (./b.tex\n", "! Oh.\nl.3 a\n", "l.3 a\n", "\nwords\nNo file a.toc.\n")
  top = each("", begun("(./thesis.tex\n"))
  expect separate("{top}{output}{rest}") == (top + rest, output)
}

test "a LaTeX log that quotes one of their rows is left whole" {
  row = each(
    "This is BibTeX, Version 0.99d",
    "The top-level auxiliary file: thesis.aux",
    "INFO - This is Biber 2.19",
    "ERROR - Oh",
    "Repeated entry---line 3 of file refs.bib",
  )
  log = whole("(./t.tex\nOverfull \\hbox (1pt too wide)\n{row}\n []\n\n)")
  expect separate(log) == (log, "")
}

test "what latexmk repeats after the totals isn't part of the run" {
  (run, echo) = each(
    (bibtex_log(lost_comma), "Warning--empty year in nye1976\n"),
    (biber_log("ERROR - Oh\nINFO - ERRORS: 1\n"), "Biber error: [1] Utils.pm:4> ERROR - Oh\n"),
  )
  expect separate(run + echo) == (echo, run)
}

test "each row keeps its own ending" {
  (latex, bibtex) = (whole("").replace("\n", "\r\n"), bibtex_log(lost_comma).replace("\n", "\r\n"))
  expect separate(latex + bibtex.trim_end()) == (latex, bibtex.trim_end())
}

fn counted(log: Str) -> List<(Text?, Int)> {
  runs_that_count(find_runs(log.lines())).map(run => (run.job, run.from))
}

test "the last run on each file counts, in the log's order" {
  log = [
    bibtex_log(""),
    bibtex_log("", job: "chapters/intro.aux"),
    biber_log(""),
    bibtex_log("", job: "./thesis.aux"),
  ].join("")
  expect counted(log) == [("chapters/intro.aux", 4), ("thesis.bcf", 8), ("thesis.aux", 10)]
}

test "a run that couldn't find its .bcf is replaced by one that did" {
  missing = each("Cannot find 'thesis.bcf'!", "Cannot find control file 'thesis.bcf'! - Did you")
  expect counted("INFO - This is Biber 2.19\nERROR - {missing}\n{biber_log("")}")
    == [("thesis.bcf", 2)]
}

test "an error that names the .bcf stays in its run, with what came before it" {
  log = biber_log("WARN - Oh\nERROR - Cannot find 'thesis.bcf'!\nINFO - ERRORS: 1\n")
  expect counted(log) == [("thesis.bcf", 0)]
}

test "a run that names no file is never replaced" {
  nameless = "INFO - This is Biber 2.19\nERROR - Oh\n"
  expect counted(nameless + nameless + biber_log("")) == [(none, 0), (none, 2), ("thesis.bcf", 4)]
}
