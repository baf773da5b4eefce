// Whatever a thesis runs, it has to get the answers that it gets when that program prints nothing.
import ./complaints { Complaint, Place }
import ./report { Report }
import ./typesetter { Engine, Step, Truth, Typesetter, typeset }

table Job  | main: Str    | name: Str {
  figure   | "figure.tex" | "figure"
  renamed  | "figure.tex" | "plot"
  tikz     | "thesis.tex" | "thesis-figure0"
  far_away | "figure.tex" | "/home/ann/a folder with a very long name (copy)/and/another/figure"
}

const font_rows = """
  This is METAFONT, Version 2.71828182 (TeX Live 2024) (preloaded base=mf)
  (/usr/share/texmf-dist/fonts/source/larm1200.mf [0] [1] )
  Font metrics written on larm1200.tfm.
  Output written on larm1200.600gf (256 characters, 53000 bytes).
  Transcript written on larm1200.log.

  """

table Tool   | errors: Int | rows: Str {
  batch_mode | 0           | "This is pdfTeX, Version 3.141592653\nentering extended mode\n"
  font       | 0           | font_rows
  short_font | 0           | "This is METAFONT, Version 2.7\nOutput written on a.600gf (9 characters, 9 bytes).\n"
  lost_font  | 2           | "This is METAFONT, Version 2.7\n! I can't find file `a'.\n<*> input a\n\n! Emergency stop.\n<*> input a\n\nTranscript written on mfput.log.\n"
  metapost   | 1           | "This is MetaPost, version 2.02\n(./rig.mp\n! Emergency stop.\nl.4 draw\n\nTranscript written on rig.log.\n"
  makeindex  | 0           | "This is makeindex, version 2.17\nOutput written in thesis.ind.\nTranscript written in thesis.ilg.\n"
}

type Program = tool(Tool) | latex(Job, Engine, steps: List<Step>, builds_font: Bool, gives_up: Bool)

// Returns what a program prints, and how many errors that has.
fn printout(program: Program) -> (Text, Int) {
  match program {
    :tool(tool) => (tool.rows, tool.errors)
    :latex(job, engine, steps, builds_font, gives_up) => {
      var tex = typeset([], true, false, engine: engine)
      for step in steps.first_items(5) { tex.perform(step, 2) }
      tex.print_on_new_line("\nChapter 7.\n(./{job.name.last_bytes(4)}.aux)\n")
      if builds_font { tex.let_print(font_rows) }
      if gives_up {
        tex.print_on_new_line("!  ==> Fatal error occurred, no output PDF file produced!\n")
      } else {
        tex.finish(job: job.name)
      }

      tex.print_on_new_line("Transcript written on {job.name}.log.\n")
      errors = tex.truths.count(truth => truth.0 == :error) + if gives_up { 1 } else { 0 }
      (tex.log().replace_first("./thesis.tex", "./{job.main}").trim_end() + "\n", errors)
    }
  }
}

type Stretch { steps: List<Step>, program: Program }
type Earlier = nothing | broken_off | whole

// Returns a thesis's log, and the numbers of the rows that other programs printed.
fn run_thesis(stretches: [Stretch], is_quiet: Bool, end: Str?, above: Str) -> (Text, Set<Int>) {
  var tex = typeset([], true, false), others = Set<Int>()
  for at, stretch in stretches.first_items(4) {
    for step in stretch.steps.first_items(6) { tex.perform(step, at + 1) }
    tex.print_on_new_line("\nChapter {at}.\n")
    if is_quiet { continue }
    (rows, first) = (printout(stretch.program).0, (above + tex.log()).count("\n"))
    others.extend(List.filled_by(rows.count("\n"), row => first + row))
    tex.let_print(rows)
  }

  tex.perform(:runaway([], false), 8)
  if end is some(job) { tex.finish(job: job) }
  (above + tex.log(), others)
}

fn is_from(rows: Set<Int>, complaint: Complaint, decoded: Report) -> Bool {
  rows.has(decoded.run.entries[complaint.entry].number)
}

test "what other programs print never hides or moves a complaint, and their errors are listed" (
  stretches: List<Stretch>,
  earlier: Earlier,
  is_finished: Bool,
) {
  set_time_limit(120s)
  end: Str? = if is_finished { "thesis" } else { none }
  above = match earlier {
    :nothing => ""
    :broken_off => run_thesis(stretches, false, none, "").0
    :whole => run_thesis(stretches, false, "thesis", "").0
  }

  (log, others) = run_thesis(stretches, false, end, above)
  (decoded, alone) = (report.decode(log), report.decode(run_thesis(stretches, true, end, "").0))
  hers = decoded.complaints.filter(it => not is_from(others, it, decoded))
  expect hers.map(it => (it.message, it.place))
    == alone.complaints.map(it => (it.message, it.place))
  for at, complaint in hers {
    expect complaint.cause is none or alone.complaints[at].cause is not none
  }

  expect decoded.complaints.count(it => it.kind == :error and is_from(others, it, decoded))
    == stretches.first_items(4).sum(stretch => printout(stretch.program).1)
  expect decoded.run.pages == alone.run.pages
  expect (decoded.run.ending == :finished) == is_finished
  expect decoded.run.earlier_runs == if earlier == :nothing { 0 } else { 1 }
}

type EarlierRun { steps: List<Step>, is_finished: Bool }

test "the last run is read whole, whatever ran before it or inside it" (
  earlier: EarlierRun?,
  stretches: List<List<Step>>,
  is_finished: Bool,
) {
  set_time_limit(120s)
  var above = ""
  if earlier is some(run) {
    var first = typeset(run.steps, true, false)
    if run.is_finished { first.finish() }
    above = "{first.log()}\n"
  }

  var tex = Typesetter(is_terminal: true, names_files: false)
  for steps in stretches {
    for step in steps { tex.perform(step, 1) }
    tex.print_on_new_line("\n===== Invoking 'pdflatex -interaction=batchmode' =====\n")
    tex.print_banner()
  }

  if is_finished { tex.finish() }
  decoded = report.decode(above + tex.log())
  expect decoded.run.earlier_runs == if earlier is none { 0 } else { 1 }
  expect decoded.complaints
      .sorted_by(it => it.entry)
      .map(it => (it.kind, it.place.file, it.place.line))
    == tex.truths
}
