// A thesis may run other programs, or LaTeX itself, and a terminal shows their rows among its own.
import test_tabs { BrowserTab, css }
import ./answers { run_and_places }
import ./checklist
import ./complaints { Complaint }
import ./fixtures { begun, box, foo_error, run_of, whole }
import ./page_steps { after_pasting, marked }
import ./report { Report, decode }
import ./runs
import ./typesetter { Engine, Step, Typesetter, typeset }

// These first tests read what the page shows.

const font = """
  kpathsea: Running mktextfm larm1200
  This is METAFONT, Version 2.71828182 (TeX Live 2024) (preloaded base=mf)
  (/usr/share/texmf-dist/fonts/source/lh/lh-t2a/larm1200.mf [0] [1] )
  Font metrics written on larm1200.tfm.
  Output written on larm1200.600gf (256 characters, 53000 bytes).
  Transcript written on larm1200.log.

  """

fn in_methods(body: Str) -> Text {
  whole("(./thesis.tex (./methods.tex\n{body}[1]) )", pages: 90)
}

fn expect_one_error(tab: BrowserTab, place: Str) {
  expect tab.texts(css("h1, .spot")) == ["Fix the first error, then run again", place]
  expect tab.texts(css(".facts")) == ["Pasted log · pdfTeX · 90 pages"]
  expect tab.count(css(".doubts, .alert")) == 0
}

test "a figure that's built during the run doesn't hide her error" with test_tabs {
  tab = after_pasting(in_methods(run_of("figure", "figure") + foo_error))
  expect_one_error(tab, "methods.tex, line 9")
  expect marked(tab) == ["figure.tex"]
}

test "an error in the figure is at the figure's line" with test_tabs {
  tab = after_pasting(in_methods(run_of("figure", "figure", body: foo_error)))
  expect_one_error(tab, "figure.tex, line 9")
  expect marked(tab).is_empty()
}

test "TikZ's run of the main file doesn't replace the thesis's" with test_tabs {
  picture = run_of("thesis", "thesis-figure0")
  tab = after_pasting(in_methods(each(picture + foo_error, foo_error + picture)))
  expect_one_error(tab, "methods.tex, line 9")
  expect marked(tab).is_empty()
}

test "a whole run still replaces one that failed or broke off" with test_tabs {
  earlier = each(in_methods(foo_error), begun("(./thesis.tex (./methods.tex\n{foo_error}"))
  tab = after_pasting(earlier + in_methods(""))
  expect tab.texts(css(".facts, h1"))
    == ["Pasted log · pdfTeX · 90 pages · the last of 2 runs", "A clean run"]
}

fn with_font(methods: Str) -> Text {
  whole("(./thesis.tex (./intro.tex\n{font}[1]) (./methods.tex\n{methods}[2]) )", pages: 90)
}

test "a font that's built during the run doesn't hide the chapters after it" with test_tabs {
  tab = after_pasting(with_font(foo_error))
  expect_one_error(tab, "methods.tex, line 9")
  tab.click("Copy list")
  expect tab.copied()?.ends_with("\nAll clear: intro.tex\n") == true

  tab.paste(css("h1"), with_font(""))
  expect tab.texts(css(".facts, h1, .doubts")) == ["Pasted log · pdfTeX · 90 pages", "A clean run"]
  expect marked(tab) == ["thesis.tex", "intro.tex", "methods.tex"]
}

test "a figure's warning counts towards the verdict, and its file is in the tree but not on the map"
    with test_tabs {
  tab = after_pasting(in_methods(run_of("figure", "figure", body: "No file figure.aux.\n")))
  expect tab.texts(css(".facts, h1"))
    == ["Pasted log · pdfTeX · 90 pages", "Another run may be all you need"]
  expect tab.texts(css(".item :is(h3, .subject, .spot)"))
    == ["LaTeX needs another run", "No file figure.aux.", "Whole document"]
  expect marked(tab) == ["thesis.tex", "methods.tex", "figure.tex"]
  expect tab.texts(css(".file-bar")) == ["thesis", "methods"]
}

// README.md gives the last two as a limit: neither row is seen to be another program's.
test "a box stays with the file that has just closed, if what comes between is seen as a run"
    with test_tabs {
  (between, place) = each(
    ("", "intro.tex"),
    (run_of("figure", "figure"), "intro.tex"),
    (font.cut('\n').1 else "", "intro.tex"),
    (begun("entering extended mode\n"), "thesis.tex"),
    (font, "thesis.tex"),
  )
  tab = after_pasting(whole("(./thesis.tex (./intro.tex [1])\n{between}{box("40--4")})"))
  expect tab.texts(css(".spot")) == ["{place}, line 40 (uncertain)"]
}

// These try the ways in which one run's rows could be taken for another's.

const batch = "This is pdfTeX, Version 3.141592653\nentering extended mode\n"

test "an inner run's banner may follow the chatter on the same row" {
  chatter = each("", " [1]", " (./a.tex)", " [1", " [2] ")
  log = whole("(./thesis.tex (./methods.tex{chatter}{run_of("figure", "figure")}{foo_error}))")
  expect run_and_places(log) == ["pdfTeX · 3 pages", "methods.tex, line 9"]
}

test "a banner in her own text begins no run" {
  quote = "l.9 (a)This is pdfTeX, Version 3\n                                 ))\n"
  log = whole("(./thesis.tex (./methods.tex\n! Oh.\n{quote}\n{foo_error}))")
  expect run_and_places(log) == ["pdfTeX · 3 pages", "methods.tex, line 9", "methods.tex, line 9"]
}

test "a thesis with a job name of its own keeps its end after a run in batch mode" {
  rest = each("", run_of("figure", "plot"), "(./chapters/output.aux)\n")
  thesis = run_of("main", "output", body: "(./methods.tex\n{batch}{rest}{foo_error})\n")
  expect run_and_places(thesis) == ["pdfTeX · 1 page", "methods.tex, line 9"]
  expect run_and_places(thesis + thesis)
    == ["pdfTeX · 1 page · the last of 2 runs", "methods.tex, line 9"]
}

test "a file that's named like the thesis doesn't take its end" {
  log = whole("(./thesis.tex\n{batch}(./old/thesis.tex)\n(./methods.tex\n{foo_error}))")
  expect run_and_places(log) == ["pdfTeX · 3 pages", "methods.tex, line 9"]
}

test "a paste that stops after a figure is never the figure's clean run" {
  figure = each(run_of("figure", "figure"), run_of("thesis", "thesis-figure0"))
  expect run_and_places(begun("(./thesis.tex (./methods.tex\n{foo_error}{figure}"))
    == ["pdfTeX · the end is missing", "methods.tex, line 9"]
}

test "a log that has lost its top is still the one that's read, if it goes on to its end" {
  inner = each(batch, run_of("figure", "figure"), run_of("thesis", "thesis-figure0"))
  log = whole("[7] (./methods.tex\n{foo_error}{inner}))").cut('\n').1 else ""
  expect run_and_places(log) == ["the top is missing · 3 pages", "methods.tex, line 9"]
  expect run_and_places("[7] (./methods.tex\n{foo_error}{run_of("thesis", "thesis")}")
    == ["pdfTeX · 1 page"]
}

test "a figure isn't one of the files that may hold her open environment" {
  error = "! LaTeX Error: \\begin\{a} on input line 57 ended by \\end\{document}.\nl.80 a\n\n\n"
  expect run_and_places(whole("(./thesis.tex\n{run_of("figure", "figure")}{error})"))
    == ["pdfTeX · 3 pages", "thesis.tex, line 57"]
}

test "her warning is no echo of a figure's" {
  cited = "LaTeX Warning: Citation `a' on page 1 undefined on input line 2.\n\n"
  summary = "LaTeX Warning: There were undefined references.\n\n"
  expect run_and_places(whole("(./thesis.tex\n{run_of("figure", "figure", body: cited)}{summary})"))
    == ["pdfTeX · 3 pages", "figure.tex, line 2", "thesis.tex"]
}

test "a chapter keeps its mark and its heading, though TikZ reads the thesis again inside it" {
  picture = run_of("thesis", "thesis-figure0", body: "(./intro.tex\nChapter 1.\n)\n")
  log = whole("(./thesis.tex (./intro.tex\nChapter 1.\n{picture}) (./methods.tex\n{foo_error}))")
  expect checklist.write(decode(log)).ends_with("\nAll clear: intro.tex\n")
}

test "the long rows of a font's scripts don't hide the margin" {
  script =
    "mktextfm: Running mf-nowin -progname=mf \\mode:=ljfour; mag:=1; nonstopmode; input a1200\n"
  name = "x".repeat(80)
  log = whole("(./thesis.tex\n{script}{script}(./{name[..76]}\nxxxx.tex\n{foo_error}))")
  expect run_and_places(log) == ["pdfTeX · 3 pages", "{name}.tex, line 9"]
}

test "a figure may start a run in batch mode, and MetaPost may have the thesis's name" {
  inner = each(
    run_of("figure", "figure", body: batch),
    "This is MetaPost, version 2.02\n(./thesis.mp [1] )\nTranscript written on thesis.log.\n",
  )
  expect run_and_places(whole("(./thesis.tex (./methods.tex\n{foo_error}{inner}{batch}))"))
    == ["pdfTeX · 3 pages", "methods.tex, line 9"]
}

test "a run that's started inside another doesn't hide that one's errors" {
  banner = "This is XeTeX, Version 3.141592653"
  written = "Output written on a (1).pdf (12 pages, 900 bytes)."
  inner = "===== Invoking 'xelatex -interaction=batchmode' =====\n{banner}\nentering extended mode"
  run = runs.last_run(
    "{banner}\n(./t.tex (./a.tex\n! Oh.\nl.3 a\n\n{inner}\n[3]) (./b.tex))\n{written}"
  )
  expect run.entries.any(entry => entry.text == "! Oh.") and run.earlier_runs == 0
}

// Whatever a generated thesis runs, it has to get the answers that it gets when that program prints
// nothing.

table Job  | main: Str    | name: Str {
  figure   | "figure.tex" | "figure"
  renamed  | "figure.tex" | "plot"
  tikz     | "thesis.tex" | "thesis-figure0"
  far_away | "figure.tex" | "/home/ann/a folder with a very long name (copy)/and/another/figure"
}

const font_rows = """
  This is METAFONT, Version 2.71828182 (TeX Live 2024) (preloaded base=mf)
  (/usr/share/texmf-dist/fonts/source/larm1200.mf [0] [1] )
  Font metrics written on larm1200.tfm.
  Output written on larm1200.600gf (256 characters, 53000 bytes).
  Transcript written on larm1200.log.

  """

table Tool   | errors: Int | rows: Str {
  batch_mode | 0           | "This is pdfTeX, Version 3.141592653\nentering extended mode\n"
  font       | 0           | font_rows
  short_font | 0           | "This is METAFONT, Version 2.7\nOutput written on a.600gf (9 characters, 9 bytes).\n"
  lost_font  | 2           | "This is METAFONT, Version 2.7\n! I can't find file `a'.\n<*> input a\n\n! Emergency stop.\n<*> input a\n\nTranscript written on mfput.log.\n"
  metapost   | 1           | "This is MetaPost, version 2.02\n(./rig.mp\n! Emergency stop.\nl.4 draw\n\nTranscript written on rig.log.\n"
  makeindex  | 0           | "This is makeindex, version 2.17\nOutput written in thesis.ind.\nTranscript written in thesis.ilg.\n"
}

type Program = tool(Tool) | latex(Job, Engine, steps: List<Step>, builds_font: Bool, gives_up: Bool)

// Returns what a program prints, and how many errors that has.
fn printout(program: Program) -> (Text, Int) {
  match program {
    :tool(tool) => (tool.rows, tool.errors)
    :latex(job, engine, steps, builds_font, gives_up) => {
      var tex = typeset([], true, false, engine: engine)
      for step in steps.first_items(5) { tex.perform(step, 2) }
      tex.print_on_new_line("\nChapter 7.\n(./{job.name.last_bytes(4)}.aux)\n")
      if builds_font { tex.let_print(font_rows) }
      if gives_up {
        tex.print_on_new_line("!  ==> Fatal error occurred, no output PDF file produced!\n")
      } else {
        tex.finish(job: job.name)
      }

      tex.print_on_new_line("Transcript written on {job.name}.log.\n")
      errors = tex.truths.count(truth => truth.0 == :error) + if gives_up { 1 } else { 0 }
      (tex.log().replace_first("./thesis.tex", "./{job.main}").trim_end() + "\n", errors)
    }
  }
}

type Stretch { steps: List<Step>, program: Program }
type Earlier = nothing | broken_off | whole

// Returns a thesis's log, and the numbers of the rows that other programs printed.
fn run_thesis(stretches: [Stretch], is_quiet: Bool, end: Str?, above: Str) -> (Text, Set<Int>) {
  var tex = typeset([], true, false), others = Set<Int>()
  for at, stretch in stretches.first_items(4) {
    for step in stretch.steps.first_items(6) { tex.perform(step, at + 1) }
    tex.print_on_new_line("\nChapter {at}.\n")
    if is_quiet { continue }
    (rows, first) = (printout(stretch.program).0, (above + tex.log()).count("\n"))
    others.extend(List.filled_by(rows.count("\n"), row => first + row))
    tex.let_print(rows)
  }

  tex.perform(:runaway([], false), 8)
  if end is some(job) { tex.finish(job: job) }
  (above + tex.log(), others)
}

fn is_from(rows: Set<Int>, complaint: Complaint, decoded: Report) -> Bool {
  rows.has(decoded.run.entries[complaint.entry].number)
}

test "what other programs print never hides or moves a complaint, and their errors are listed" (
  stretches: List<Stretch>,
  earlier: Earlier,
  is_finished: Bool,
) {
  set_time_limit(120s)
  end: Str? = if is_finished { "thesis" } else { none }
  above = match earlier {
    :nothing => ""
    :broken_off => run_thesis(stretches, false, none, "").0
    :whole => run_thesis(stretches, false, "thesis", "").0
  }

  (log, others) = run_thesis(stretches, false, end, above)
  (decoded, alone) = (decode(log), decode(run_thesis(stretches, true, end, "").0))
  hers = decoded.complaints.filter(it => not is_from(others, it, decoded))
  expect hers.map(it => (it.message, it.place))
    == alone.complaints.map(it => (it.message, it.place))
  for at, complaint in hers {
    expect complaint.cause is none or alone.complaints[at].cause is not none
  }

  expect decoded.complaints.count(it => it.kind == :error and is_from(others, it, decoded))
    == stretches.first_items(4).sum(stretch => printout(stretch.program).1)
  expect decoded.run.pages == alone.run.pages
  expect (decoded.run.ending == :finished) == is_finished
  expect decoded.run.earlier_runs == if earlier == :nothing { 0 } else { 1 }
}

type EarlierRun { steps: List<Step>, is_finished: Bool }

test "the last run is read whole, whatever ran before it or inside it" (
  earlier: EarlierRun?,
  stretches: List<List<Step>>,
  is_finished: Bool,
) {
  set_time_limit(120s)
  var above = ""
  if earlier is some(run) {
    var first = typeset(run.steps, true, false)
    if run.is_finished { first.finish() }
    above = "{first.log()}\n"
  }

  var tex = Typesetter(is_terminal: true, names_files: false)
  for steps in stretches {
    for step in steps { tex.perform(step, 1) }
    tex.print_on_new_line("\n===== Invoking 'pdflatex -interaction=batchmode' =====\n")
    tex.print_banner()
  }

  if is_finished { tex.finish() }
  decoded = decode(above + tex.log())
  expect decoded.run.earlier_runs == if earlier is none { 0 } else { 1 }
  expect decoded.complaints
      .sorted_by(it => it.entry)
      .map(it => (it.kind, it.place.file, it.place.line))
    == tex.truths
}
