// A stand-in for TeX writes logs of generated theses, and notes where each complaint really came
// from. It shares no code with the decoder, which has to agree with its notes.
import ./advice
import ./complaints { Kind }
import ./log_file
import ./report
import ./wording

// Pieces of a document that could be mistaken for the log's own structure.
pub table Word | text: Str {
  plain        | "meltwater "
  long         | "a sentence that takes up a good deal of the line "
  open         | "("
  close        | ")"
  file         | "(./fake.tex "
  bang         | "! "
  page         | "[3]) "
  letter       | "e "
  accented     | "Röthlisberger "
  wide         | "氷河"
  widest       | "𝜑"
}

pub table Name | path: Str {
  short        | "a.tex"
  spaced       | "my chapters/intro (copy).tex"
  long         | "chapters/a-folder-with-a-long-name/and-another-inside-it/results-and-discussion.tex"
}

// The ways that a path is printed, and how she should see it. Padding goes in place of the "%".
pub table Spelling | printed: Str                                      | shown: Str {
  relative         | "./chapters/%/results.tex"                        | "chapters/%/results.tex"
  namesake         | "./old.tex/%/Ph.D./../thesis.tex"                 | "old.tex/%/Ph.D./../thesis.tex"
  synced           | "/Users/ann/%/OneDrive - Uni (2)/No file yet.tex" | "/Users/ann/%/OneDrive - Uni (2)/No file yet.tex"
  drive            | `C:\Users\%\My Thesis\ch/results.tex`             | "C:/Users/%/My Thesis/ch/results.tex"
  quoted           | `"C:/Users/%/My Thesis/results.tex"`              | "C:/Users/%/My Thesis/results.tex"
  bare             | "chapters/%/results.tex"                          | "chapters/%/results.tex"
  unquoted         | `"my chapters/%/the results.tex"`                 | "my chapters/%/the results.tex"
  accented         | "./thèse/%/氷河 été/résumé 𝜑.tex"                 | "thèse/%/氷河 été/résumé 𝜑.tex"
  shared           | "//uni/ann$/%/results.tex"                        | "//uni/ann$/%/results.tex"
  no_folder        | "results%.tex"                                    | "results%.tex"
}

// What TeX may print in place of an error's heading, before it shows where it has stopped.
pub table Reason | text: Str {
  lua_syntax     | "[\\directlua]:1: unexpected symbol near '='."
  lua_call       | "[\\directlua]:1: a nil value (global 'f')\nstack traceback:\n\t[\\directlua]:1: in main chunk."
  show           | "\n> \\rate=undefined."
  nothing        | ""
}

// The lines that a box's paragraph may be said to cover.
pub table Lines | from: Int | to: Int {
  whole_file    | 1         | 44
  longer        | 1         | 45
  single        | 44        | 44
  spanning      | 212       | 44
}

pub type Step =
  | input(Name)
  | input_padded(Spelling, padding: u8)
  | finish_file
  | ship_page(padding: u8)
  | skip_comment
  | missing_character(padding: u8)
  | error(before: List<Word>, after: List<Word>)
  | bare_error(Reason, List<Word>)
  | latex_error(List<Word>)
  | package_error(List<Word>, has_more_help: Bool)
  | runaway(List<Word>, ends_file: Bool)
  | unfinished_if
  | repeated_anchor(before: List<Word>)
  | repeated_anchor_in_macro(List<Word>)
  | page_group(padding: u8)
  | overfull(List<Word>)
  | last_paragraph(List<Lines>)
  | cite(List<Word>)
  | package_warning(List<Word>)
  | note(List<Word>)

pub table Engine | title: Str {
  pdftex         | "pdfTeX"
  xetex          | "XeTeX"
  luatex         | "LuaHBTeX"
}

pub type Truth = (Kind, Text?, Int?)

type Source { printed: Text, shown: Text }

// A file that has closed, with the range of the boxes since, and where the log had got to by then.
type Closed { shown: Text, lines: (Int, Int)?, end: Int }

pub type Typesetter {
  is_terminal: Bool,  // A terminal gets no help after an error, and no outline after a box.
  names_files: Bool,  // It was run with -file-line-error.
  engine: Engine,
  is_wrapped: Bool = true,
  bytes: List<u8> = [],
  column: Int = 0,
  open: List<Source> = [Source { printed: "./thesis.tex", shown: "thesis.tex" }],
  sources: List<Text> = ["thesis.tex"],  // Her files that have been opened, each once.
  pub truths: List<Truth> = [],
  // The truths that the log can't show, by their index, each with words that its reason has to
  // have.
  guesses: Map<Int, Text> = Map(),
  closed: Closed? = none,
  // Where the log had got to, after a box a column short of the margin.
  short_box_end: Int? = none,
  closes_below_short_box: Bool = false,
}

fn Typesetter.new(is_terminal: Bool, names_files: Bool, engine: Engine = :pdftex) -> Typesetter {
  var tex = Typesetter { is_terminal, names_files, engine }
  tex.print_banner()
  tex.print("(./thesis.tex")
  tex
}

// The log, as the page reads it from a file.
pub fn Typesetter.log(self) -> Text { log_file.read_text(@bytes + ['\n']) }

// The same, from a file whose rows have been trimmed.
pub fn Typesetter.trimmed_log(self) -> Text {
  var bytes = List<u8>()
  for byte in @bytes + ['\n'] {
    while byte == '\n' and bytes.last() == ' ' { _ = bytes.pop() }
    bytes.push(byte)
  }

  log_file.read_text(bytes)
}

fn Typesetter.end_row(edit self) {
  @bytes.push('\n')
  @column = 0
}

fn Typesetter.put(edit self, bytes: [u8], columns: Int, margin: Int) {
  @bytes.extend(bytes)
  @column += columns
  if @is_wrapped and @column >= margin { @end_row() }
}

// pdfTeX wraps between a character's bytes, XeTeX counts characters, and LuaTeX ends a row early to
// keep a character whole.
fn Typesetter.print(edit self, text: Str, margin: Int = 79) {
  for c in text.chars {
    bytes = "{c}".into_bytes()
    match @engine {
      _ if c == '\n' => @end_row()
      :pdftex => for byte in bytes { @put([byte], 1, margin) }
      :xetex => @put(bytes, 1, margin)
      :luatex => {
        if @is_wrapped and bytes.size > 1 and @column + bytes.size >= 79 { @end_row() }
        @put(bytes, bytes.size, margin)
      }
    }
  }
}

// LuaTeX lets a file's name go one column further.
fn Typesetter.print_path(edit self, path: Str) {
  @print(path, margin: if @engine == :luatex { 80 } else { 79 })
}

fn Typesetter.print_banner(edit self) { @print("This is {@engine.title}, Version 3.141592653\n") }

pub fn Typesetter.print_on_new_line(edit self, text: Str) {
  if @column > 0 { @print("\n") }
  @print(text)
}

// Another program writes straight to the terminal, so TeX doesn't wrap it.
pub fn Typesetter.let_print(edit self, rows: Str) {
  @bytes.extend(rows)
  @column = 0
}

fn Typesetter.complain(edit self, kind: Kind, line: Int?, text: Str) {
  @truths.push((kind, @open.last()?.shown, line))
  @print_on_new_line(text)
}

fn Typesetter.input(edit self, printed: Str, shown: Str) {
  @sources.push_unique(shown)
  @print(" (")
  @print_path(printed)
  @open.push(Source { printed, shown })
}

fn Typesetter.input_padded(edit self, spelling: Spelling, padding: Int) {
  filler = "x".repeat(padding + 1)
  @input(spelling.printed.replace("%", filler), spelling.shown.replace("%", filler))

  // This one only has its quotes as it's opened.
  if spelling == :unquoted and edit @open.last() is some(source) { source.printed = source.shown }
}

fn spell(words: [Word]) -> Text { words.map(word => "{word.text}").join("") }

fn Typesetter.begin_error(edit self, line: Int, message: Str) {
  @complain(:error, line, "")
  if @names_files {
    @print_path(copy @open[@open.size - 1].printed)
    @print(":{line}: {message}")
  } else {
    @print("! {message}")
  }
}

fn Typesetter.show_context(edit self, label: Str, before: [Word], after: [Word]) {
  upper = "{label}{spell(before).last_bytes(40)}"
  lower: Text = if @engine == :xetex {
    "{" ".repeat(upper.char_count())}{spell(after)}".first_chars(79)
  } else {
    "{" ".repeat(upper.size)}{spell(after)}".first_bytes(79)
  }

  @print_on_new_line("{upper}\n{lower}")
}

fn Typesetter.end_error(edit self, help: Str) {
  if not @is_terminal { @print_on_new_line("{help}\n") }
  @print("\n")
}

fn Typesetter.latex_error(edit self, line: Int, words: [Word]) {
  @print_on_new_line("\n")
  @begin_error(line, "LaTeX Error: Unknown option `{spell(words)}'.\n\n")
  @print("See the LaTeX manual or LaTeX Companion for explanation.\n")
  @print("Type  H <return>  for immediate help.")
  @show_context(" ...".pad_end(50), [], [])
  @show_context("l.{line} ", words, [])
  @end_error("The option `{spell(words)}' was not declared.\nTry typing  <return>  to proceed.")
}

// A package such as siunitx breaks its own lines between words, before TeX would.
fn fill(text: Str, indent: Str) -> Text {
  var rows = List<Text>()
  for word in text.words() {
    if edit rows.last() is some(row) and row.size + word.size < 78 {
      row.add(" {word}")
    } else {
      rows.push(if rows.is_empty() { word } else { "{indent}{word}" })
    }
  }

  rows.join("\n")
}

fn Typesetter.package_error(edit self, line: Int, words: [Word], has_more_help: Bool) {
  message = "Package siunitx Error: Invalid number '{spell(words)}'."
  @print_on_new_line("\n")
  @begin_error(line, fill(message, "(siunitx)".pad_end(25)))
  @print("\n\nFor immediate help type H <return>.")
  @show_context(" ...".pad_end(50), [], [])
  @show_context("l.{line} ", words, [])
  help = fill("The input '{spell(words)}' could not be parsed as a number.", "")
  @end_error(if has_more_help { "\nThis is a coding error.\n\n{help}" } else { "\n{help}" })
}

fn Typesetter.runaway(edit self, line: Int, words: [Word], ends_file: Bool) {
  at_fault = copy @open.last()?.shown
  if ends_file { @perform(:finish_file, line) }
  text = spell(words)
  @print_on_new_line("Runaway argument?\n{text.first_bytes(69)}")
  if text.size > 69 { @print(`\ETC.`) }
  if ends_file {
    @begin_error(line, `File ended while scanning use of \emph .`)
    @truths[@truths.size - 1] = (:error, at_fault, none)
  } else {
    @begin_error(line, `Paragraph ended before \emph  was complete.`)
  }

  @show_context("<to be read again> ", [], words)
  @show_context("l.{line} ", [], [])
  @end_error("I suspect you've forgotten a `}', causing me to apply this\nto too much text.")
}

// This and a runaway are all that TeX checks as a file ends, and it has closed the file by then.
fn Typesetter.end_file_inside_if(edit self, line: Int) {
  at_fault = copy @open.last()?.shown
  @perform(:finish_file, line)
  @begin_error(line, "Incomplete \\iffalse; all text was ignored after line {line + 500}.")
  @truths[@truths.size - 1] = (:error, at_fault, line + 500)
  @show_context("<inserted text> ", [], [])
  @show_context("l.{line} ", [], [])
  @end_error("The file ended while I was skipping conditional text.")
}

// pdfTeX neither begins a line for its own warnings nor ends one.
fn Typesetter.warn_of_anchor(
  edit self,
  line: Int,
  name: Str,
  before: [Word],
  after: [Word],
  is_in_macro: Bool = false,
) {
  if @engine == :luatex {
    message = "ignoring duplicate destination with the name '{name}'"
    return @complain(:warning, none, "\nwarning  (pdf backend): {message}\n")
  }

  @truths.push((:warning, @open.last()?.shown, line))
  @print("pdfTeX warning (ext4): destination with the same identifier (name\{{name}}) has been ")
  @print("already used, duplicate ignored\n")
  if is_in_macro {
    @print("\n")
    @show_context(`\ship ->`, before, before)
  } else {
    @show_context("<to be read again> ", [], [])
  }

  @show_context("l.{line} ", before, after)
}

fn Typesetter.warn_of_page_group(edit self, page: Int, picture: Str) {
  @truths.push((:warning, @open.last()?.shown, none))
  @print(" [{page} <{picture}\n\npdfTeX warning: pdflatex (file {picture}): PDF inclusion: ")
  @print("multiple pdfs with page group included in a single page>]")
}

// TeX reports a box as its paragraph ends, which may be just after its file has closed.
fn Typesetter.overfull(edit self, words: [Word], from: Int, to: Int) {
  (index, start) = (@truths.size, @bytes.size)
  @complain(
    :overfull,
    from,
    "\nOverfull \\hbox (1.0pt too wide) in paragraph at lines {from}--{to}\n",
  )
  @print(spell(words))
  if @column == 78 { @short_box_end = @bytes.size + 1 }
  @print("\n{if @is_terminal { "" } else { " []\n\n" }}")

  if from > to { @guesses[index] = "begins in one file" }
  closed = @closed.take() else return
  if closed.end != start or (closed.lines else (from, to)) != (from, to) { return }
  if from > to { @truths[index].1 = closed.shown } else { @guesses[index] = closed.shown }
  @closed = Closed { shown: closed.shown, lines: (from, to), end: @bytes.size }
}

pub fn Typesetter.perform(edit self, step: Step, line: Int) {
  match step {
    :input(name) => @input("./{name.path}", name.path)
    :input_padded(spelling, padding) => @input_padded(spelling, padding)
    :finish_file => if @open.size > 1 {
      if @short_box_end == @bytes.size { @closes_below_short_box = true }
      @print(")")
      @closed = @open.pop().map(file => Closed { shown: file.shown, lines: none, end: @bytes.size })
    }
    :ship_page(padding) => @print(" [{line} <./{"p".repeat(padding % 80)}.png>]")
    :skip_comment => {
      is_below_short_box = @short_box_end == @bytes.size
      @print("{if @column > 0 { " " } else { "" }}Excluding 'comment' comment. [{line}]")
      if is_below_short_box { @short_box_end = @bytes.size }
    }
    :missing_character(padding) => {
      font = "f".repeat(padding % 80)
      @complain(:missing_character, none, "Missing character: There is no ) in font {font}!")
      @print_on_new_line("")
    }
    :error(before, after) => {
      @begin_error(line, "Undefined control sequence.")
      @show_context("l.{line} ", before, after)
      @end_error("If you have\nmisspelled it (e.g., oops), sorry.")
    }
    :bare_error(reason, words) => {
      @print(reason.text)
      @complain(:error, line, "")
      @show_context("l.{line} ", words, words)
      @end_error("The remainder of this chunk will be ignored.")
    }
    :latex_error(words) => @latex_error(line, words)
    :package_error(words, has_more_help) => @package_error(line, words, has_more_help)
    :runaway(words, ends_file) => @runaway(line, words, ends_file and @open.size > 1)
    :unfinished_if => if @open.size > 1 { @end_file_inside_if(line) }
    :repeated_anchor(before) => {
      @warn_of_anchor(line, "figure.1", before, [])
      @print("\n")
    }
    :repeated_anchor_in_macro(words) => {
      @warn_of_anchor(line, "figure.1", words, [], is_in_macro: true)
      @print("\n")
    }
    :page_group(padding) => @warn_of_page_group(line, "./{"p".repeat(padding % 80)} (1).pdf")
    :overfull(words) => @overfull(words, line, line)
    :last_paragraph(boxes) => {
      @perform(:finish_file, line)
      for lines in boxes.first_items(4) { @overfull([:plain], lines.from, lines.to) }
    }
    :cite(words) => @complain(
      :citation,
      line,
      "\nLaTeX Warning: Citation `{spell(words)}' on page 1 undefined on input line {line}.\n\n",
    )
    :package_warning(words) => @complain(
      :warning,
      line,
      "\nPackage french.ldf Warning: Check\n(french.ldf)     `{spell(words)}' on input line {line}.\n\n",
    )
    :note(words) => @print_on_new_line("Package x Info: {spell(words)}.\n")
  }
}

pub fn typeset(
  steps: [Step],
  is_terminal: Bool,
  names_files: Bool,
  engine: Engine = :pdftex,
  aside: Str = "",
  aside_at: Int = -1,
) -> Typesetter {
  var tex = Typesetter(is_terminal, names_files, engine: engine)
  for at, step in steps {
    if at == aside_at { tex.print_on_new_line("{aside}\n") }
    tex.perform(step, at + 1)
  }

  tex
}

pub fn Typesetter.finish(edit self, job: Str = "thesis") {
  @print(" )".repeat(@open.size))
  @print_on_new_line("Output written on {job}.pdf (1 page, 9 bytes).\n")
}

// LaTeX only misses an \end as the document ends, when the file with the \begin may be long closed.
fn Typesetter.end_inside(edit self, environment: Str, begun_at: Int) {
  while @open.size > 1 { @perform(:finish_file, 0) }
  @print_on_new_line("\n")
  opening = "\\begin\{{environment}} on input line {begun_at}"
  @begin_error(9000, "LaTeX Error: {opening} ended by \\end\{document}.\n\n")
  @show_context("l.9000 ", [], [])
  @end_error("Your command was ignored.")
}

// Whether this is also the trimmed log of another thesis, where a box's text goes on with " )".
fn Typesetter.has_second_reading(self) -> Bool {
  @closes_below_short_box and not @log().contains(" \n")
}

test "every complaint is found in its true file and line, whatever the document says" (
  steps: List<Step>,
  is_terminal: Bool,
  names_files: Bool,
  engine: Engine,
  is_finished: Bool,
) {
  var tex = typeset(steps, is_terminal, names_files, engine: engine)
  if is_finished { tex.finish() }
  decoded = report.decode(tex.log())
  found = decoded.complaints.sorted_by(it => it.entry)
  expect found.map(it => (it.kind, it.place.file, it.place.line)) == tex.truths
  for index, complaint in found {
    match tex.guesses.get(index) {
      some(clue) => expect complaint.place.doubt?.reason().contains(clue) == true
      none => expect complaint.place.doubt is none or tex.has_second_reading()
    }
  }

  expect (decoded.run.ending == :finished) == is_finished
}

test "with one stray parenthesis in a whole log, a place is either right or marked uncertain" (
  steps: List<Step>,
  is_terminal: Bool,
  names_files: Bool,
  engine: Engine,
  at: u8,
) {
  aside = each("Step 1) done", ")", "sad :(", "(./never-read.tex")
  var tex = typeset(
    steps,
    is_terminal,
    names_files,
    engine: engine,
    aside: aside,
    aside_at: at % max(steps.size, 1),
  )
  tex.finish()
  found = report.decode(tex.log()).complaints.sorted_by(it => it.entry)
  expect found.size == tex.truths.size
  for index, complaint in found {
    expect complaint.place.doubt is not none or complaint.place.file == tex.truths[index].1
  }
}

test "an environment that's left open is given a file just if no other of hers could hold it" (
  steps: List<Step>,
  is_terminal: Bool,
  names_files: Bool,
  engine: Engine,
) {
  var tex = typeset(steps, is_terminal, names_files, engine: engine)
  tex.print_on_new_line("\n(/texmf/pgf.code.tex) (./uni.sty) (./thesis.bbl)")
  tex.end_inside("proof", 57)
  tex.print("(./later.tex)")
  tex.finish()
  found = report.decode(tex.log()).complaints.sorted_by(it => it.entry)
  expect found.map(it => it.kind) == tex.truths.map(truth => truth.0)
  error = found[found.size - 1]
  if tex.sources.size == 1 {
    expect wording.describe_place(error.place) == "thesis.tex, line 57"
  } else {
    expect wording.describe_place(error.place) == "Unknown file, line 57 (uncertain)"
    expect advice.for_error(error, [error]).contains(": {tex.sources.join(", ")}. ")
  }
}

test "an environment that's left open is seen wherever the margin falls, though rows are trimmed" {
  var tex = typeset([], false, each(true, false), engine: each(:pdftex, :xetex, :luatex))
  tex.end_inside("x".repeat(each(1..81)), 57)
  tex.finish()
  expect certain_places(each(tex.log(), tex.trimmed_log())) == [(:error, "thesis.tex", 57)]
}

// Files whose parentheses look like a remark's.
type Oddity = usual(Step) | unfamiliar_name | close_after_words

test "however many files open or close oddly, a place is either right or marked uncertain" (
  oddities: List<Oddity>,
  is_terminal: Bool,
) {
  var tex = Typesetter(is_terminal, names_files: false)
  for at, oddity in oddities {
    match oddity {
      :usual(step) => tex.perform(step, at + 1)
      :unfamiliar_name => {
        tex.input("plots/melt.dat", "plots/melt.dat")
        tex.perform(:cite([]), at + 1)
        tex.perform(:finish_file, at + 1)
      }
      :close_after_words => {
        tex.print(" (/texmf/xy.tex")
        tex.print_on_new_line("Xy-pic loaded)")
      }
    }

    tex.perform(:cite([]), at + 1)
  }

  tex.finish()
  found = report.decode(tex.log()).complaints.sorted_by(it => it.entry)
  expect found.size == tex.truths.size
  for index, complaint in found {
    expect complaint.place.doubt is not none or complaint.place.file == tex.truths[index].1
  }
}

// One of each kind of message, with words that grow with the padding.
fn messages_padded(padding: Int) -> List<Step> {
  words: List<Word> = List.filled(padding / 2, Word.letter)
    + List.filled(padding % 2, Word.open)
    + [Word.bang, Word.close]
  [
    Step.cite(words),
    Step.missing_character(u8(padding)),
    Step.repeated_anchor_in_macro(words),
    Step.note(words),
    Step.overfull(words),
    Step.error(words, words),
    Step.bare_error(:lua_call, words),
    Step.latex_error(words),
    Step.package_error(words, true),
    Step.package_warning(words),
    Step.runaway(words, true),
    Step.repeated_anchor(words),
    Step.page_group(u8(padding)),
  ]
}

test "a message is found whichever column the line above it ends in" {
  padding = each(0..80)
  last = each(messages_padded(padding) + [Step.finish_file])
  var tex =
    typeset([:input(:short), :ship_page(u8(padding)), last], each(true, false), each(true, false))
  tex.finish()
  decoded = report.decode(tex.log())
  expect decoded.complaints.map(it => (it.kind, it.place.file, it.place.line)) == tex.truths
  expect decoded.run.ending == :finished and decoded.complaints.all(it => it.place.doubt is none)
}

test "no message hides a change of chapter below it, whatever that row begins with" {
  set_time_limit(120s)
  var tex = typeset([:input(:short)], each(true, false), false)
  tex.perform(each(messages_padded(each(0..80))), 2)
  if each(true, false) { tex.perform(:skip_comment, 3) }
  tex.perform(:finish_file, 4)
  if each(true, false) { tex.input_padded(:shared, 0) }
  tex.perform(:cite([]), 5)
  found = report.decode(tex.log()).complaints.sorted_by(it => it.entry)
  expect found.map(it => (it.kind, it.place.file, it.place.line)) == tex.truths
  expect found.all(it => it.place.doubt is none) or tex.has_second_reading()
}

test "in a log that isn't wrapped, no row is joined, though a long message is repeated" {
  var tex = Typesetter { ..Typesetter(is_terminal: false, names_files: false), is_wrapped: false }
  tex.input_padded(:relative, 90)
  message = each(messages_padded(each(0, 79, 200)))
  for _ in 0..3 { tex.perform(message, 2) }
  for step in [Step.skip_comment, :finish_file, :input(:short), :cite([])] { tex.perform(step, 3) }
  tex.finish()
  expect certain_places(tex.log()) == tex.truths
}

type Earlier { steps: List<Step>, is_finished: Bool }

test "the last run is read whole, whatever ran before it or inside it" (
  earlier: Earlier?,
  stretches: List<List<Step>>,
  is_finished: Bool,
) {
  set_time_limit(120s)
  var above = ""
  if earlier is some(run) {
    var first = typeset(run.steps, true, false)
    if run.is_finished { first.finish() }
    above = "{first.log()}\n"
  }

  var tex = Typesetter(is_terminal: true, names_files: false)
  for steps in stretches {
    for step in steps { tex.perform(step, 1) }
    tex.print_on_new_line("\n===== Invoking 'pdflatex -interaction=batchmode' =====\n")
    tex.print_banner()
  }

  if is_finished { tex.finish() }
  decoded = report.decode(above + tex.log())
  expect decoded.run.earlier_runs == if earlier is none { 0 } else { 1 }
  expect decoded.complaints
      .sorted_by(it => it.entry)
      .map(it => (it.kind, it.place.file, it.place.line))
    == tex.truths
}

test "where chatter runs on from a quote, a place is either right or marked uncertain" (
  quoted: List<Word>,
  steps: List<Step>,
  is_finished: Bool,
) {
  var tex = typeset([:input(:short)], false, false)
  is_about_page = each(true, false)
  tex.warn_of_anchor(1, if is_about_page { "page.1" } else { "table.1" }, [], quoted)
  if is_about_page { tex.print(" [1]") }
  for step in steps + [Step.cite([])] { tex.perform(step, 2) }
  if is_finished { tex.finish() }
  found = report.decode(tex.log()).complaints.sorted_by(it => it.entry)
  expect found.map(it => it.kind) == tex.truths.map(truth => truth.0)
  for index, complaint in found {
    expect complaint.place.doubt is not none or complaint.place.file == tex.truths[index].1
  }
}

test "pdfTeX's own warning may follow a file's name in any column" {
  input = Step.input_padded(Spelling.all[each(0..Spelling.all.size)], u8(each(0..80)))
  tex = typeset([:error([], []), input, :repeated_anchor([]), :error([], [])], true, true)
  expect certain_places(tex.log()) == tex.truths
}

test "each engine may wrap a path or a quote at any character, however many bytes that has" {
  padding = each(0..80)
  words: List<Word> = List.filled(padding, Word.open) + [Word.accented, :wide, :widest, :close]
  steps: List<Step> = [
    :input_padded(:accented, u8(padding)), :overfull(words), :note(words), :latex_error(words),
    :overfull(words), :finish_file, :cite(words),
  ]
  tex = typeset(steps, each(true, false), true, engine: each(:pdftex, :xetex, :luatex))
  expect certain_places(tex.log()) == tex.truths
}

test "a paste loses only the character that pdfTeX cut in two" {
  // The error comes last, since its path may lose another character and so cast doubt on the file.
  steps: List<Step> = [:input_padded(:accented, u8(each(0..80))), :cite([]), :error([], [])]
  tex = typeset(steps, true, true)
  expect certain_places(tex.bytes.utf8_lossy()).map(ascii_path) == tex.truths.map(ascii_path)
}

fn ascii_path(truth: Truth) -> List<u8> { (truth.1 else "").bytes.filter(byte => byte < 0x80) }

pub fn certain_places(log: Str) -> List<Truth> {
  report.decode(log).complaints
    .filter(it => it.place.doubt is none)
    .sorted_by(it => it.entry)
    .map(it => (it.kind, it.place.file, it.place.line))
}

test "an error gets its whole path, wherever the margin falls in it or in the line above" {
  var tex = Typesetter(is_terminal: false, names_files: true)
  tex.input_padded(Spelling.all[each(0..Spelling.all.size)], each(0..240))
  if each(true, false) { tex.print_on_new_line("Chapter 1.\n") }
  tex.perform(:error([], []), 12)
  tex.perform(:cite([]), 30)
  tex.finish()
  expect certain_places(tex.log()) == tex.truths
}

test "a row that fills the margin isn't taken for the start of the path below it" {
  var tex = Typesetter(is_terminal: false, names_files: true)
  tex.input_padded(Spelling.all[each(0..Spelling.all.size)], each(0, 60, 70, 160))
  row = each("%", "see %", "figures/%", "./figures/%/", "/usr/my %.sty", "[1 <./%.png>]")
  tex.print_on_new_line(row.replace("%", "y".repeat(each(79, 158) + 1 - row.size)))
  tex.perform(:error([], []), 12)
  tex.perform(:cite([]), 30)
  tex.finish()
  expect certain_places(tex.log()) == tex.truths
}

test "a usual path is still whole if the log has lost the line that opens it" {
  spelling: Spelling = each(:relative, :synced, :drive, :quoted, :bare)
  var tex = Typesetter(is_terminal: false, names_files: true)
  tex.input_padded(spelling, each(0..160))
  tex.print("\n")
  lost = tex.log().size
  tex.print(each("", "y".repeat(79), "[1 <./{"y/".repeat(72)}yy.png>]"))
  tex.perform(:error([], []), 12)
  expect certain_places(tex.log()[lost..]) == tex.truths
}

test "a path may be longer than any system allows" {
  var tex = Typesetter(is_terminal: false, names_files: true)
  tex.input_padded(Spelling.all[each(0..Spelling.all.size)], each(400, 1000, 5000))
  tex.perform(:error([], []), 12)
  tex.perform(:cite([]), 30)
  tex.finish()
  expect certain_places(tex.log()) == tex.truths
}

type Chapter { is_included: Bool, has_aux: Bool }

// These names end alike, so that one could be mistaken for another.
const chapter_names: List<Text> = ["results", "appendix/results", "more results", "./v1.2/results"]

// The "%" in `spelling` stands for a file's name.
fn Typesetter.open_as(edit self, spelling: Str, name: Str) {
  @print(" ({spelling.replace("%", name)}")
}

fn Typesetter.read_aux_files(edit self, chapters: [Chapter], spelling: Str) {
  @open_as(spelling, "thesis.aux")
  for at, chapter in chapters {
    if chapter.has_aux {
      @open_as(spelling, "{chapter_names[at]}.aux")
      @print(")")
    } else {
      @print_on_new_line("No file {chapter_names[at]}.aux.\n")
    }
  }

  @print(")")
}

// Returns the log of a run, which writes an .aux file for each chapter that it includes.
fn run_includes(edit chapters: List<Chapter>, spelling: Str) -> Text {
  var tex = Typesetter { is_terminal: false, names_files: false, engine: :pdftex }
  tex.print_banner()
  tex.open_as(spelling, "thesis.tex")
  tex.read_aux_files(chapters, spelling)
  for at in 0..chapters.size {
    if not chapters[at].is_included { continue }
    tex.open_as(spelling, "{chapter_names[at]}.tex")
    tex.print(" [{at + 1}])")
    chapters[at].has_aux = true
  }

  tex.read_aux_files(chapters, spelling)
  tex.finish()
  tex.log()
}

test "whichever chapters are included, another run is advised just if it would change something" (
  drawn: List<Chapter>,
) {
  spelling = each("./%", `"%"`, "/Users/ann/OneDrive - University/%", `"C:\My Thesis\%"`)
  var chapters = drawn.first_items(chapter_names.size).list()
  log = run_includes(edit chapters, spelling)
  decoded = report.decode(log)
  expect (decoded.verdict == :rerun) == (run_includes(edit chapters, spelling) != log)
  expect decoded.complaints.count(it => it.kind == :warning)
    == 2 * chapters.count(it => not it.has_aux)
  expect decoded.complaints.all(it => it.place == complaints.Place {})
}
