// A stand-in for TeX writes logs of generated theses, and notes where each complaint really came
// from. It shares no code with the decoder, which has to agree with its notes.
import ./complaints { Kind }
import ./log_file

// Pieces of a document that could be mistaken for the log's own structure.
pub table Word | text: Str {
  plain        | "meltwater "
  long         | "a sentence that takes up a good deal of the line "
  open         | "("
  close        | ")"
  file         | "(./fake.tex "
  bang         | "! "
  page         | "[3]) "
  letter       | "e "
  accented     | "Röthlisberger "
  wide         | "氷河"
  widest       | "𝜑"
}

pub table Name | path: Str {
  short        | "a.tex"
  spaced       | "my chapters/intro (copy).tex"
  long         | "chapters/a-folder-with-a-long-name/and-another-inside-it/results-and-discussion.tex"
}

// The ways that a path is printed, and how she should see it. Padding goes in place of the "%".
pub table Spelling | printed: Str                                      | shown: Str {
  relative         | "./chapters/%/results.tex"                        | "chapters/%/results.tex"
  namesake         | "./old.tex/%/Ph.D./../thesis.tex"                 | "old.tex/%/Ph.D./../thesis.tex"
  synced           | "/Users/ann/%/OneDrive - Uni (2)/No file yet.tex" | "/Users/ann/%/OneDrive - Uni (2)/No file yet.tex"
  drive            | `C:\Users\%\My Thesis\ch/results.tex`             | "C:/Users/%/My Thesis/ch/results.tex"
  quoted           | `"C:/Users/%/My Thesis/results.tex"`              | "C:/Users/%/My Thesis/results.tex"
  bare             | "chapters/%/results.tex"                          | "chapters/%/results.tex"
  unquoted         | `"my chapters/%/the results.tex"`                 | "my chapters/%/the results.tex"
  accented         | "./thèse/%/氷河 été/résumé 𝜑.tex"                 | "thèse/%/氷河 été/résumé 𝜑.tex"
  shared           | "//uni/ann$/%/results.tex"                        | "//uni/ann$/%/results.tex"
  no_folder        | "results%.tex"                                    | "results%.tex"
}

// What TeX may print in place of an error's heading, before it shows where it has stopped.
pub table Reason | text: Str {
  lua_syntax     | "[\\directlua]:1: unexpected symbol near '='."
  lua_call       | "[\\directlua]:1: a nil value (global 'f')\nstack traceback:\n\t[\\directlua]:1: in main chunk."
  show           | "\n> \\rate=undefined."
  nothing        | ""
}

// The lines that a box's paragraph may be said to cover.
pub table Lines | from: Int | to: Int {
  whole_file    | 1         | 44
  longer        | 1         | 45
  single        | 44        | 44
  spanning      | 212       | 44
}

pub type Step =
  | input(Name)
  | input_padded(Spelling, padding: u8)
  | finish_file
  | ship_page(padding: u8)
  | skip_comment
  | missing_character(padding: u8)
  | error(before: List<Word>, after: List<Word>)
  | bare_error(Reason, List<Word>)
  | latex_error(List<Word>)
  | package_error(List<Word>, has_more_help: Bool)
  | runaway(List<Word>, ends_file: Bool)
  | unfinished_if
  | repeated_anchor(before: List<Word>)
  | repeated_anchor_in_macro(List<Word>)
  | page_group(padding: u8)
  | overfull(List<Word>)
  | last_paragraph(List<Lines>)
  | cite(List<Word>)
  | package_warning(List<Word>)
  | note(List<Word>)

pub table Engine | title: Str {
  pdftex         | "pdfTeX"
  xetex          | "XeTeX"
  luatex         | "LuaHBTeX"
}

pub type Truth = (Kind, Text?, Int?)

type Source { printed: Text, shown: Text }

// A file that has closed, with the range of the boxes since, and where the log had got to by then.
type Closed { shown: Text, lines: (Int, Int)?, end: Int }

pub type Typesetter {
  is_terminal: Bool,  // A terminal gets no help after an error, and no outline after a box.
  names_files: Bool,  // It was run with -file-line-error.
  engine: Engine,
  pub is_wrapped: Bool = true,
  pub readonly bytes: List<u8> = [],
  column: Int = 0,
  open: List<Source> = [Source { printed: "./thesis.tex", shown: "thesis.tex" }],
  pub sources: List<Text> = ["thesis.tex"],  // Her files that have been opened, each once.
  pub truths: List<Truth> = [],
  // The truths that the log can't show, by their index, each with words that its reason has to
  // have.
  pub guesses: Map<Int, Text> = Map(),
  closed: Closed? = none,
  // Where the log had got to, after a box a column short of the margin.
  short_box_end: Int? = none,
  closes_below_short_box: Bool = false,
}

// `main` is the main file's path, as it's printed.
pub fn Typesetter.new(
  is_terminal: Bool,
  names_files: Bool,
  engine: Engine = :pdftex,
  main: Str = "./thesis.tex",
) -> Typesetter {
  var tex = Typesetter { is_terminal, names_files, engine }
  tex.print_banner()
  tex.print("({main}")
  tex
}

// The log, as the page reads it from a file.
pub fn Typesetter.log(self) -> Text { log_file.read_text(@bytes + ['\n']) }

// The same, from a file whose rows have been trimmed.
pub fn Typesetter.trimmed_log(self) -> Text {
  var bytes = List<u8>()
  for byte in @bytes + ['\n'] {
    while byte == '\n' and bytes.last() == ' ' { _ = bytes.pop() }
    bytes.push(byte)
  }

  log_file.read_text(bytes)
}

fn Typesetter.end_row(edit self) {
  @bytes.push('\n')
  @column = 0
}

fn Typesetter.put(edit self, bytes: [u8], columns: Int, margin: Int) {
  @bytes.extend(bytes)
  @column += columns
  if @is_wrapped and @column >= margin { @end_row() }
}

// pdfTeX wraps between a character's bytes, XeTeX counts characters, and LuaTeX ends a row early to
// keep a character whole.
pub fn Typesetter.print(edit self, text: Str, margin: Int = 79) {
  for c in text.chars {
    bytes = "{c}".into_bytes()
    match @engine {
      _ if c == '\n' => @end_row()
      :pdftex => for byte in bytes { @put([byte], 1, margin) }
      :xetex => @put(bytes, 1, margin)
      :luatex => {
        if @is_wrapped and bytes.size > 1 and @column + bytes.size >= 79 { @end_row() }
        @put(bytes, bytes.size, margin)
      }
    }
  }
}

// LuaTeX lets a file's name go one column further.
fn Typesetter.print_path(edit self, path: Str) {
  @print(path, margin: if @engine == :luatex { 80 } else { 79 })
}

pub fn Typesetter.print_banner(edit self) {
  @print("This is {@engine.title}, Version 3.141592653\n")
}

pub fn Typesetter.print_on_new_line(edit self, text: Str) {
  if @column > 0 { @print("\n") }
  @print(text)
}

// Another program writes straight to the terminal, so TeX doesn't wrap it.
pub fn Typesetter.let_print(edit self, rows: Str) {
  @bytes.extend(rows)
  @column = 0
}

fn Typesetter.complain(edit self, kind: Kind, line: Int?, text: Str) {
  @truths.push((kind, @open.last()?.shown, line))
  @print_on_new_line(text)
}

pub fn Typesetter.input(edit self, printed: Str, shown: Str) {
  @sources.push_unique(shown)
  @print(" (")
  @print_path(printed)
  @open.push(Source { printed, shown })
}

pub fn Typesetter.input_padded(edit self, spelling: Spelling, padding: Int) {
  filler = "x".repeat(padding + 1)
  @input(spelling.printed.replace("%", filler), spelling.shown.replace("%", filler))

  // This one only has its quotes as it's opened.
  if spelling == :unquoted and edit @open.last() is some(source) { source.printed = source.shown }
}

fn spell(words: [Word]) -> Text { words.map(word => "{word.text}").join("") }

fn Typesetter.begin_error(edit self, line: Int, message: Str) {
  @complain(:error, line, "")
  if @names_files {
    @print_path(copy @open[@open.size - 1].printed)
    @print(":{line}: {message}")
  } else {
    @print("! {message}")
  }
}

fn Typesetter.show_context(edit self, label: Str, before: [Word], after: [Word]) {
  upper = "{label}{spell(before).last_bytes(40)}"
  lower: Text = if @engine == :xetex {
    "{" ".repeat(upper.char_count())}{spell(after)}".first_chars(79)
  } else {
    "{" ".repeat(upper.size)}{spell(after)}".first_bytes(79)
  }

  @print_on_new_line("{upper}\n{lower}")
}

fn Typesetter.end_error(edit self, help: Str) {
  if not @is_terminal { @print_on_new_line("{help}\n") }
  @print("\n")
}

fn Typesetter.latex_error(edit self, line: Int, words: [Word]) {
  @print_on_new_line("\n")
  @begin_error(line, "LaTeX Error: Unknown option `{spell(words)}'.\n\n")
  @print("See the LaTeX manual or LaTeX Companion for explanation.\n")
  @print("Type  H <return>  for immediate help.")
  @show_context(" ...".pad_end(50), [], [])
  @show_context("l.{line} ", words, [])
  @end_error("The option `{spell(words)}' was not declared.\nTry typing  <return>  to proceed.")
}

// A package such as siunitx breaks its own lines between words, before TeX would.
fn fill(text: Str, indent: Str) -> Text {
  var rows = List<Text>()
  for word in text.words() {
    if edit rows.last() is some(row) and row.size + word.size < 78 {
      row.add(" {word}")
    } else {
      rows.push(if rows.is_empty() { word } else { "{indent}{word}" })
    }
  }

  rows.join("\n")
}

fn Typesetter.package_error(edit self, line: Int, words: [Word], has_more_help: Bool) {
  message = "Package siunitx Error: Invalid number '{spell(words)}'."
  @print_on_new_line("\n")
  @begin_error(line, fill(message, "(siunitx)".pad_end(25)))
  @print("\n\nFor immediate help type H <return>.")
  @show_context(" ...".pad_end(50), [], [])
  @show_context("l.{line} ", words, [])
  help = fill("The input '{spell(words)}' could not be parsed as a number.", "")
  @end_error(if has_more_help { "\nThis is a coding error.\n\n{help}" } else { "\n{help}" })
}

fn Typesetter.runaway(edit self, line: Int, words: [Word], ends_file: Bool) {
  at_fault = copy @open.last()?.shown
  if ends_file { @perform(:finish_file, line) }
  text = spell(words)
  @print_on_new_line("Runaway argument?\n{text.first_bytes(69)}")
  if text.size > 69 { @print(`\ETC.`) }
  if ends_file {
    @begin_error(line, `File ended while scanning use of \emph .`)
    @truths[@truths.size - 1] = (:error, at_fault, none)
  } else {
    @begin_error(line, `Paragraph ended before \emph  was complete.`)
  }

  @show_context("<to be read again> ", [], words)
  @show_context("l.{line} ", [], [])
  @end_error("I suspect you've forgotten a `}', causing me to apply this\nto too much text.")
}

// This and a runaway are all that TeX checks as a file ends, and it has closed the file by then.
fn Typesetter.end_file_inside_if(edit self, line: Int) {
  at_fault = copy @open.last()?.shown
  @perform(:finish_file, line)
  @begin_error(line, "Incomplete \\iffalse; all text was ignored after line {line + 500}.")
  @truths[@truths.size - 1] = (:error, at_fault, line + 500)
  @show_context("<inserted text> ", [], [])
  @show_context("l.{line} ", [], [])
  @end_error("The file ended while I was skipping conditional text.")
}

// pdfTeX neither begins a line for its own warnings nor ends one.
pub fn Typesetter.warn_of_anchor(
  edit self,
  line: Int,
  name: Str,
  before: [Word],
  after: [Word],
  is_in_macro: Bool = false,
) {
  if @engine == :luatex {
    message = "ignoring duplicate destination with the name '{name}'"
    return @complain(:warning, none, "\nwarning  (pdf backend): {message}\n")
  }

  @truths.push((:warning, @open.last()?.shown, line))
  @print("pdfTeX warning (ext4): destination with the same identifier (name\{{name}}) has been ")
  @print("already used, duplicate ignored\n")
  if is_in_macro {
    @print("\n")
    @show_context(`\ship ->`, before, before)
  } else {
    @show_context("<to be read again> ", [], [])
  }

  @show_context("l.{line} ", before, after)
}

fn Typesetter.warn_of_page_group(edit self, page: Int, picture: Str) {
  @truths.push((:warning, @open.last()?.shown, none))
  @print(" [{page} <{picture}\n\npdfTeX warning: pdflatex (file {picture}): PDF inclusion: ")
  @print("multiple pdfs with page group included in a single page>]")
}

// TeX reports a box as its paragraph ends, which may be just after its file has closed.
fn Typesetter.overfull(edit self, words: [Word], from: Int, to: Int) {
  (index, start) = (@truths.size, @bytes.size)
  @complain(
    :overfull,
    from,
    "\nOverfull \\hbox (1.0pt too wide) in paragraph at lines {from}--{to}\n",
  )
  @print(spell(words))
  if @column == 78 { @short_box_end = @bytes.size + 1 }
  @print("\n{if @is_terminal { "" } else { " []\n\n" }}")

  if from > to { @guesses[index] = "begins in one file" }
  closed = @closed.take() else return
  if closed.end != start or (closed.lines else (from, to)) != (from, to) { return }
  if from > to { @truths[index].1 = closed.shown } else { @guesses[index] = closed.shown }
  @closed = Closed { shown: closed.shown, lines: (from, to), end: @bytes.size }
}

pub fn Typesetter.perform(edit self, step: Step, line: Int) {
  match step {
    :input(name) => @input("./{name.path}", name.path)
    :input_padded(spelling, padding) => @input_padded(spelling, padding)
    :finish_file => if @open.size > 1 {
      if @short_box_end == @bytes.size { @closes_below_short_box = true }
      @print(")")
      @closed = @open.pop().map(file => Closed { shown: file.shown, lines: none, end: @bytes.size })
    }
    :ship_page(padding) => @print(" [{line} <./{"p".repeat(padding % 80)}.png>]")
    :skip_comment => {
      is_below_short_box = @short_box_end == @bytes.size
      @print("{if @column > 0 { " " } else { "" }}Excluding 'comment' comment. [{line}]")
      if is_below_short_box { @short_box_end = @bytes.size }
    }
    :missing_character(padding) => {
      font = "f".repeat(padding % 80)
      @complain(:missing_character, none, "Missing character: There is no ) in font {font}!")
      @print_on_new_line("")
    }
    :error(before, after) => {
      @begin_error(line, "Undefined control sequence.")
      @show_context("l.{line} ", before, after)
      @end_error("If you have\nmisspelled it (e.g., oops), sorry.")
    }
    :bare_error(reason, words) => {
      @print(reason.text)
      @complain(:error, line, "")
      @show_context("l.{line} ", words, words)
      @end_error("The remainder of this chunk will be ignored.")
    }
    :latex_error(words) => @latex_error(line, words)
    :package_error(words, has_more_help) => @package_error(line, words, has_more_help)
    :runaway(words, ends_file) => @runaway(line, words, ends_file and @open.size > 1)
    :unfinished_if => if @open.size > 1 { @end_file_inside_if(line) }
    :repeated_anchor(before) => {
      @warn_of_anchor(line, "figure.1", before, [])
      @print("\n")
    }
    :repeated_anchor_in_macro(words) => {
      @warn_of_anchor(line, "figure.1", words, [], is_in_macro: true)
      @print("\n")
    }
    :page_group(padding) => @warn_of_page_group(line, "./{"p".repeat(padding % 80)} (1).pdf")
    :overfull(words) => @overfull(words, line, line)
    :last_paragraph(boxes) => {
      @perform(:finish_file, line)
      for lines in boxes.first_items(4) { @overfull([:plain], lines.from, lines.to) }
    }
    :cite(words) => @complain(
      :citation,
      line,
      "\nLaTeX Warning: Citation `{spell(words)}' on page 1 undefined on input line {line}.\n\n",
    )
    :package_warning(words) => @complain(
      :warning,
      line,
      "\nPackage french.ldf Warning: Check\n(french.ldf)     `{spell(words)}' on input line {line}.\n\n",
    )
    :note(words) => @print_on_new_line("Package x Info: {spell(words)}.\n")
  }
}

pub fn typeset(
  steps: [Step],
  is_terminal: Bool,
  names_files: Bool,
  engine: Engine = :pdftex,
  aside: Str = "",
  aside_at: Int = -1,
) -> Typesetter {
  var tex = Typesetter(is_terminal, names_files, engine: engine)
  for at, step in steps {
    if at == aside_at { tex.print_on_new_line("{aside}\n") }
    tex.perform(step, at + 1)
  }

  tex
}

pub fn Typesetter.finish(edit self, job: Str = "thesis") {
  @print(" )".repeat(@open.size))
  @print_on_new_line("Output written on {job}.pdf (1 page, 9 bytes).\n")
}

// LaTeX only misses an \end as the document ends, when the file with the \begin may be long closed.
pub fn Typesetter.end_inside(edit self, environment: Str, begun_at: Int) {
  while @open.size > 1 { @perform(:finish_file, 0) }
  @print_on_new_line("\n")
  opening = "\\begin\{{environment}} on input line {begun_at}"
  @begin_error(9000, "LaTeX Error: {opening} ended by \\end\{document}.\n\n")
  @show_context("l.9000 ", [], [])
  @end_error("Your command was ignored.")
}

// Whether this is also the trimmed log of another thesis, where a box's text goes on with " )".
pub fn Typesetter.has_second_reading(self) -> Bool {
  @closes_below_short_box and not @log().contains(" \n")
}
