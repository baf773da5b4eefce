import ./answers { certain_places }
import ./complaints { Kind, Place }
import ./fixtures { begun, whole }
import ./report
import ./typesetter { Engine, Spelling, Step, Word, typeset }
import ./wording

fn trimmed(log: Str) -> Text { log.lines().map(row => row.trim_end()).join("\n") }

fn restored(rows: [Str]) -> List<Text> { restore_spaces(rows, Ruler(rows, "pdfTeX")) }

const citation = "\nLaTeX Warning: Citation `a' on page 1 undefined on input line 30.\n\n"

test "an error isn't lost when its path is wrapped and trimmed at a space" {
  folder = "/Users/ann/{"x".repeat(58)}/OneDrive"
  opened = each("({folder}\n - University/results.tex", "(./results.tex")
  error = "{folder}\n- University/results.tex:12: Undefined control sequence.\nl.12 \\SI\n\n"
  log = whole("(./thesis.tex\n{opened}\n{error}\n))")
  expect certain_places(log) == [(:error, "{folder} - University/results.tex", 12)]
  expect report.decode(log).verdict == :fix_errors
}

test "a file keeps its name when that's wrapped and trimmed at its spaces" {
  spaces = each(" ", "  ")
  start = "/{"x".repeat(69 - spaces.size)}/results"
  expect certain_places(whole("(./thesis.tex\n({start}\n(final).tex\n{citation}))"))
    == [(:citation, "{start}{spaces}(final).tex", 30)]
}

test "a path is whole wherever the margin falls in it, though every row is trimmed" {
  input = Step.input_padded(Spelling.all[each(0..Spelling.all.size)], u8(each(0..160)))
  tex = typeset([input, :error([], []), :cite([])], true, true, engine: each(:pdftex, :xetex))
  expect certain_places(tex.trimmed_log()) == tex.truths
}

test "a line that really ends just short of the margin gets no space" {
  (start, end) = each(("(./", ".tex"), ("(./", ".csv"), ("/", ".png>]"), ("Some ", " words"))
  row = "{start.pad_end(each(77, 78) - end.size, fill: 'x')}{end}"
  next = each("ch/a.tex:3: Oh.", "./a.tex:3: Oh.", "File: a.tex", "(./a.tex", "[3])")
  expect restored([row, next]) == [row, next]
}

test "a log that has kept a space at the margin is left as it is" {
  rows: List<Text> = ["{"x".repeat(78)} ", "y", "(./{"x".repeat(75)}", "see a.tex"]
  expect restored(rows.map(row => row[..])) == rows
}

// All that the list says of each complaint.
fn summary(log: Str) -> List<(Kind, Text, Place)> {
  report.decode(log).complaints.map(it => (it.kind, it.subject, it.place))
}

test "a message reads the same whichever of its spaces is trimmed" {
  padding = each(0..80)
  words: List<Word> =
    List.filled(padding, Word.open) + [Word.letter, :close, :letter, :bang, :file, :page]
  message = each(
    Step.cite(words),
    Step.note(words),
    Step.package_warning(words),
    Step.latex_error(words),
    Step.package_error(words, true),
    Step.runaway(words, false),
    Step.repeated_anchor(words),
    Step.page_group(u8(padding)),
  )
  steps = [Step.input_padded(:synced, u8(padding)), message, :finish_file, :cite([])]
  log = typeset(steps, false, each(true, false)).log()
  expect summary(trimmed(log)) == summary(log)
}

test "a missing file keeps its name" {
  folder = "x".repeat(67)
  expect summary("No file {folder}/my\nresults.tex.")[0].1 == "{folder}/my results.tex"
}

test "a message that really ends just short of the margin gets no space" {
  row = "{each("LaTeX Info: ", "./a.tex:3: ", "No file ").pad_end(77, fill: 'x')}."
  next = each(")", "! Oh.", "Words")
  expect restored([row, next]) == [row, next]
}

test "a note that lacks its full stop doesn't swallow the error below it" {
  note = "Package x Info: ".pad_end(78, fill: 'x')
  expect certain_places("(./t.tex\n{note}\n! Oh.\nl.3 a") == [(:error, "t.tex", 3)]
}

test "the space after an error's line number is put back, whatever the message" {
  (engine, width) = each(("pdfTeX", 78), ("LuaTeX", 78), ("LuaTeX", 79))
  name = "{"x".repeat(width - 9)}.tex"
  log = "This is {engine}, Version 1\n./{name}:3:\n{each("Oh.", "No file was given.")}"
  expect certain_places(log) == [(:error, name, 3)]
}

test "a message with no full stop doesn't swallow its context or the chatter" {
  (start, next) = each(
    ("./a.tex:3: ", "l.3 a"),
    ("pdfTeX warning: ", "[3])"),
    ("pdfTeX warning: a>] ", "Loaded)"),
  )
  row = start.pad_end(78, fill: 'x')
  expect restored([row, next]) == [row, next]
}

const box = "Overfull \\hbox (1.0pt too wide) in paragraph at lines 1--2\n{"x".repeat(78)}"

fn citation_place(log: Str) -> Text {
  wording.describe_place(report.decode(log).complaints[1].place)
}

test "on a terminal, words below a box's trimmed row are more of its text" {
  rest = each("ii) how fast", "! she said)", "(see below")
  expect citation_place(begun("(./t.tex (./a.tex\n{box}\n{rest}\n{citation}")) == "a.tex, line 30"
}

test "a \")\" there may be TeX's or the document's, so only a whole log settles it" {
  body = "(./t.tex (./a.tex\n{box}\n{each(")", "[3])")}\n{citation}"
  expect citation_place(begun(body)) == "t.tex, line 30 (uncertain)"
  expect citation_place(whole("{body})")) == "t.tex, line 30"
  expect citation_place(whole("{body}))")) == "t.tex, line 30 (uncertain)"
}

test "a prompt at the end of a paste doesn't show that the rest is untrimmed" {
  expect citation_place(begun("(./t.tex (./a.tex\n{box}\n)\n{citation}$ "))
    == "t.tex, line 30 (uncertain)"
}

test "a file that may open below a box's trimmed row is uncertain, though the log balances" {
  body = "(./t.tex (./a.tex\n{box}\n{each(")", "done]) ")} (./b.tex\n{citation}))"
  expect citation_place(whole(body)) == "b.tex, line 30 (uncertain)"
}

test "a real error below a box's trimmed row isn't taken for its text" {
  error = each("! Oh.", "! Oh\nl.3 a", "l.3 $a$")
  expect report.decode(begun("(./t.tex\n{box}\n{error}")).verdict == :fix_errors
}

test "a box's \"! \" isn't made an error by the context of a warning below it" {
  body = "(./t.tex\n{box}\n! she said\nLoadingpdfTeX warning: twice\nl.3 a\n     "
  expect report.decode(begun(body)).complaints.map(it => it.kind) == [:overfull, :warning]
}

test "a sound log may be just the same as another thesis's trimmed one" {
  text = List.filled(38, Word.letter) + [Word.open]
  sound =
    typeset([:input(:short), :overfull([Word.open] + text), :finish_file, :cite([])], true, false)
  row = "({"e ".repeat(38)}("
  other = sound.log().replace("{row}\n)", "{row} \n)")
  expect trimmed(other).trim_end() == sound.log().trim_end()
  expect citation_place(other) == "a.tex, line 4"
  expect citation_place(sound.log()) == "thesis.tex, line 4 (uncertain)"
}

// A row of LuaTeX's that loses a space from its 80th column is still full, so nothing shows that.
fn spelling(file: Text?, engine: Engine) -> Text? {
  if engine == :luatex { file?.replace(" ", "") } else { file }
}

test "a trimmed path of LuaTeX's loses nothing but a space" {
  input = Step.input_padded(Spelling.all[each(0..Spelling.all.size)], u8(each(0..160)))
  tex = typeset([input, :error([], [])], true, true, engine: :luatex)
  expect certain_places(tex.trimmed_log()).map(place => spelling(place.1, :luatex))
    == [spelling(tex.truths[0].1, :luatex)]
}

test "in a trimmed log no complaint is lost, and a place is either right or marked uncertain" (
  steps: List<Step>,
  is_terminal: Bool,
  names_files: Bool,
  engine: Engine,
  is_finished: Bool,
) {
  var tex = typeset(steps, is_terminal, names_files, engine: engine)
  if is_finished { tex.finish() }
  found = report.decode(tex.trimmed_log()).complaints.sorted_by(it => it.entry)
  expect found.map(it => (it.kind, it.place.line)) == tex.truths.map(truth => (truth.0, truth.2))
  for index, complaint in found {
    expect complaint.place.doubt is not none
      or spelling(complaint.place.file, engine) == spelling(tex.truths[index].1, engine)
  }
}

test "however many spaces a name loses at the margin, a place is either right or marked uncertain" {
  path =
    "{"x".repeat(each(60..80))}{" ".repeat(each(1..6))}{each("results.tex", "old/results.tex")}"
  printed = "{each("./", "/Users/ann/")}{path}"
  rows = ["({printed}", "{printed}:12: Oh."].map(
    line => line.bytes.chunks(79).map(row => row.utf8_lossy()).join("\n")
  )
  log = trimmed(begun("(./t.tex\n{rows[0]}\n{citation}{rows[1]}\nl.12 a\n"))
  expect report.decode(log).complaints.size == 2
  expect certain_places(log).all(place => place.1 == printed.trim_prefix("./"))
}
