import ./complaints { Kind, Place }
import ./helpers { whole }
import ./report
import ./typesetter { Spelling, Step, Word, certain_places, typeset }

fn trimmed(log: Str) -> Text { log.lines().map(row => row.trim_end()).join("\n") }

fn restored(rows: [Str]) -> List<Text> { restore_spaces(rows, Ruler(rows, "pdfTeX")) }

const citation = "\nLaTeX Warning: Citation `a' on page 1 undefined on input line 30.\n\n"

test "an error isn't lost when its path is wrapped and trimmed at a space" {
  folder = "/Users/ann/{"x".repeat(58)}/OneDrive"
  opened = each("({folder}\n - University/results.tex", "(./results.tex")
  error = "{folder}\n- University/results.tex:12: Undefined control sequence.\nl.12 \\SI\n\n"
  log = whole("(./thesis.tex\n{opened}\n{error}\n))")
  expect certain_places(log) == [(:error, "{folder} - University/results.tex", 12)]
  expect report.decode(log).verdict == :fix_errors
}

test "a file keeps its name when that's wrapped and trimmed at its spaces" {
  spaces = each(" ", "  ")
  start = "/{"x".repeat(69 - spaces.size)}/results"
  expect certain_places(whole("(./thesis.tex\n({start}\n(final).tex\n{citation}))"))
    == [(:citation, "{start}{spaces}(final).tex", 30)]
}

test "a path is whole wherever the margin falls in it, though every row is trimmed" {
  input = Step.input_padded(Spelling.all[each(0..Spelling.all.size)], u8(each(0..160)))
  tex = typeset([input, :error([], []), :cite([])], true, true, engine: each(:pdftex, :xetex))
  expect certain_places(trimmed(tex.log())) == tex.truths
}

test "a line that really ends just short of the margin gets no space" {
  (start, end) = each(("(./", ".tex"), ("(./", ".csv"), ("/", ".png>]"), ("Some ", " words"))
  row = "{start.pad_end(each(77, 78) - end.size, fill: 'x')}{end}"
  next = each("ch/a.tex:3: Oh.", "./a.tex:3: Oh.", "File: a.tex", "(./a.tex", "[3])")
  expect restored([row, next]) == [row, next]
}

test "a log that has kept a space at the margin is left as it is" {
  rows: List<Text> = ["{"x".repeat(78)} ", "y", "(./{"x".repeat(75)}", "see a.tex"]
  expect restored(rows.map(row => row[..])) == rows
}

// All that the list says of each complaint.
fn summary(log: Str) -> List<(Kind, Text, Place)> {
  report.decode(log).complaints.map(it => (it.kind, it.subject, it.place))
}

test "a message reads the same whichever of its spaces is trimmed" {
  padding = each(0..80)
  words: List<Word> =
    List.filled(padding, Word.open) + [Word.letter, :close, :letter, :bang, :file, :page]
  message = each(
    Step.cite(words),
    Step.note(words),
    Step.package_warning(words),
    Step.latex_error(words),
    Step.package_error(words, true),
    Step.runaway(words, false),
    Step.repeated_anchor(words),
    Step.page_group(u8(padding)),
  )
  steps = [Step.input_padded(:synced, u8(padding)), message, :finish_file, :cite([])]
  log = typeset(steps, false, each(true, false)).log()
  expect summary(trimmed(log)) == summary(log)
}

test "a missing file keeps its name" {
  folder = "x".repeat(67)
  expect summary("No file {folder}/my\nresults.tex.")[0].1 == "{folder}/my results.tex"
}

test "a message that really ends just short of the margin gets no space" {
  row = "{each("LaTeX Info: ", "./a.tex:3: ", "No file ").pad_end(77, fill: 'x')}."
  next = each(")", "! Oh.", "Words")
  expect restored([row, next]) == [row, next]
}

test "a note that lacks its full stop doesn't swallow the error below it" {
  note = "Package x Info: ".pad_end(78, fill: 'x')
  expect certain_places("(./t.tex\n{note}\n! Oh.\nl.3 a") == [(:error, "t.tex", 3)]
}
