// The stand-in for TeX prints each kind of message with the margin at every point of it.
import ./answers { certain_places }
import ./report
import ./typesetter { Spelling, Step, Truth, Typesetter, Word, typeset }

// One of each kind of message, with words that grow with the padding.
fn messages_padded(padding: Int) -> List<Step> {
  words: List<Word> = List.filled(padding / 2, Word.letter)
    + List.filled(padding % 2, Word.open)
    + [Word.bang, Word.close]
  [
    Step.cite(words),
    Step.missing_character(u8(padding)),
    Step.repeated_anchor_in_macro(words),
    Step.note(words),
    Step.overfull(words),
    Step.error(words, words),
    Step.bare_error(:lua_call, words),
    Step.latex_error(words),
    Step.package_error(words, true),
    Step.package_warning(words),
    Step.runaway(words, true),
    Step.repeated_anchor(words),
    Step.page_group(u8(padding)),
  ]
}

test "a message is found whichever column the line above it ends in" {
  padding = each(0..80)
  last = each(messages_padded(padding) + [Step.finish_file])
  var tex =
    typeset([:input(:short), :ship_page(u8(padding)), last], each(true, false), each(true, false))
  tex.finish()
  decoded = report.decode(tex.log())
  expect decoded.complaints.map(it => (it.kind, it.place.file, it.place.line)) == tex.truths
  expect decoded.run.ending == :finished and decoded.complaints.all(it => it.place.doubt is none)
}

test "no message hides a change of chapter below it, whatever that row begins with" {
  set_time_limit(120s)
  var tex = typeset([:input(:short)], each(true, false), false)
  tex.perform(each(messages_padded(each(0..80))), 2)
  if each(true, false) { tex.perform(:skip_comment, 3) }
  tex.perform(:finish_file, 4)
  if each(true, false) { tex.input_padded(:shared, 0) }
  tex.perform(:cite([]), 5)
  found = report.decode(tex.log()).complaints.sorted_by(it => it.entry)
  expect found.map(it => (it.kind, it.place.file, it.place.line)) == tex.truths
  expect found.all(it => it.place.doubt is none) or tex.has_second_reading()
}

test "in a log that isn't wrapped, no row is joined, though a long message is repeated" {
  var tex = Typesetter(is_terminal: false, names_files: false)
  tex.is_wrapped = false
  tex.input_padded(:relative, 90)
  message = each(messages_padded(each(0, 79, 200)))
  for _ in 0..3 { tex.perform(message, 2) }
  for step in [Step.skip_comment, :finish_file, :input(:short), :cite([])] { tex.perform(step, 3) }
  tex.finish()
  expect certain_places(tex.log()) == tex.truths
}

test "pdfTeX's own warning may follow a file's name in any column" {
  input = Step.input_padded(Spelling.all[each(0..Spelling.all.size)], u8(each(0..80)))
  tex = typeset([:error([], []), input, :repeated_anchor([]), :error([], [])], true, true)
  expect certain_places(tex.log()) == tex.truths
}

test "each engine may wrap a path or a quote at any character, however many bytes that has" {
  padding = each(0..80)
  words: List<Word> = List.filled(padding, Word.open) + [Word.accented, :wide, :widest, :close]
  steps: List<Step> = [
    :input_padded(:accented, u8(padding)), :overfull(words), :note(words), :latex_error(words),
    :overfull(words), :finish_file, :cite(words),
  ]
  tex = typeset(steps, each(true, false), true, engine: each(:pdftex, :xetex, :luatex))
  expect certain_places(tex.log()) == tex.truths
}

test "a paste loses only the character that pdfTeX cut in two" {
  // The error comes last, since its path may lose another character and so cast doubt on the file.
  steps: List<Step> = [:input_padded(:accented, u8(each(0..80))), :cite([]), :error([], [])]
  tex = typeset(steps, true, true)
  expect certain_places(tex.bytes.utf8_lossy()).map(ascii_path) == tex.truths.map(ascii_path)
}

fn ascii_path(truth: Truth) -> List<u8> { (truth.1 else "").bytes.filter(byte => byte < 0x80) }
