// The decoder has to agree with the stand-in for TeX on where each complaint came from.
import ./report
import ./typesetter { Engine, Step, Typesetter, Word, typeset }

test "every complaint is found in its true file and line, whatever the document says" (
  steps: List<Step>,
  is_terminal: Bool,
  names_files: Bool,
  engine: Engine,
  is_finished: Bool,
) {
  var tex = typeset(steps, is_terminal, names_files, engine: engine)
  if is_finished { tex.finish() }
  decoded = report.decode(tex.log())
  found = decoded.complaints.sorted_by(it => it.entry)
  expect found.map(it => (it.kind, it.place.file, it.place.line)) == tex.truths
  for index, complaint in found {
    match tex.guesses.get(index) {
      some(clue) => expect complaint.place.doubt?.reason().contains(clue) == true
      none => expect complaint.place.doubt is none or tex.has_second_reading()
    }
  }

  expect (decoded.run.ending == :finished) == is_finished
}

test "with one stray parenthesis in a whole log, a place is either right or marked uncertain" (
  steps: List<Step>,
  is_terminal: Bool,
  names_files: Bool,
  engine: Engine,
  at: u8,
) {
  aside = each("Step 1) done", ")", "sad :(", "(./never-read.tex")
  var tex = typeset(
    steps,
    is_terminal,
    names_files,
    engine: engine,
    aside: aside,
    aside_at: at % max(steps.size, 1),
  )
  tex.finish()
  found = report.decode(tex.log()).complaints.sorted_by(it => it.entry)
  expect found.size == tex.truths.size
  for index, complaint in found {
    expect complaint.place.doubt is not none or complaint.place.file == tex.truths[index].1
  }
}

// Files whose parentheses look like a remark's.
type Oddity = usual(Step) | unfamiliar_name | close_after_words

test "however many files open or close oddly, a place is either right or marked uncertain" (
  oddities: List<Oddity>,
  is_terminal: Bool,
) {
  var tex = Typesetter(is_terminal, names_files: false)
  for at, oddity in oddities {
    match oddity {
      :usual(step) => tex.perform(step, at + 1)
      :unfamiliar_name => {
        tex.input("plots/melt.dat", "plots/melt.dat")
        tex.perform(:cite([]), at + 1)
        tex.perform(:finish_file, at + 1)
      }
      :close_after_words => {
        tex.print(" (/texmf/xy.tex")
        tex.print_on_new_line("Xy-pic loaded)")
      }
    }

    tex.perform(:cite([]), at + 1)
  }

  tex.finish()
  found = report.decode(tex.log()).complaints.sorted_by(it => it.entry)
  expect found.size == tex.truths.size
  for index, complaint in found {
    expect complaint.place.doubt is not none or complaint.place.file == tex.truths[index].1
  }
}

test "where chatter runs on from a quote, a place is either right or marked uncertain" (
  quoted: List<Word>,
  steps: List<Step>,
  is_finished: Bool,
) {
  var tex = typeset([:input(:short)], false, false)
  is_about_page = each(true, false)
  tex.warn_of_anchor(1, if is_about_page { "page.1" } else { "table.1" }, [], quoted)
  if is_about_page { tex.print(" [1]") }
  for step in steps + [Step.cite([])] { tex.perform(step, 2) }
  if is_finished { tex.finish() }
  found = report.decode(tex.log()).complaints.sorted_by(it => it.entry)
  expect found.map(it => it.kind) == tex.truths.map(truth => truth.0)
  for index, complaint in found {
    expect complaint.place.doubt is not none or complaint.place.file == tex.truths[index].1
  }
}
