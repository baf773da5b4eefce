// The claims take each complaint's subject as given. This checks the counts against what was
// typeset, so that repeats can't be parted or run together by how they're read.
import ./agenda
import ./fixtures { whole }
import ./outline
import ./report
import ./typesetter { Engine, Name, Step, Word, typeset }
import ./wording

// There are few keys and files, so that they often repeat. One key is the start of another.
type Key = short | longer | wrapped
type Citation { file: Name, cited: Key }

fn words_of(cited: Key) -> List<Word> {
  match cited {
    :short => [:accented, :close]
    :longer => [:accented, :close, :wide]
    :wrapped => [:long, :widest, :wide, :bang, :open]
  }
}

test "each count is the number of citations that were typeset" (
  citations: List<Citation>,
  engine: Engine,
) {
  set_time_limit(120s)
  steps =
    citations.flat_map(it => [Step.input(it.file), :cite(words_of(it.cited)), :finish_file].list())
  decoded = report.decode(typeset(steps, false, false, engine: engine).log())
  parts = outline.make_outline(decoded)
  for file in Name.all {
    expect (parts.get(file.path)?.count(:missing) else 0) == citations.count(it => it.file == file)
  }

  keys = Key.all.filter(cited => citations.any(it => it.cited == cited))
  items = agenda.make_agenda(decoded.complaints)
  expect items.map(wording.title) == match keys.size {
    0 => List<Text>()
    1 => ["1 missing citation"]
    else => ["{keys.size} missing citations"]
  }

  for cited in keys {
    subject = words_of(cited).map(word => "{word.text}").join("")
    row = agenda.group_repeats(items[0].complaints).first_where(it => it.subject == subject)
    expect row?.complaints.filter_map(it => it.place.file)
      == citations.filter(it => it.cited == cited).map(it => "{it.file.path}")
  }
}

// Each summary that LaTeX or natbib prints as a run ends, beside a warning that leads to it.
table Summed | warning: Str                                     | summary: Str {
  reference  | "LaTeX Warning: Reference `a' undefined"         | "LaTeX Warning: There were undefined references"
  citation   | "Package natbib Warning: Citation `a' undefined" | "Package natbib Warning: There were undefined citations"
  label      | "LaTeX Warning: Label `a' multiply defined"      | "LaTeX Warning: There were multiply-defined labels"
  entry      | "Package natbib Warning: Citation `a' multiply defined" | "Package natbib Warning: There were multiply defined citations"
  shape      | "LaTeX Font Warning: Font shape `T1/a/b/c' undefined" | "LaTeX Font Warning: Some font shapes were not available"
  resized    | "LaTeX Font Warning: Font shape `T1/a/m/n' in size <9> not available" | "LaTeX Font Warning: Size substitutions with differences"
}

test "the summaries add nothing to a count, and aren't dropped if they're all there is" (
  drawn: List<Summed>,
) {
  warnings = drawn.map(it => "{it.warning}.\n\n").join("")
  summaries = Summed.all.filter(it => drawn.has(it)).map(it => "{it.summary}.\n\n")
  expect report.decode(whole("(./t.tex\n{warnings}{summaries.join("")})")).complaints.size
    == drawn.size
  expect report.decode(whole("(./t.tex\n{summaries.join("")})")).complaints.size == summaries.size
}
