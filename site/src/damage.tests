// Whatever is pasted, decoding it has to end with counts that add up.
import ./agenda
import ./bib_runs
import ./checklist
import ./fixtures { biber_log }
import ./logs { Log }
import ./outline
import ./report
import ./samples { Sample }
import ./timeline

table Scrap  | text: Str {
  open       | "(./é"
  close      | ")"
  quote      | "(\"./"
  line_break | "\n"
  error      | "\n! é\n"
  source     | "\nl.99999999999999999999 é\n"
  runaway    | "\nRunaway argument?\n"
  engine     | "pdfTeX warning name\{page.1}>]"
  box        | "\nOverfull \\hbox (1e999pt too wide) at lines 9--"
}

type Damage =
  | insert(at: u16, scrap: Scrap)
  | remove(at: u16, size: u8)
  | cut_end(u16)
  | cut_start(u16)

fn damaged(log: Str, damages: [Damage]) -> Text {
  var bytes = log.bytes.list()
  for damage in damages {
    size = bytes.size + 1
    bytes = match damage {
      :insert(at, scrap) => concat([bytes[..at % size], scrap.text, bytes[at % size..]])
      :remove(at, count) =>
        concat([bytes[..at % size], bytes[min(at % size + count, bytes.size)..]])
      :cut_end(at) => bytes[..at % size].list()
      :cut_start(at) => bytes[at % size..].list()
    }
  }

  bytes.utf8_lossy()
}

test "a damaged log is decoded, and each complaint is counted once" (damages: List<Damage>) {
  decoded = report.decode(damaged(Sample.errors.log, damages))
  total = decoded.complaints.size
  expect agenda.make_agenda(decoded.complaints).sum(item => item.complaints.size) == total
  expect outline.make_outline(decoded).values().sum(part => part.complaints.size) == total
  expect checklist.write(decoded).starts_with(decoded.verdict.headline)
  layout = timeline.lay_out(decoded)
  expect layout.bars.all(bar => 0 <= bar.from < bar.to <= layout.steps)
}

test "a damaged paste with bibliography runs loses no text, and counts each complaint once" (
  damages: List<Damage>,
) {
  biber = biber_log(
    "ERROR - BibTeX subsystem: é.utf8, line 3, é\nWARN - I didn't find a database entry for 'é'\n"
  )
  paste = damaged(biber + Sample.bibtex.log, damages)
  (rest, runs) = bib_runs.separate(paste)
  expect (rest + runs).bytes.sorted() == paste.bytes.sorted()
  opened = logs.receive(none, [Log { name: "", text: paste }]) catch :not_a_log {
    expect runs.is_empty() and not report.decode(paste).is_log()
    return
  }

  total = opened.report.complaints.size
  expect agenda.make_agenda(opened.report.complaints).sum(item => item.complaints.size) == total
  expect outline.make_outline(opened.report).values().sum(part => part.complaints.size) == total

  // A reload reads what was kept, and not the paste.
  expect logs.receive(none, [opened.latex, opened.bibliography].filter_map(it => it)).report
    == opened.report
}

test "a log that's cut off at any line keeps the files of its complaints" {
  rows = Sample.errors.log.split_inclusive('\n')
  cut = rows[..each(0..140)].sum(row => row.size)
  whole = report.decode(Sample.errors.log).complaints
  for complaint in report.decode(Sample.errors.log[..cut]).complaints {
    same = whole.first_where(other => other.entry == complaint.entry)
    expect same?.place.file == complaint.place.file
  }
}
