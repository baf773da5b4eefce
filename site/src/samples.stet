// Made-up logs of a made-up thesis, for trying the page.

const errors_log: Str = embed "samples/errors.log"
const rerun_log: Str = embed "samples/rerun.log"
const bibtex_log: Str = embed "samples/bibtex.log"
const tail_log: Str = embed "samples/tail.log"

pub table Sample | title: Str         | summary: Str                                        | log: Str {
  errors         | "The night before" | "Seven errors, but only two mistakes."              | errors_log
  rerun          | "A false alarm"    | "Citations that only need another run."             | rerun_log
  bibtex         | "A lost comma"     | "LaTeX asks for another run, but BibTeX knows better." | bibtex_log
  tail           | "Half a log"       | "The top is missing, so some places are uncertain." | tail_log
}
