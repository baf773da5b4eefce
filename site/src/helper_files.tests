import ./advice
import ./agenda
import ./fixtures { whole }
import ./report

const error = "! LaTeX Error: Invalid UTF-8 byte \"B5.\nl.3 a\n\n\n"

test "an error in a listing of her results is no reason to delete them" {
  decoded = report.decode(whole("(./t.tex (./t.aux) (./data/simulation.out\n{error}))"))
  expect decoded.verdict == :fix_errors
  expect not advice.for_error(decoded.complaints[0], decoded.complaints).contains("Delete")
}

test "another run won't write her missing results" {
  expect report.decode(whole("(./t.tex\nNo file data/simulation.out.\n)")).verdict == :fix_missing
}

test "she's told to delete a file just if it's an .aux, or a list that's named after the run" {
  (name, ending) = (
    each("build/job", "t", "job", "data/job", "ch/results"),
    each("aux", "toc", "lof", "lot", "out", "ind", "tex", "txt"),
  )
  aux = each("(./build/job.aux (./ch/results.aux))", "No file build/job.aux.")
  decoded = report.decode(whole("(./t.tex\n{aux}\n(./{name}.{ending}\n{error}))"))
  is_latexs = ending == "aux" or (name == "build/job" and ending is not ("ind" | "tex" | "txt"))
  expect advice.for_error(decoded.complaints[0], decoded.complaints).contains("Delete") == is_latexs
  expect (decoded.verdict == :clear_helpers) == is_latexs
}

// The files that a run may read, and whether running LaTeX brings each back.
table Read | path: Str     | comes_back: Bool {
  aux      | "t.aux"       | true
  contents | "t.toc"       | true
  figures  | "t.lof"       | true
  index    | "t.ind"       | false
  names    | "names.ind"   | false
  glossary | "t.gls"       | false
  acronyms | "t.acr"       | false
  symbols  | "t.nls"       | false
  sources  | "t.bbl"       | false
  shouted  | "t.BBL"       | false
  chapter  | "methods.tex" | false
}

test "of the files that an item lists, she's only told to delete one that LaTeX brings back" (
  drawn: List<Read>,
) {
  files = drawn.first_items(4)
  body = files.map(file => "(./{file.path}\n{error})").join(" ")
  for item in agenda.make_agenda(report.decode(whole("(./t.tex (./t.aux) {body})")).complaints) {
    for words in advice.for_item(item) {
      if not words.lower_ascii().contains("delete") { continue }

      // Advice that names no file may be taken for any of them.
      named = files.filter(file => words.contains(file.path))
      expect (if named.is_empty() { files.list() } else { named }).all(file => file.comes_back)
    }
  }
}
