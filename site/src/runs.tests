import ./answers { run_and_places }
import ./fixtures { begun, foo_error, whole, wrap }

const banner = "This is XeTeX, Version 3.141592653"
const written = "Output written on a (1).pdf (12 pages, 900 bytes)."

test "only the last of several runs is read, and its lines keep their numbers" {
  run = last_run(
    "{banner}\r\nold\r\n{written}\r\n{banner}\r\nnew\r\n{written}\r\nLaTeX Warning: again"
  )
  expect run.entries.map(entry => (entry.number, entry.text))
    == [(4, banner), (5, "new"), (6, written)]
  expect run
    is Run { engine: some("XeTeX"), ending: :finished, pages: some(12), earlier_runs: 1, .. }
}

test "a run that TeX gave up on hasn't finished, even if it wrote some pages" {
  stop = each(
    "! Emergency stop.",
    "./a.tex:3:  ==> Fatal error occurred",
    "? X",
    "(That makes 100 errors; please try again.)",
    "! TeX capacity exceeded, sorry.",
  )
  expect last_run("{stop}\n{written}").ending == :stopped
}

test "a log with no end is cut off" { expect last_run(each("", "(./a.tex")).ending == :cut_off }

test "the document's own text can't end a run" {
  quoted = each(written, "! Emergency stop.")
  expect last_run("{banner}\nOverfull \\hbox (1pt too wide)\n{quoted}\n []\n").ending == :cut_off
}

test "a run replaces one that broke off, wherever the margin cuts their names" {
  folder = "/{"x".repeat(each(55..85))}/My Thesis"
  (top, end) = ("({folder}/thesis.tex", "Output written on {folder}/thesis.pdf (2 pages, 9 bytes).")
  log = begun("{wrap(top)}\n{foo_error}") + begun("{wrap(top)}\n)\n{wrap(end)}\n")
  expect run_and_places(log) == ["pdfTeX · 2 pages · the last of 2 runs"]
}

test "a program that latexmk runs after LaTeX changes nothing" {
  index = "This is makeindex, version 2.17\nTranscript written in thesis.ilg.\n"
  log = "{index}{whole("(./thesis.tex\n{foo_error})")}{index}{whole("(./thesis.tex)")}{index}"
  expect run_and_places(log) == ["pdfTeX · 3 pages · the last of 2 runs"]
}
