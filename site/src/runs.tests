const banner = "This is XeTeX, Version 3.141592653"
const written = "Output written on a (1).pdf (12 pages, 900 bytes)."

test "only the last of several runs is read, and its lines keep their numbers" {
  run = last_run(
    "{banner}\r\nold\r\n{written}\r\n{banner}\r\nnew\r\n{written}\r\nLaTeX Warning: again"
  )
  expect run.entries.map(entry => (entry.number, entry.text))
    == [(4, banner), (5, "new"), (6, written)]
  expect run
    is Run { engine: some("XeTeX"), ending: :finished, pages: some(12), earlier_runs: 1, .. }
}

test "a run that TeX gave up on hasn't finished, even if it wrote some pages" {
  stop = each(
    "! Emergency stop.",
    "./a.tex:3:  ==> Fatal error occurred",
    "? X",
    "(That makes 100 errors; please try again.)",
    "! TeX capacity exceeded, sorry.",
  )
  expect last_run("{stop}\n{written}").ending == :stopped
}

test "a log with no end is cut off" { expect last_run(each("", "(./a.tex")).ending == :cut_off }

test "the document's own text can't end a run" {
  quoted = each(written, "! Emergency stop.")
  expect last_run("{banner}\nOverfull \\hbox (1pt too wide)\n{quoted}\n []\n").ending == :cut_off
}

test "a run that's started inside another doesn't hide that one's errors" {
  inner = "===== Invoking 'xelatex -interaction=batchmode' =====\n{banner}\nentering extended mode"
  run = last_run("{banner}\n(./t.tex (./a.tex\n! Oh.\nl.3 a\n\n{inner}\n[3]) (./b.tex))\n{written}")
  expect run.entries.any(entry => entry.text == "! Oh.") and run.earlier_runs == 0
}
