import ./answers { run_and_places }
import ./checklist
import ./fixtures { begun, foo_error, run_of, whole, wrap }
import ./report { decode }

const batch = "This is pdfTeX, Version 3.141592653\nentering extended mode\n"

test "an inner run's banner may follow the chatter on the same row" {
  chatter = each("", " [1]", " (./a.tex)", " [1", " [2] ")
  log = whole("(./thesis.tex (./methods.tex{chatter}{run_of("figure", "figure")}{foo_error}))")
  expect run_and_places(log) == ["pdfTeX · 3 pages", "methods.tex, line 9"]
}

test "a banner in her own text begins no run" {
  quote = "l.9 (a)This is pdfTeX, Version 3\n                                 ))\n"
  log = whole("(./thesis.tex (./methods.tex\n! Oh.\n{quote}\n{foo_error}))")
  expect run_and_places(log) == ["pdfTeX · 3 pages", "methods.tex, line 9", "methods.tex, line 9"]
}

test "a thesis with a job name of its own keeps its end after a run in batch mode" {
  rest = each("", run_of("figure", "plot"), "(./chapters/output.aux)\n")
  thesis = run_of("main", "output", body: "(./methods.tex\n{batch}{rest}{foo_error})\n")
  expect run_and_places(thesis) == ["pdfTeX · 1 page", "methods.tex, line 9"]
  expect run_and_places(thesis + thesis)
    == ["pdfTeX · 1 page · the last of 2 runs", "methods.tex, line 9"]
}

test "a file that's named like the thesis doesn't take its end" {
  log = whole("(./thesis.tex\n{batch}(./old/thesis.tex)\n(./methods.tex\n{foo_error}))")
  expect run_and_places(log) == ["pdfTeX · 3 pages", "methods.tex, line 9"]
}

test "a paste that stops after a figure is never the figure's clean run" {
  figure = each(run_of("figure", "figure"), run_of("thesis", "thesis-figure0"))
  expect run_and_places(begun("(./thesis.tex (./methods.tex\n{foo_error}{figure}"))
    == ["pdfTeX · the end is missing", "methods.tex, line 9"]
}

test "a log that has lost its top is still the one that's read, if it goes on to its end" {
  inner = each(batch, run_of("figure", "figure"), run_of("thesis", "thesis-figure0"))
  log = whole("[7] (./methods.tex\n{foo_error}{inner}))").cut('\n').1 else ""
  expect run_and_places(log) == ["the top is missing · 3 pages", "methods.tex, line 9"]
  expect run_and_places("[7] (./methods.tex\n{foo_error}{run_of("thesis", "thesis")}")
    == ["pdfTeX · 1 page"]
}

test "a run replaces one that broke off, wherever the margin cuts their names" {
  folder = "/{"x".repeat(each(55..85))}/My Thesis"
  (top, end) = ("({folder}/thesis.tex", "Output written on {folder}/thesis.pdf (2 pages, 9 bytes).")
  log = begun("{wrap(top)}\n{foo_error}") + begun("{wrap(top)}\n)\n{wrap(end)}\n")
  expect run_and_places(log) == ["pdfTeX · 2 pages · the last of 2 runs"]
}

test "a program that latexmk runs after LaTeX changes nothing" {
  index = "This is makeindex, version 2.17\nTranscript written in thesis.ilg.\n"
  log = "{index}{whole("(./thesis.tex\n{foo_error})")}{index}{whole("(./thesis.tex)")}{index}"
  expect run_and_places(log) == ["pdfTeX · 3 pages · the last of 2 runs"]
}

test "a figure isn't one of the files that may hold her open environment" {
  error = "! LaTeX Error: \\begin\{a} on input line 57 ended by \\end\{document}.\nl.80 a\n\n\n"
  expect run_and_places(whole("(./thesis.tex\n{run_of("figure", "figure")}{error})"))
    == ["pdfTeX · 3 pages", "thesis.tex, line 57"]
}

test "her warning is no echo of a figure's" {
  cited = "LaTeX Warning: Citation `a' on page 1 undefined on input line 2.\n\n"
  summary = "LaTeX Warning: There were undefined references.\n\n"
  expect run_and_places(whole("(./thesis.tex\n{run_of("figure", "figure", body: cited)}{summary})"))
    == ["pdfTeX · 3 pages", "figure.tex, line 2", "thesis.tex"]
}

test "a chapter keeps its mark and its heading, though TikZ reads the thesis again inside it" {
  picture = run_of("thesis", "thesis-figure0", body: "(./intro.tex\nChapter 1.\n)\n")
  log = whole("(./thesis.tex (./intro.tex\nChapter 1.\n{picture}) (./methods.tex\n{foo_error}))")
  expect checklist.write(decode(log)).ends_with("\nAll clear: intro.tex\n")
}

test "the long rows of a font's scripts don't hide the margin" {
  script =
    "mktextfm: Running mf-nowin -progname=mf \\mode:=ljfour; mag:=1; nonstopmode; input a1200\n"
  name = "x".repeat(80)
  log = whole("(./thesis.tex\n{script}{script}(./{name[..76]}\nxxxx.tex\n{foo_error}))")
  expect run_and_places(log) == ["pdfTeX · 3 pages", "{name}.tex, line 9"]
}

test "a figure may start a run in batch mode, and MetaPost may have the thesis's name" {
  inner = each(
    run_of("figure", "figure", body: batch),
    "This is MetaPost, version 2.02\n(./thesis.mp [1] )\nTranscript written on thesis.log.\n",
  )
  expect run_and_places(whole("(./thesis.tex (./methods.tex\n{foo_error}{inner}{batch}))"))
    == ["pdfTeX · 3 pages", "methods.tex, line 9"]
}
