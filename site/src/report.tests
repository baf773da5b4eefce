import ./fixtures { asks_for_run, begun, whole }

const citation = "LaTeX Warning: Citation `a' on page 1 undefined on input line 2.\n\n"
const summary = "LaTeX Warning: There were undefined references.\n\n"
const error = "! Oh.\nl.1 a\n\n\n"

fn in_thesis(body: Str) -> Report { decode(whole("(./t.tex\n{body})")) }

test "another run is only advised when it may help" {
  expect in_thesis("{citation}{asks_for_run}").verdict == :rerun
  expect in_thesis("{citation}{summary}").verdict == :fix_missing
  expect in_thesis("{asks_for_run}{error}").verdict == :fix_errors
  expect in_thesis("{citation}No file t.bbl.\n{asks_for_run}").verdict == :run_bibliography
  expect in_thesis("No file four.tex.\n{asks_for_run}").verdict == :rerun_and_fix
}

test "an error in a file that LaTeX wrote calls for deleting it" {
  expect in_thesis("(./t.aux\n{error})").verdict == :clear_helpers
  expect in_thesis("(./t.bbl\n{error})").verdict == :fix_errors
}

test "only a whole log can be called clean" {
  expect in_thesis("").verdict == :clean
  expect in_thesis("Overfull \\hbox (1pt too wide)\na\n").verdict == :polish
  expect decode(begun("(./t.tex\n{asks_for_run}")).verdict == :partial_log
  expect decode("(./t.aux))\nOutput written on t.pdf (1 page, 9 bytes).").verdict == :partial_log
}

test "a warning that only repeats others isn't counted, unless it's all there is" {
  expect in_thesis("{citation}{summary}").complaints.size == 1
  expect in_thesis(summary).complaints.size == 1
  picture = "LaTeX Warning: File `a.png' not found on input line 3.\n\n"
  expect in_thesis("{picture}! LaTeX Error: File `a.png' not found.\n").complaints.size == 1
  expect in_thesis("{picture}{error}").complaints.size == 2
}

test "other text isn't a log" {
  expect not decode(each("", `\documentclass{report} (a draft)`)).is_log()
  expect decode(error).is_log()
}

test "a parenthesis in siunitx's help leaves the next place certain, in an unfinished run" {
  body = """
    (./t.tex (./results.tex
    ! Package siunitx Error: Invalid number '3,5)x'.

    For immediate help type H <return>.
     ...

    l.1 \\num\{3,5)x}


    The input '3,5)x' could not be parsed as a number following the format
    defined in module documentation.

    {citation}
    """
  expect decode(begun(body)).complaints.map(it => (it.place.file, it.place.line, it.place.doubt))
    == [("results.tex", 1, none), ("results.tex", 2, none)]
}

test "an error in Lua code is listed, though no \"!\" begins it" {
  lua = "[\\directlua]:1: unexpected symbol near '='.\nl.5 \\directlua\{=)}\n      \nSorry.\n\n"
  decoded = in_thesis("(./a.tex\n{lua})")
  expect decoded.verdict == :fix_errors
  expect decoded.complaints.map(it => it.place) == [Place { file: "a.tex", line: 5 }]
}

test "a run whose PDF can't be written has stopped with an error, and isn't cut off" {
  failure = each(
    "Error 256 (driver return code) generating output;\nfile t.pdf may not be valid.",
    "!pdfTeX error: pdflatex (file a.pfb): cannot open\n ==> Fatal error occurred, no output PDF!",
  )
  decoded = decode(begun("(./t.tex [1] )\n{failure}\n"))
  expect decoded.verdict == :fix_errors and decoded.run.ending == :stopped
  expect decoded.complaints.map(it => it.place) == [Place {}]
}

test "a run that ends with a brace or an \\if still open isn't clean" {
  remark = each("inside a group at level 1", `when \iftrue on line 3 was incomplete`)
  decoded = decode(whole("(./t.tex [1] )\n(\\end occurred {remark})\n"))
  expect decoded.complaints.map(it => (it.kind, it.place)) == [(:warning, Place {})]
}

test "it's never \"Nothing urgent\" when LaTeX says that references are undefined or repeated" {
  twice = "Package natbib Warning: Citation `a' multiply defined.\n\n"
  expect in_thesis(each(summary, twice)).verdict == :fix_missing
  expect in_thesis("{twice}{asks_for_run}").verdict == :rerun_and_fix
}

test "another run is advised for the lists that packages write" {
  request = each(
    "No file t.tdo.\n",
    "No file t.loe.\n",
    "No file t.brf.\n",
    "Package glossaries Warning: Empty glossary. Rerun may be required.\n\n",
  )
  expect in_thesis(request).verdict == :rerun
}

test "one missing font shape is one font warning" {
  shape = "LaTeX Font Warning: Font shape `T1/a/b/c' undefined on input line 3.\n\n"
  sum = "LaTeX Font Warning: Some font shapes were not available, defaults substituted.\n\n"
  expect in_thesis("{shape}{sum}").complaints.size == 1
}
