import ./answers { clear_in }
import ./fixtures { begun, box, whole }
import ./typesetter { Engine, Step, typeset }

const warning = "\nLaTeX Warning: Oh on input line 4.\n\n"
const two_chapters = "\nChapter 1.\nChapter 2.\n"

test "a box just after a file closes may be from its last chapter, and from no other file" {
  expect clear_in(
    whole("(./t.tex (./a.tex) (./b.tex{two_chapters}){box(each("1--9", "90--9"))} (./c.tex))")
  ) == ["Chapter 1 of b.tex", "a.tex", "c.tex"]
}

test "a paragraph from some other file may have begun in any so far" {
  expect clear_in(whole("(./t.tex (./a.tex) (./b.tex{box("90--9")}) (./c.tex))")) == ["c.tex"]
}

test "an environment that's left open may be in any file or chapter" {
  error =
    "\n! LaTeX Error: \\begin\{itemize} on input line 57 ended by \\end\{document}.\nl.80 a\n\n\n"
  expect clear_in(whole("(./t.tex {each("(./a.tex) (./b.tex)", two_chapters)}{error})")).is_empty()
}

test "a brace that's never closed may be in any chapter of its file" {
  error = "\n! File ended while scanning use of \\x.\nl.3 a\n\n\n"
  expect clear_in(whole("(./t.tex (./a.tex) (./b.tex{two_chapters}){error})")) == ["a.tex"]
}

test "while the nesting is in doubt, only the files that open later are marked" {
  expect clear_in(whole("(./t.tex (./a.tex) (./b.tex{warning}(./c.tex))")) == ["c.tex"]
  expect clear_in("(./a.tex){warning}(./b.tex))\nOutput written on t.pdf (3 pages).\n") == ["b.tex"]
}

test "LaTeX's summary of repeated labels is enough, if the log has lost their own warnings" {
  summary = "\nLaTeX Warning: There were multiply-defined labels.\n\n"
  expect clear_in(whole("(./t.tex (./a.tex) (./b.tex){summary})")).is_empty()
}

test "an odd name casts no doubt on other files" {
  expect clear_in(whole("(./t.tex (./a.tex) (./notes{warning}))")) == ["a.tex"]
}

test "an error in a file that isn't seen to open counts for the open one" {
  expect clear_in(whole("(./t.tex (./a.tex) (./b.tex\n./c.tex:3: Oh.\nl.3 a\n\n\n))")) == ["a.tex"]
}

test "a clean run has all its marks, even if it doesn't add up" {
  expect clear_in(whole("(./t.tex (./a.tex)")) == ["a.tex", "t.tex"]
}

test "what's still open when the log breaks off isn't marked" {
  expect clear_in(begun("(./t.tex (./a.tex) (./b.tex")) == ["a.tex"]
  expect clear_in(begun("(./t.tex (./a.tex)")) == ["a.tex"]
  expect clear_in(begun("(./t.tex{two_chapters}")) == ["Chapter 1 of t.tex"]
  expect clear_in(begun("(./t.tex (./a.tex))")) == ["a.tex", "t.tex"]
  expect clear_in(begun("(./t.tex (./a.tex) (./b.tex\n! Emergency stop.\n")) == ["a.tex"]
  expect clear_in(begun("(./t.tex (./a.tex) (./b.tex\nStep 1)\n")).is_empty()
}

test "no file is marked that a complaint really came from, whatever the document prints" (
  steps: List<Step>,
  is_terminal: Bool,
  names_files: Bool,
  is_finished: Bool,
  engine: Engine,
  aside_at: u8,
  is_close: Bool,
) {
  set_time_limit(120s)
  aside = if is_close { "Step 1)" } else { "(see below" }
  var tex =
    typeset(steps, is_terminal, names_files, engine: engine, aside: aside, aside_at: aside_at)
  if is_finished { tex.finish() }
  clear = clear_in(tex.log())
  expect tex.truths.all(truth => not clear.has(truth.1 else ""))
}
