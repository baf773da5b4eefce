fn error(message: Str, line: Int, file: Str = "a.tex") -> Complaint {
  Complaint { kind: :error, subject: message, message, place: Place { file, line } }
}

const unknown = "Undefined control sequence."
const dollar = "Missing $ inserted."

test "symptoms just below an error are its aftermath, however long they go on" {
  errors = [error(unknown, 10), error(dollar, 15), error("Missing } inserted.", 20)]
  expect mark_aftermath(errors).map(marked => marked.cause) == [none, unknown, unknown]
}

test "a symptom that's further off, or in another file, is a first error" {
  second = each(error(dollar, 16), error(dollar, 9), error(dollar, 10, file: "b.tex"))
  expect find_causes([error(unknown, 10), second]) == [none, none]
}

test "an unknown command needs a fix of its own, even on the same line" {
  expect find_causes([error(dollar, 10), error(unknown, 10)]) == [none, none]
}

test "the same slip on the next line is another first error" {
  expect find_causes([error(dollar, 10), error(dollar, 10), error(dollar, 11)]) == [none, 0, none]
}

test "everything up to the end of an unknown environment is its aftermath" {
  begin = error("LaTeX Error: Environment algo undefined.", 10)
  end = error(`LaTeX Error: \begin{document} ended by \end{algo}.`, 40)
  expect find_causes([begin, error(unknown, 25), end, error(unknown, 41)]) == [none, 0, 0, none]
  expect find_causes([begin, error(unknown, 25)]) == [none, none]
}

test "a stop follows from the error before it, unless the document simply never ended" {
  stop = error("Emergency stop.", 90)
  expect find_causes([error(unknown, 10), stop]) == [none, 0]
  expect find_causes([error(unknown, 10), Complaint { ..stop, place: Place {} }]) == [none, none]
  expect find_causes([stop]) == [none]
}

test "the $ that TeX adds at the end of a paragraph only closes the one that it added earlier" {
  at_blank_line = Complaint { ..error(dollar, 19), excerpt: complaints.Excerpt { before: "" } }
  expect find_causes([error(dollar, 10), at_blank_line]) == [none, 0]
}

test "an \\if that's never closed can hide the end of the document" {
  stop = Complaint { ..error("Emergency stop.", 90), place: Place {} }
  expect find_causes([error(`Incomplete \iffalse; all text was ignored.`, 10), stop]) == [none, 0]
}
