// Logs, and pieces of logs, that the tests of several subjects share.

// Makes a whole log, with its first and last lines.
pub fn whole(body: Str, pages: Int = 3) -> Text {
  "{begun(body)}\nOutput written on thesis.pdf ({pages} pages, 900 bytes).\n"
}

// An error at line 9 of whichever file is open.
pub const foo_error = "! Undefined control sequence.\nl.9 \\foo\n        \n"

// Makes a log that's cut off before its end.
pub fn begun(body: Str) -> Text { "This is pdfTeX, Version 3.141592653\n{body}" }

// Makes the log of a run of one page, whose PDF is named after `job`.
pub fn run_of(main: Str, job: Str, body: Str = "") -> Text {
  begun("(./{main}.tex\n{body}[1] )\nOutput written on {job}.pdf (1 page, 900 bytes).\n")
}

// Breaks a line at the margin, as pdfTeX does.
pub fn wrap(line: Str) -> Text {
  line.bytes.chunks(79).map(row => row.utf8_lossy()).join("\n")
}

// An overfull line in a paragraph with a range of lines, such as "1--44".
pub fn box(lines: Str, text: Str = "wide") -> Text {
  "\nOverfull \\hbox (9.0pt too wide) in paragraph at lines {lines}\n{text}\n []\n\n"
}

// Makes BibTeX's log of a run.
pub fn bibtex_log(body: Str, job: Str = "thesis.aux") -> Text {
  """
    This is BibTeX, Version 0.99d (TeX Live 2024)
    The top-level auxiliary file: {job}
    The style file: plainnat.bst
    Database file #1: refs.bib
    {body}
    """
}

// Makes Biber's log of a run, as a terminal shows it.
pub fn biber_log(body: Str, job: Str = "thesis.bcf") -> Text {
  "INFO - This is Biber 2.19\nINFO - Reading '{job}'\n{body}"
}

// What BibTeX says of an entry that lacks a comma.
pub const lost_comma = """
  I was expecting a `,' or a `}'---line 14 of file refs.bib
   :{"   "}
   :   title = \{Flow (part 1},
  (Error may have been on previous line)
  I'm skipping whatever remains of this entry
  Warning--I didn't find a database entry for "smith2019"
  Warning--empty year in nye1976
  (There was 1 error message)

  """

pub const labels_changed = "Label(s) may have changed. Rerun to get cross-references right."
pub const asks_for_run = "LaTeX Warning: {labels_changed}\n\n"

// Makes the log of a thesis with two missing citations, with more at the end of their chapter.
pub fn citing_log(more: Str = asks_for_run) -> Text {
  citations = [("nye1976", 30), ("smith2019", 44), ("nye1976", 48)].map(
    ((
      cited,
      line,
    )) => "LaTeX Warning: Citation `{cited}' on page 2 undefined on input line {line}.\n\n"
  )
  whole("(./thesis.tex (./chapters/methods.tex\n{citations.join("")}{more}))")
}

pub fn no_entry(cited: Str) -> Text { "Warning--I didn't find a database entry for \"{cited}\"\n" }
