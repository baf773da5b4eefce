import test_tabs { css, open_tab }
import ./answers { places_in }
import ./fixtures { box, whole, wrap }
import ./outline
import ./report
import ./wording

fn in_methods(body: Str) -> Text {
  whole("(./thesis.tex (./chapters/methods.tex\nChapter 2.\n{body}))")
}

test "an error in a listing sends her to the chapter that has it" with test_tabs {
  path = each("./_minted/A1B2C3D4.highlight.minted", "./_minted-thesis/A1B2C3D4.pygtex")
  error = "{each("! ", "{path}:3: ")}Undefined control sequence.\nl.3 \\PYG\n\n\n"
  tab = open_tab("/")
  tab.paste(css("h1"), in_methods("({path}\n{error})"))
  place = "chapters/methods.tex, in a code listing, line 3"
  expect tab.texts(css(".start")) == ["Start in {place} in Chapter 2"]
  expect tab.texts(css(".spot")) == [place]
  expect tab.texts(css(".part .label > span")) == ["thesis.tex", "methods.tex"]
  expect tab.texts(css(`.part[title="chapters/methods.tex"] .tally`)) == ["1"]
  tab.click("Copy list")
  expect tab.copied()?.ends_with("\n   {place}\n") == true
}

// The ways that TeX Live and MiKTeX print minted's files. Padding goes in place of the "%".
table Written | path: Str {
  highlighted | "./_minted/%.highlight.minted"
  older       | "./_minted-thesis/%.pygtex"
  style       | "./_minted-thesis/%.pygstyle"
  bare        | "_minted/%.highlight.minted"
  drive       | `C:\My Thesis\_minted/%.PYGTEX`
}

// Each kind of complaint, and how its place should end. The listing's path goes in place of the
// "%".
table Trouble | text: Str                                       | line: Str {
  error       | "! Oh.\nl.3 a\n\n\n"                            | ", line 3"
  named       | "%:4: Oh.\nl.4 a\n\n\n"                         | ", line 4"
  warning     | "\nLaTeX Warning: Oh on input line 5.\n\n"      | ", line 5"
  overfull    | "\nOverfull \\hbox (1pt too wide) in paragraph at lines 6--7\na\n []\n\n" | ", line 6"
  spanning    | "\nOverfull \\hbox (1pt too wide) in paragraph at lines 90--7\na\n []\n\n" | ", line 90 (uncertain)"
  character   | "Missing character: There is no ) in font a!\n" | ""
}

type Drawn { written: Written, padding: u8, is_in_contents: Bool, troubles: List<Trouble> }

// TeX ends a line that has just filled its row with a blank one.
fn print_line(line: Str) -> Text {
  if line.size > 0 and line.size % 79 == 0 { "{wrap(line)}\n" } else { wrap(line) }
}

test "whatever goes wrong in a listing, she's sent to her own file and its chapter" (
  listings: List<Drawn>,
) {
  var body = "", expected = List<Text>()
  for listing in listings.first_items(5) {
    path = listing.written.path.replace("%", "A".repeat(listing.padding + 1))
    troubles = listing.troubles.first_items(5)
    inside = "({path}\n{troubles.map(it => it.text.replace("%", path)).join("")})"
    body.add(if listing.is_in_contents { "(./thesis.toc {inside})\n" } else { "{inside}\n" })
    expected.append(troubles.map(it => "chapters/methods.tex, in a code listing{it.line}"))
  }

  decoded = report.decode(in_methods(body).split('\n').list().map(print_line).join("\n"))
  found = decoded.complaints.sorted_by(it => it.entry)
  expect found.map(it => wording.describe_place(it.place)) == expected
  expect found.all(it => it.place.chapter == "Chapter 2")
  expect outline.make_outline(decoded).keys() == ["thesis.tex", "chapters/methods.tex"]
}

const minted = "./_minted/A1.highlight.minted"

fn places_and_chapters(body: Str) -> List<(Text, Text?)> {
  report.decode(in_methods(body)).complaints
    .map(it => (wording.describe_place(it.place), it.place.chapter))
}

test "a brace that a listing never closes is in its chapter" {
  expect places_and_chapters("({minted})\n! File ended while scanning use of \\PYG.\nl.9 a\n\n\n")
    == [("chapters/methods.tex, in a code listing", "Chapter 2")]
}

test "an error that names a listing or a package is in that one, whichever is open" {
  expect places_and_chapters("(./a.sty\n{minted}:3: Oh.\nl.3 a\n\n\n)")
    == [("chapters/methods.tex, in a code listing, line 3", "Chapter 2")]
  expect places_and_chapters("({minted}\n./a.sty:3: Oh.\nl.3 a\n\n\n)")
    == [("chapters/methods.tex, while loading a.sty, line 3", "Chapter 2")]
}

test "a listing isn't one of her source files" {
  expect places_and_chapters("({minted}){box("1--9")}")
    == [("chapters/methods.tex, line 1", "Chapter 2")]
  error = `! LaTeX Error: \begin{proof} on input line 57 ended by \end{document}.`
  expect places_in(whole("(./thesis.tex ({minted})\n{error}\n\n)")) == ["thesis.tex, line 57"]
}

test "an aftermath is in the same listing as its first error" {
  (first, symptom) = ("! Oh.\nl.3 a\n\n\n", "! Missing $ inserted.\nl.4 a\n\n\n")
  (body, cause): (Text, Text?) = each(
    ("({minted}\n{first}{symptom})", "Oh."),
    ("({minted}\n{first}) (./B2.pygtex\n{symptom})", none),
    ("{first}({minted}\n{symptom})", none),
  )
  expect report.decode(in_methods(body)).complaints.map(it => it.cause) == [none, cause]
}
