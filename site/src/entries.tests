// Returns the lines whose parentheses would count.
fn chatter(rows: [Str]) -> List<Text> {
  classify(unwrap.unwrap(rows))
    .filter(entry => entry.role == :chatter and not entry.text.is_blank())
    .map(entry => entry.text)
}

test "an error has its words, both halves of its context, and its help" {
  rows: List<Str> = [
    "! Package x Error: Bad",
    "(x)      thing.",
    "",
    "See the x package.",
    "<argument> a)",
    "     b)",
    "l.4 one)",
    "        (./two.tex",
    "Try (this.",
    "",
    ")",
  ]
  expect classify(unwrap.unwrap(rows)).map(entry => entry.role) == [
    :start(:error), :message, :help, :help, :quote, :quote, :quote, :quote, :help, :chatter,
    :chatter,
  ]
}

test "on a terminal, chatter follows a context or a box at once" {
  next = each(")", "[3])", " (./b.tex")
  expect chatter(["! Oh.", "l.4 a)", "       b)", next]) == [next]
  expect chatter([`Overfull \hbox (1pt too wide)`, "a) b", next]) == [next]
}

test "a box's text is a quote, whatever it looks like" {
  quoted = each("(./fake.tex", "! Oh)", ")", "", "a pdfTeX warning)")
  expect chatter([`Overfull \hbox (1pt too wide)`, quoted, " []", "", ")"]) == [")"]
}

test "a quote is still whole when a space has been trimmed at the margin" {
  trimmed = "x".repeat(78)
  expect chatter([`Overfull \hbox (1pt too wide)`, trimmed, ") b", " []", "", "[2]"]) == ["[2]"]
  expect chatter(["LaTeX Warning: {trimmed[15..]}", ") b", "", "[2]"]) == ["[2]"]
}

test "the text that ran away is a quote" {
  expect chatter(["Runaway argument?", each("\{a) b", "! a)"), "! Oh.", "l.1 a", "", "", ")"])
    == [")"]
  expect classify(unwrap.unwrap(["Runaway argument?", "! Oh."]))[1].role == :start(:error)
}

test "parentheses in warnings, notes and missing characters don't count" {
  expect chatter(["Package x Warning: a)", "(x)     b)", "c)", "", ")"]) == [")"]
  expect chatter(["Package x Info: a)", "(x)     b)", ")"]) == [")"]
  expect chatter(["Missing character: There is no ( in font nullfont!", ")"]) == [")"]
  expect chatter([`..\OT1/cmr/m/n/10 (`, "l.3 a)", "       b)", ")"]) == [")"]
}

test "chatter that shares a line with a message is cut from it" {
  expect chatter([`Underfull \vbox (badness 10000) has occurred while \output is active [4])`])
    == [" [4])"]
  expect chatter(["(./a.tocpdfTeX warning (ext4): twice", "l.3 a)", "       b"]) == ["(./a.toc"]
  expect chatter(["pdfTeX warning: pdflatex (file ./b.pdf): page group>])"]) == [">])"]
}

test "a box's text goes on after the line break that stands for an Ω" {
  start = each(`Overfull \hbox (1pt too wide)`, `Loose \hbox (badness 20)`)
  expect chatter([start, `$\OT1/cmr/m/n/10 (`, ")$ is bounded", each(" []", ""), "[2])"])
    == ["[2])"]
}

test "the page number after a warning about that page is chatter, and the source before it isn't" {
  warning = `pdfTeX warning (ext4): destination with the same identifier (name{page.1})`
  expect chatter([warning, "l.3 a", "      see [9]) [1]) (./b.tex"]) == [" [1]) (./b.tex"]
}

test "help may follow a blank row, and have several paragraphs" {
  help = each(
    "The input '3,5)x' could not be parsed as a number",
    "The input 3,5)x could not be parsed as a number.",
    "This is a coding error.\n\nThe key 'O'Neill) (./a.tex' is unknown.",
    "The input '3,5\n) x\n! y' could not be parsed as a number.",
  )
  expect chatter("! Package x Error: Oh.\nl.4 a\n     \n\n{help}\n\n[2])".lines()) == ["[2])"]
  expect chatter("! Package x Error: Oh.\nl.4 a\n     \n\n{help}".lines()).is_empty()
}

test "words below an error aren't help if they may open or close a file" {
  next = each("Loaded)", "Loading (./b.tex", "It's done) and that's all.", "Chapter 2.")
  expect chatter(["! Oh.", "l.4 a", "     ", "Sorry.", "", next, ""]) == [next]
}

test "on a terminal, a chapter's heading isn't taken for help" {
  expect chatter(["! Oh.", "l.4 a", "     ", "Chapter 2."]) == ["Chapter 2."]
}

test "words below an error aren't help if pdfTeX's warning runs on from them" {
  expect chatter(["! Oh.", "l.4 a", "     ", "Sorry.", "", "LoadingpdfTeX warning: oh"])
    == ["Loading"]
}

test "on a terminal, words below an error aren't help if a file opens or closes among them" {
  next = each(
    "Excluding 'comment' comment. [3]) (./b.tex",
    "<use rig.png> [3])",
    "Excluding comment. [3])[\\directlua]:1: oh.",
    "Excluding comment.) (./b.tex Excluding comment.",
  )
  expect chatter(["! Oh.", "l.4 a", "     ", next]) == [next]
}

test "a missing character that ends at the margin doesn't swallow the chatter" {
  missing = "Missing character: There is no x in font ".pad_end(78, fill: 'f')
  expect chatter(["{missing}!", "[3]) (./b.tex"]) == ["[3]) (./b.tex"]
}

test "the $ in a shared drive's name isn't a box's math" {
  next = each(
    "[3]) (//uni/ann$/b.tex",
    "[3])(//uni/ann$/b.tex",
    `) (\\uni\ann$\b.tex`,
    "[3 <//uni/ann$/rig.png>])",
  )
  expect chatter([`Overfull \hbox (1pt too wide)`, "a", next]) == [next]
}

test "below pdfTeX's warning, a macro's context begins with a blank row" {
  warning = `pdfTeX warning (ext4): destination with the same identifier (name{page.1})`
  rows: List<Str> = [warning, "", `\ship ->a)`, "          b", "l.3 a", "      [1]) (./b.tex"]
  expect chatter(rows) == [" [1]) (./b.tex"]
}

test "the context of pdfTeX's warning is never taken for an error with no heading" {
  upper = each("<to be read again> ", `\ship ->`)
  log = "pdfTeX warning (ext4): twice{each("\n", "\n\n")}{upper}\n          a\nl.3 a\n     "
  expect classify(unwrap.unwrap(log.lines())).all(entry => entry.role != :start(:error))
}
