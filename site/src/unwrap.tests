fn texts(log: Str, engine: Str = "pdfTeX") -> List<Text> {
  unwrap(log.lines(), engine: engine).map(line => line.text)
}

const full = "x".repeat(79)

test "a word that's broken at the margin is mended, and lines keep their numbers" {
  lines = unwrap("one\n{full}\n{full}\nyz\ntwo".lines())
  expect lines.map(line => line.text) == ["one", "{full}{full}yz", "two"]
  expect lines.map(line => line.number) == [1, 2, 5]
}

test "a row that stops short of the margin isn't joined" {
  expect texts("{full[1..]}\nyz").size == 2
}

test "a line that happens to end at the margin doesn't swallow the next message" {
  next = each(
    "! Missing $ inserted.",
    `Overfull \hbox (1pt too wide)`,
    "l.7 a",
    "File: a.png",
    "Chapter 2.",
    "Output written on a.pdf",
  )
  expect texts("{full}\n{next}") == [full, next]
}

test "a file name that ends at the margin doesn't swallow the words below it" {
  name = "(./{"a".repeat(72)}.tex"
  expect texts("{name}\nExcluding comment") == [name, "Excluding comment"]
  expect texts("{name}\nsad :(") == [name, "sad :("]
  expect texts("{name}\n> 3.0pt.") == [name, "> 3.0pt."]
  expect texts("{name}\nlive/a.sty") == ["{name}live/a.sty"]
}

test "the rest of a path that's being opened is joined even where it looks like a message" {
  folder = "(./{"a".repeat(75)}/"
  expect texts("{folder}\nNo file yet.tex") == ["{folder}No file yet.tex"]
  expect texts("{full[1..]}/\nNo file a.toc.").size == 2
  expect texts("{full[1..]}/\nNo file yet.tex").size == 1
}

test "quoted text is joined even where it looks like a message" {
  expect texts("Overfull \\hbox (1pt too wide)\n{full}\n! she said")[1] == "{full}! she said"
  expect texts("Package x Info: {full[16..]}\n! she said").size == 1
}

test "pdfTeX counts bytes, XeTeX counts characters, and LuaTeX may go one over" {
  bytes = "é{full[2..]}"
  expect texts("{bytes}\nyz").size == 1
  expect texts("{bytes}\nyz", engine: "XeTeX").size == 2
  expect texts("é{full[1..]}\nyz", engine: "XeTeX").size == 1
  expect texts("é\u{FFFD}{full[3..]}\nyz").size == 1
  expect texts("{full}x\nyz", engine: "LuaHBTeX").size == 1
  expect texts("{full}x\nyz").size == 2
}

test "another width is found from the log" {
  wide = "w".repeat(100)
  expect texts("{wide}\n{wide}\n{wide}\nend\n{full}\nnext") == ["{wide.repeat(3)}end", full, "next"]
}

test "a log that isn't wrapped is left alone" {
  expect texts("{"a".repeat(120)}\n{"b".repeat(95)}\n{full}\nnext").size == 4
}

test "LaTeX's message goes on to its full stop, even where the next row looks like an error" {
  start = each("! LaTeX Error: Unknown option `", "(babel)    The shorthand `", "LaTeX Info: `")
  expect texts("{start.pad_end(79, fill: 'x')}\n! b'.", engine: "LuaTeX").size == 1
  expect texts("{start.pad_end(78, fill: 'x')}.\n! Oh.", engine: "LuaTeX").size == 2
}

test "LuaTeX ends a row early to keep a character whole" {
  expect texts("{full[2..]}\nété", engine: "LuaHBTeX").size == 1
  expect texts("{full[3..]}\nété", engine: "LuaHBTeX").size == 2
  expect texts("{full[2..]}\nété").size == 2
}

test "messages of the same length aren't a margin, in a log that isn't wrapped" {
  note = "Package x Info: {"a".repeat(100)}."
  expect texts("{note}\n{note}\n{note}\n! Oh.").size == 4
}
