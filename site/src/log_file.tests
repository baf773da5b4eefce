import ./unwrap

test "a character that's cut at the margin is mended, and its line still unwraps" {
  line = "{"x".repeat(78)}ü{"y".repeat(90)}"
  text =
    read_text(concat([line.bytes[..79], "\r\n", line.bytes[79..158], "\r\n", line.bytes[158..]]))
  expect unwrap.unwrap(text.lines()).map(it => it.text) == [line]
}

test "a byte from another encoding doesn't spoil the rest" {
  expect read_text(['a', 0xe9, '\n', 'b']) == "a\u{FFFD}\nb"
}

test "a mended row that happens to have 79 characters doesn't swallow the next" {
  line = "{"x".repeat(78)}ü"
  text =
    read_text(concat(["Overfull \\hbox\n", line.bytes[..79], "\n", line.bytes[79..], "\n[2])"]))
  expect unwrap.unwrap(text.lines()).map(it => it.text)[1..] == [line, "[2])"]
}
