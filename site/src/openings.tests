test "each kind of message is known by how it begins" {
  expect opening("! Undefined control sequence.") == :error
  expect opening("./ch/a.tex:12: Missing $ inserted.") == :error
  expect opening("Runaway argument?") == :runaway
  expect opening("LaTeX Font Warning: Font shape undefined") == :warning
  expect opening("! pdfTeX warning (ext4): destination") == :engine_warning
  expect opening(`Underfull \hbox (badness 10000) in paragraph`) == :hbox
  expect opening("Package hyperref Info: Link coloring OFF") == :note
}

test "text that only mentions a message doesn't begin one" {
  expect opening("l.12 see a.tex:3: there") is none
  expect opening("Package deals carry a Warning: read it") is none
  expect opening("(./a.tex) ! wow") is none
}

test "an error may name its file and line" {
  expect read_error_line("C:/my thesis/a.tex:7: LaTeX Error: Oh.")
    == ErrorLine { message: "LaTeX Error: Oh.", named: ("C:/my thesis/a.tex", 7) }
}

test "BibTeX's banner doesn't begin a run" {
  expect read_banner("This is LuaHBTeX, Version 1.18.0 (TeX Live 2024)") == "LuaHBTeX"
  expect read_banner("This is BibTeX, Version 0.99d") is none
}
