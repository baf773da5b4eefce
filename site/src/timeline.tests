import ./fixtures { whole }

test "a bar covers the pins of its file and of the files inside it" {
  warning = "\nLaTeX Warning: Oh.\n\n"
  layout =
    lay_out(report.decode(whole("(./t.tex{warning}(./a.tex (/texmf/x.sty{warning})){warning})")))
  expect layout.pins.map(pin => pin.step) == [4, 9, 14] and layout.steps == 15
  expect layout.bars == [
    Bar { path: "t.tex", row: 0, from: 0, to: 15 },
    Bar { path: "a.tex", row: 1, from: 5, to: 10 },
  ]
}

test "an error keeps its pin in a crowd of warnings" {
  crowd = "LaTeX Warning: Oh.\n\n".repeat(201)
  layout = lay_out(report.decode(whole("(./t.tex\n{crowd}! Oh.\n\n{crowd})")))
  expect layout.pins.size <= 90 and layout.pins.count(pin => pin.complaint.kind == :error) == 1
}
