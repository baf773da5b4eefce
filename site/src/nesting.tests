import ./fixtures { begun, whole }

// Returns the file at each line that says "here", with "?" after it if that's uncertain.
fn files(log: Str) -> List<Text> {
  run = runs.last_run(log)
  found = follow_files(run)
  var names = List<Text>()
  for at, position in found.positions {
    if run.entries[at].text != "here" { continue }
    name = position.visit.map(visit => found.visits[visit].path) else ""
    names.push(if position.doubt is none { name } else { "{name}?" })
  }

  names
}

test "closing a file goes back to the one that opened it" {
  expect files(whole("(./t.tex (./a.tex (./b.tex\nhere\n)\nhere\n[1])\nhere\n)"))
    == ["b.tex", "a.tex", "t.tex"]
}

test "parentheses in quoted text never change the file" {
  quoted = each("a) b))", "((", "(./fake.tex")
  body = "(./t.tex (./a.tex\nOverfull \\hbox (1pt too wide)\n{quoted}\n []\n\nhere"
  expect files(each(begun(body), whole("{body}\n))"))) == ["a.tex"]
}

test "a loose parenthesis is settled if only one reading balances the whole log" {
  expect files(whole("(./t.tex (./a.tex\nStep 1) done\nhere\n))")) == ["a.tex"]
  expect files(whole("(./t.tex (./a.tex loaded)\nhere\n)")) == ["t.tex"]
  expect files(whole("(./t.tex (./a.tex\nsad :(\nhere\n)\nhere\n)")) == ["a.tex", "t.tex"]
}

test "otherwise it casts doubt on the open files, but not on later ones" {
  expect files(begun("(./t.tex (./a.tex\nhere\nStep 1) done\nhere\n) (./b.tex\nhere\n)\nhere"))
    == ["a.tex", "a.tex?", "b.tex", "t.tex?"]
  expect files(begun("(./t.tex (/texmf/xy.tex loaded)\nhere")) == ["t.tex?"]
  expect files(begun("(./t.tex (unknown name\nhere\n)\nhere")) == ["t.tex?", "t.tex?"]
}

test "a remark over two lines leaves no doubt" {
  expect files(begun("(./t.tex\nA remark (over\ntwo lines)\nhere")) == ["t.tex"]
}

test "nothing is certain in a log that doesn't balance" {
  expect files(whole("(./t.tex (./a.tex\nhere\n{each(")", ")))", ")) (./b.tex)")}")) == ["a.tex?"]
}

test "in the tail of a log, only the files that are seen to open are known" {
  expect files("here\n) (./b.tex\nhere\n)\nhere") == ["?", "b.tex", "?"]
}

test "an error that names another file casts doubt on the open one" {
  expect files(begun("(./t.tex\n./t.tex:1: Oh.\n\nhere\n./a.tex:1: Oh.\n\nhere"))
    == ["t.tex", "t.tex?"]
}

test "a quote that may have chatter after it changes no file, but casts doubt" {
  start = "(./t.tex (./a.tex\npdfTeX warning (ext4): twice\nl.3 a\n     "
  expect files(whole("{start} b) c [1] (d) e\nhere\n))")) == ["a.tex"]
  expect files(begun("{start} b) c [1] (d) e\nhere")) == ["a.tex?"]
  expect files(begun("{start} b c [1] (d e\nhere")) == ["a.tex"]
  expect files(begun("{start} b) [1] (./t.toc)\nhere")) == ["a.tex?"]
  expect files(begun("{start} {each(")", "b (./b.tex")}\nhere")) == ["a.tex?"]
  expect files(begun("{start} [1]) (./b.tex\nhere")) == ["a.tex?"]
}

test "a \")\" in a quote that TeX didn't end may be a file's, even with words after it" {
  start = "(./t.tex (./a.tex\npdfTeX warning (ext4): twice\nl.3 a\n     "
  quote = each(") Excluding comment. [2]", "( [1]) Excluding comment.", `)[\directlua]`)
  expect files(begun("{start}{quote}\nhere")) == ["a.tex?"]
  expect files(whole("{start}{quote}\nhere\n))")) == ["a.tex"]
}

test "two loose parentheses that could cancel out aren't settled by a log that balances" {
  preamble = "(t.tex (/texmf/xy.sty (/texmf/xy.tex loaded)\n)"
  expect files(whole("{preamble} (a.tex (plots/melt.dat\n)\nhere\n))")) == ["a.tex?"]
}
