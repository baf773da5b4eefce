import test_tabs { css, open_tab }
import ./answers { places_in }
import ./fixtures { box, whole }

test "a paragraph that ends on an earlier line began in the file that has just closed"
    with test_tabs {
  tab = open_tab("/")
  tab.paste(css("h1"), whole("(./thesis.tex (./chapters/methods.tex){box("212--61").repeat(2)})"))
  expect tab.texts(css(".item h3")) == ["2 overfull lines or boxes"]
  expect tab.texts(css(".spot")) == ["chapters/methods.tex, line 212 (uncertain) ×2"]
  expect tab.texts(css(`.part[title="chapters/methods.tex"] .tally`)) == ["2"]
  expect tab.count(css(`.part[title="thesis.tex"] .tally`)) == 0
}

test "any other may be from that file, which the reason names" with test_tabs {
  boxes = "{box("1--44")}{box("50--53", text: "later")}"
  tab = open_tab("/")
  tab.paste(css("h1"), whole("(./thesis.tex (./chapters/methods.tex (./tables/flux.tex){boxes}))"))
  expect tab.texts(css(".spot"))
    == ["chapters/methods.tex, line 1 (uncertain)", "chapters/methods.tex, line 50"]
  tab.click("Copy list")
  expect tab.copied()?.ends_with(
    "“wide” — chapters/methods.tex, line 1 (uncertain)\n   - “later” — chapters/methods.tex, line 50\n"
  ) == true
  tab.click("chapters/methods.tex, line 1 (uncertain)")
  expect tab.has_text(css("dialog .alert"), "tables/flux.tex")
}

test "a box is certain once anything else is printed, or if the file that closed isn't hers" {
  above = each(
    "(./tables/flux.tex) [7]",
    "(./tables/flux.tex)\n[7]",
    "(./tables/flux.tex) (a remark)",
    "(./tables/flux.tex)\n(a remark)",
    "(./tables/flux.tex)\nStep 1)",
    "(./tables/flux.tex)\nPackage x Info: (done)\n",
    "(./tables/flux.tex) (/texmf/omllmm.fd)",
    "(./omllmm.fd)",
    "(./thesis.bbl)",
  )
  expect places_in(whole("(./thesis.tex (./chapters/methods.tex {above}{box("1--44")}))"))
    == ["chapters/methods.tex, line 1"]
}

test "of several files that close together, the last is taken" {
  closes = each("))", ") ) ", ")\n\n)\n\n")
  expect places_in(
    whole("(./thesis.tex (./chapters/methods.tex (./tables/flux.tex{closes}{box("212--61")})")
  ) == ["chapters/methods.tex, line 212 (uncertain)"]
}

test "a box of another range, or of none, ends the doubt" {
  other = each(box("50--53"), "\nOverfull \\hbox (1pt too wide) detected at line 50\na\n []\n\n")
  expect places_in(whole("(./thesis.tex (./a.tex){box("1--44")}{other}{box("1--44")})"))
    == ["thesis.tex, line 1 (uncertain)", "thesis.tex, line 50", "thesis.tex, line 1"]
}

test "a loose line and a table's row are treated alike" {
  heading = each(
    `Underfull \hbox (badness 10000) in paragraph`,
    `Overfull \hbox (1pt too wide) in alignment`,
  )
  expect places_in(whole("(./thesis.tex (./a.tex)\n{heading} at lines 4--4\n [] \n []\n\n)"))
    == ["thesis.tex, line 4 (uncertain)"]
}

test "a place that two tables share names both of their files" with test_tabs {
  tab = open_tab("/")
  tab.paste(css("h1"), whole("(./thesis.tex (./a.tex){box("1--9")}(./b.tex){box("1--9")})"))
  expect tab.texts(css(".spot")) == ["thesis.tex, line 1 (uncertain) ×2"]
  reasons = tab.attribute(css(".spot"), "title") else ""
  expect reasons.contains("after a.tex closes") and reasons.contains("after b.tex closes")
}
