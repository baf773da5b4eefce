test "a name ends where TeX's other output begins" {
  expect leading_name("./chapters/intro.tex [1] [2])") == "./chapters/intro.tex"
  expect leading_name("./thesis.aux) (./thesis.toc)") == "./thesis.aux"
  expect leading_name("chapters/intro.tex") == "chapters/intro.tex"
  expect leading_name("./plots/melt.dat) see a.tex") == "./plots/melt.dat"
  expect leading_name("./notes (./a.tex") == "./notes"
}

test "a name may hold spaces, accents and parentheses" {
  expect leading_name("./my chapters/résumé (copy).tex [3]") == "./my chapters/résumé (copy).tex"
  expect leading_name("./ch.one final.tex)") == "./ch.one final.tex"
  expect leading_name(`"my chapter.tex" [3]`) == `"my chapter.tex"`
  windows = `C:\Program Files (x86)\MiKTeX 2.9\tex\latex\base\report.cls`
  expect leading_name("{windows})") == windows
}

test "ordinary remarks aren't names" {
  expect leading_name(
    each("", "e.g. this)", "version 2.1)", "12.5pt too wide)", "/ 2)", "./", `"so`)
  ) is none
}

test "each file has one spelling" {
  expect tidy(each("./ch/a.tex", `"./ch/a.tex"`, `ch\a.tex`, "././ch/a.tex")) == "ch/a.tex"
}

test "her files are told from packages and from what LaTeX writes" {
  expect origin(each("chapters/a.tex", "/home/ada/thesis/a.tex")) == :own
  expect origin(each("thesis.bbl", "chapters/a.aux")) == :generated
  expect origin(each("/usr/share/texmf-dist/pgf.code.tex", "uni.cls")) == :library
}
