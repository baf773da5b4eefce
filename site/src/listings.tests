import test_tabs { css, open_tab }
import ./helpers { whole }

fn in_methods(body: Str) -> Text {
  whole("(./thesis.tex (./chapters/methods.tex\nChapter 2.\n{body}))")
}

test "an error in a listing sends her to the chapter that has it" with test_tabs {
  path = each("./_minted/A1B2C3D4.highlight.minted", "./_minted-thesis/A1B2C3D4.pygtex")
  error = "{each("! ", "{path}:3: ")}Undefined control sequence.\nl.3 \\PYG\n\n\n"
  tab = open_tab("/")
  tab.paste(css("h1"), in_methods("({path}\n{error})"))
  place = "chapters/methods.tex, in a code listing, line 3"
  expect tab.texts(css(".start")) == ["Start in {place} in Chapter 2"]
  expect tab.texts(css(".spot")) == [place]
  expect tab.texts(css(".part .label > span")) == ["thesis.tex", "methods.tex"]
  expect tab.texts(css(`.part[title="chapters/methods.tex"] .tally`)) == ["1"]
  tab.click("Copy list")
  expect tab.copied()?.ends_with("\n   {place}\n") == true
}
