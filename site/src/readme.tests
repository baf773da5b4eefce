import test_tabs
import ./page_steps { after_pasting }

const readme: Str = embed "../../README.md"

fn fenced(label: Str) -> Text {
  rest = readme.cut_text("```{label}\n").1 else panic("README.md has this block")
  rest.cut_text("```").0
}

test "the log in README.md gives the list that it shows" with test_tabs {
  tab = after_pasting(fenced("log"))
  tab.click("Copy list")
  expect tab.copied() == fenced("list")
}
