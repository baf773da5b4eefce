import test_tabs { css, open_tab }

test "each complaint has a pin above its file, which opens the log there" with test_tabs {
  tab = open_tab("/")
  tab.click("The night before")
  expect tab.count(css(".pin")) == 19 and tab.count(css(".pin.hollow")) == 4
  target = css(`.pin[title^="nye1976"]`)
  pin = tab.bounding_box(target)
  bar = tab.bounding_box(css(`.file-bar[title="chapters/methods.tex"]`))
  expect bar.x < pin.x and pin.x + pin.width < bar.x + bar.width
  tab.click(target)
  expect tab.has_text(css(".marked"), "nye1976")
}
