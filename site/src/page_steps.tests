// Steps that the page tests of several subjects share.
import test_tabs { BrowserTab, css, open_tab }

pub fn after_pasting(log: Str) -> BrowserTab { after_pasting_each([log]) }

pub fn after_pasting_each(pastes: [Text]) -> BrowserTab {
  tab = open_tab("/")
  for text in pastes { tab.paste(css("h1"), text) }
  tab
}

// The labels of the parts in the tree that are "All clear".
pub fn marked(tab: BrowserTab) -> List<Text> { tab.texts(css(".part:has(.clear) .label span")) }
