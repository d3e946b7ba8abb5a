// Steps and questions that the page's tests share.
import test_tabs { BrowserTab, css, open_blank_tab, role, wait }
import ./rules/plot { Edge }

// Opens the page with few frames a second, since painting them is most of what a test costs.
pub fn open(address: Str) -> BrowserTab {
  tab = open_blank_tab()
  tab.set_frame_rate(4)
  tab.visit(address)
  wait(500ms)
  tab
}

pub fn cut(tab: BrowserTab, edges: [Edge]) {
  for edge in edges { tab.click(css(".edge.{edge.name}")) }
}

pub fn message(tab: BrowserTab) -> Text { tab.texts(css(".desk [role=status]")).join("") }

// The strips that have been drawn, as the tickets name them.
pub fn strips(tab: BrowserTab) -> List<Text> {
  tab.texts(css(".ticket .strip")).filter(name => not name.is_empty())
}
