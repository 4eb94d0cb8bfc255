// The steps that many of the page's tests take, and what they look for.
import test_tabs { BrowserTab, open_tab }

pub const noted_lines = ".marked-line:has(.note) .line-number"
pub const queried_lines = ".marked-line:has(.query) .line-number"

// A new tab with this sheet typed in, and the samples' cartons.
pub fn opened(sheet: Str) -> BrowserTab {
  tab = open_tab("/")
  tab.type("Build sheet", sheet)
  tab
}

pub fn open_folder(tab: BrowserTab, title: Str) {
  tab.click("Sheets and samples")
  tab.click(title)
}
