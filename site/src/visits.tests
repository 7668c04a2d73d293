// Things that page tests do again and again.
import test_tabs { BrowserTab, open_tab }

pub fn begin(domain: Str = "a.test") -> BrowserTab {
  tab = open_tab("/")
  tab.type("Domain", domain)
  tab.click("Start the interview")
  tab
}
