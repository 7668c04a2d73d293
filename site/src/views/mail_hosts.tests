import test_tabs { css }
import ../fixtures { bare_lines }
import ../visits { paste_zone }

with test_tabs

const filtered = "{bare_lines}@ MX 10 in.filter.test.\nin.filter.test. A 198.51.100.25\n"

test "there's no plan until somebody has said whether a spam filter is kept" {
  tab = paste_zone(filtered)
  tab.click("Plan")
  expect tab.count(css(".verdict, .plan")) == 0
  expect tab.has_text(css(".blocked"), "whether to keep in.filter.test")
}
