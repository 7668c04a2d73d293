import test_tabs { BrowserTab, css }
import ../fixtures { bare_lines }
import ../visits { paste_zone }

with test_tabs

// The icons in a server's box and its count of the rest, together. None of them may be cut off.
fn services_in(tab: BrowserTab, server: Str) -> Int {
  row = tab.bounding_box(css("{server} .arrivals"))
  for part in tab.bounding_boxes(css("{server} .arrivals > *")) {
    expect part.x + part.width <= row.x + row.width and part.y + part.height <= row.y + row.height
  }

  rest =
    tab.texts(css("{server} .arrivals .rest")).sum(text => text.to_int() else panic("no count"))
  tab.bounding_boxes(css("{server} .arrivals svg")).size + rest
}

test "ten services are shown as whole icons and a count of the rest" {
  names = ["ftp", "smtp", "imap", "webmail", "cpanel", "autodiscover"]
  tab = paste_zone("{bare_lines}@ MX 10 mail\n" + names.map(it => "{it} A 192.0.2.10\n").join(""))
  tab.click("All that remain: Moving")
  tab.resize(each(1280, 390), 900)
  expect services_in(tab, ".node.old") == 10
  tab.click("Plan")
  expect services_in(tab, ".node.old") == 10
}
