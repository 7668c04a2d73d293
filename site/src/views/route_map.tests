import test_tabs { BrowserTab, css }
import ../dns { host }
import ../fixtures { a, bare_lines, cname, everything, move_of, old_ip, shared_hosting }
import ../visits { open_plan, paste_zone }

with test_tabs

// The icons in a server's box and its count of the rest, together. None of them may be cut off.
fn services_in(tab: BrowserTab, server: Str) -> Int {
  row = tab.bounding_box(css("{server} .arrivals"))
  for part in tab.bounding_boxes(css("{server} .arrivals > *")) {
    expect part.x + part.width <= row.x + row.width and part.y + part.height <= row.y + row.height
  }

  rest =
    tab.texts(css("{server} .arrivals .rest")).sum(text => text.to_int() else panic("no count"))
  tab.bounding_boxes(css("{server} .arrivals svg")).size + rest
}

test "ten services are shown as whole icons and a count of the rest" {
  set_time_limit(120s)
  names = ["ftp", "smtp", "imap", "webmail", "cpanel", "autodiscover"]
  tab = paste_zone("{bare_lines}@ MX 10 mail\n" + names.map(it => "{it} A 192.0.2.10\n").join(""))
  tab.click("All that remain: Moving")
  tab.resize(each(1280, 390), 900)
  expect services_in(tab, ".node.old") == 10
  tab.click("Plan")
  expect services_in(tab, ".node.old") == 10
}

test "each server's box accounts for all of its services, however many and however wide it is" {
  set_time_limit(240s)

  // A long chain of names gives the map many columns, and so narrow boxes.
  (count, chain) = each((4, 6), (5, 0), (5, 6), (7, 0), (8, 0), (12, 6), (104, 0), (104, 6))
  var move = move_of(everything, shared_hosting())
  for link in 0..chain {
    move.zone.put(
      cname(if link == 0 { "www.a.test" } else { "c{link}.b.test" }, "c{link + 1}.b.test")
    )
    move.zone.put(cname("c{link + 1}.b.test", "a.test"))
  }

  for index in 4..count {
    move.zone.put(a("n{index}.a.test", old_ip))
    move.add_service(host("n{index}.a.test"), :moving)
  }

  tab = open_plan(move)
  for width in [320, 390, 576, 577, 700, 800, 1000, 1280, 1920] {
    tab.resize(width, 900)
    expect services_in(tab, ".node.old") == count and services_in(tab, ".node.new") == count
  }
}
