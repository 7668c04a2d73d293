// What a paste does to the plan and to the copy of the zone.
import test_tabs { BrowserTab, css }
import ../fixtures { bare_lines }
import ../visits { paste_more, paste_zone }

with test_tabs

const monday = "Mon, Mar 1, 2027 at 10:01 AM"
const tuesday = "Tue, Mar 2, 2027 at 9:01 AM"
const wednesday = "Wed, Mar 3, 2027 at 9:01 AM"

fn with_soa(seconds: Int) -> Text {
  "{bare_lines}@ 86400 SOA ns1.oldhost.test. root.oldhost.test. 1 1h 15m 1w {seconds}"
}

// The mail stays and has no MX record, so the switch waits for caches to forget that.
fn paste_without_mx(zone: Str) -> BrowserTab {
  tab = paste_zone(zone, moves_mail: false)
  tab.click("There's none")
  tab.click("Save record")
  tab
}

fn paste_later(tab: BrowserTab, text: Str) {
  tab.reload()
  tab.click("Records")
  paste_more(tab, text)
}

fn type_missing_lifetime(tab: BrowserTab, typed: Str) {
  tab.click("New server")
  tab.type("How long “no such record” is remembered", typed)
  tab.press("enter")
}

fn switch_time(tab: BrowserTab) -> Text {
  tab.click("Plan")
  tab.texts(css(".switch")).join("")
}

test "a later SOA line doesn't shorten the wait for a missing record, but staff can" {
  tab = paste_without_mx(with_soa(86_400))
  expect switch_time(tab) == tuesday
  paste_later(tab, with_soa(300))
  expect switch_time(tab) == tuesday
  type_missing_lifetime(tab, "300")
  expect switch_time(tab) == monday
}

test "a first SOA line shortens the day that's assumed" {
  tab = paste_without_mx(bare_lines)
  expect switch_time(tab) == tuesday
  paste_later(tab, with_soa(300))
  expect switch_time(tab) == monday
}

test "a first SOA line doesn't shorten what was typed, even if that's a day" {
  (typed, switch) = each(("2 days", wednesday), ("86400", tuesday))
  tab = paste_without_mx(bare_lines)
  type_missing_lifetime(tab, typed)
  expect switch_time(tab) == switch
  paste_later(tab, with_soa(300))
  expect switch_time(tab) == switch
}
