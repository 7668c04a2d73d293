// Things that page tests do again and again.
import codec
import json
import test_tabs { BrowserTab, css, open_blank_tab, open_tab }
import ./move { Move }

// A page test's clock starts at 9:00 UTC on Monday, March 1, 2027.
pub const nine_oclock = 1_803_891_600

pub const ready = "Get the new server ready"

// The first steps of a move of `fixtures.hosted_zone`.
pub const shortening: List<Text> = [
  "Shorten the lifetime of rosa.test",
  "Shorten the lifetime of mail.rosa.test",
]

pub fn open_at(address: Str, browser: Str = "tab") -> BrowserTab {
  tab = open_blank_tab(browser: browser)
  tab.set_time_zone("UTC")
  tab.visit(address)
  tab
}

pub fn begin(domain: Str = "a.test") -> BrowserTab {
  tab = open_tab("/")
  tab.type("Domain", domain)
  tab.click("Start the interview")
  tab
}

pub const address_field = "IP addresses (A and AAAA)"
pub const alias_field = "The name it points to (CNAME)"
pub const mail_field = "Priority and name, one to a line (MX)"

pub fn give(tab: BrowserTab, field: Str, value: Str, lifetime: Str) {
  if field == alias_field { tab.click("Another name") }
  tab.type(field, value)
  tab.type("Lifetime (TTL)", lifetime)
  tab.click("Save record")
}

// The same records as fixtures.shared_hosting.
pub fn give_shared_hosting(tab: BrowserTab) {
  tab.click("Next: Records")
  give(tab, address_field, "192.0.2.10", "4h")
  give(tab, alias_field, "@", "600")
  give(tab, mail_field, "10 a.test.", "7200")
  give(tab, alias_field, "a.test", "1 hour")
}

pub fn record_rows(tab: BrowserTab) -> List<Text> { tab.texts(css(".listing tbody tr")) }

pub const new_server_field = "The new server's IP addresses"

pub fn give_destination(tab: BrowserTab) {
  tab.click("Next: New server")
  tab.type(new_server_field, "203.0.113.80")
  tab.click("No, somewhere else")
}

// Goes through the interview for rosa.test, and stops once this zone has been pasted. The website
// moves, and the mail may too.
pub fn paste_zone(zone: Str, moves_mail: Bool = true, browser: Str = "tab") -> BrowserTab {
  tab = open_at("/", browser: browser)
  tab.type("Domain", "rosa.test")
  tab.click("Start the interview")
  if moves_mail { tab.click("Incoming mail: Moving") }
  tab.click("New server")
  tab.type(new_server_field, "203.0.113.80")
  tab.click("No, somewhere else")
  tab.click("Records")
  paste_more(tab, zone)
  tab
}

pub fn paste_more(tab: BrowserTab, text: Str) {
  tab.click("Paste a zone file")
  tab.type("Zone file", text)
  tab.click("Add records")
}

// Goes on from there to say that the DNS moves too. It stops at the New server stage.
pub fn move_dns(tab: BrowserTab, ds_answer: Str? = "There's no DS record") {
  tab.click("New server")
  tab.click("Yes, in the old account")
  tab.click("The DNS moves too")
  tab.type("New name servers", "ns1.newhost.test, ns2.newhost.test")
  if ds_answer is some(label) { tab.click(label) }
}

// What the browser holds if this is its only move.
pub fn saved_as(move: Move) -> Text {
  `{"cases":[{"id":1,"move":` + json.encode(move) + `}],"next_id":2}`
}

// Opens the plan of a move that an earlier version of the page wrote, from storage or from a link.
pub fn open_written_plan(written: Str, is_handed_over: Bool) -> BrowserTab {
  tab = open_blank_tab()
  tab.set_time_zone("UTC")
  if is_handed_over {
    tab.visit("/#{codec.base64_url(written)}")
  } else {
    tab.store(:local, "moves", `{"cases":[{"id":1,"move":` + written + `}],"next_id":2}`)
    tab.visit("/?move=1&stage=plan")
  }

  tab
}

// Opens the plan of a move that's saved already.
pub fn open_plan(move: Move, time_zone: Str = "UTC") -> BrowserTab {
  tab = open_blank_tab()
  tab.set_time_zone(time_zone)
  tab.store(:local, "moves", saved_as(move))
  tab.visit("/?move=1&stage=plan")
  tab
}

// Copies the link for a colleague, and returns it without its site.
pub fn copy_link(tab: BrowserTab) -> Text {
  tab.click("Copy a link for a colleague")
  (site, packed) = (tab.copied() else "").cut('#')
  expect site.starts_with("http")
  "/#{packed else ""}"
}

pub fn open_as_colleague(tab: BrowserTab) -> BrowserTab {
  open_at(copy_link(tab), browser: "colleague")
}

const heading_selector = ".verdict h2"

// The plan's heading, which is the safe moment or the reason why there's none.
pub fn heading(tab: BrowserTab) -> Text {
  [text] = tab.texts(css(heading_selector)) else panic("not one heading")
  text
}

// The heading, and then the text of whatever these selectors match.
pub fn heading_and(tab: BrowserTab, selectors: Str) -> List<Text> {
  tab.texts(css("{heading_selector}, {selectors}"))
}

pub fn copy_of(tab: BrowserTab, paper: Str) -> Text {
  tab.click(paper)
  tab.click("Copy code")
  tab.copied() else ""
}

// The checklist's only code is the copy of the zone.
pub fn zone_copied(tab: BrowserTab) -> List<Text> {
  copy_of(tab, "Checklist").lines().map(line => "{line}")
}

pub const all_clear = "No cached record can send anyone there any more"

pub fn last_step(tab: BrowserTab) -> Text { tab.texts(css(".how")).last() else "" }

// Goes to the plan, and reads each time in the checklist with the steps under it.
pub fn schedule_shown(tab: BrowserTab) -> List<Text> {
  tab.click("Plan")
  tab.texts(css(".when, .headline"))
}
