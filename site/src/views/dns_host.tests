import test_tabs { BrowserTab, css }
import ../fixtures { hosted_zone, usual_lines }
import ../older_moves { begun_with_hosted_dns, begun_with_other_lines }
import ../visits {
  heading, heading_and, move_dns, open_written_plan, paste_zone, schedule_shown, zone_copied,
}

with test_tabs

const zone_lifetime = "Lifetime of the zone's NS lines"
const registry_lifetime = "The registry's lifetime for them"
const ds_lifetime = "Lifetime of the DS record"

fn values(tab: BrowserTab, labels: [Text]) -> List<Text> { labels.map(label => tab.value(label)) }

test "the DNS can move only from the old account, and the usual lifetimes are filled in" {
  tab = paste_zone(usual_lines)
  tab.click("New server")
  expect not tab.is_visible("The DNS moves too")
  move_dns(tab, ds_answer: none)
  expect tab.count(css(".name-servers [aria-pressed=true]")) == 0
  expect tab.texts(css(".blocked")) == ["The old name servers are still needed."]
  tab.click("There's a DS record")
  expect values(tab, ["Old name servers", zone_lifetime, registry_lifetime, ds_lifetime])
    == ["", "1 day", "2 days", "1 day"]

  tab.click("No, somewhere else")
  expect tab.count(css(".name-servers")) == 0
  expect not schedule_shown(tab).has("Change the name servers")
}

test "a paste fills in the old name servers, and the answers are saved and fixed by a tick" {
  tab = paste_zone(hosted_zone.replace("86400", "1800"))
  move_dns(tab, ds_answer: "There's a DS record")
  for (label, typed) in [(registry_lifetime, "1h"), (ds_lifetime, "900"), (ds_lifetime, "soon")] {
    tab.type(label, typed)
    tab.press("enter")
  }

  tab.click("Plan")
  tab.click("Remove the DS record at the registrar")
  tab.click("New server")
  tab.reload()
  fields: List<Text> = [
    "Old name servers",
    "New name servers",
    zone_lifetime,
    registry_lifetime,
    ds_lifetime,
  ]
  expect values(tab, fields) == [
    "ns1.oldhost.test, ns2.oldhost.test", "ns1.newhost.test, ns2.newhost.test",
    "30 minutes", "1 hour", "15 minutes",
  ]
  expect (fields + ["The DNS moves too", "There's no DS record"]).all(it => tab.is_disabled(it))
}

test "there's no plan while an answer about the DNS is missing or wrong, and the page says which" {
  (new_names, is_ds_answered, why) = each(
    ("", true, "The new name servers are still needed."),
    ("ns1.newhost.test, ns2", true, "The new name servers are still needed."),
    ("ns1.newhost.test NS1.oldhost.test.", true, "ns1.oldhost.test is both an old and a new"),
    ("ns1.newhost.test ns1.rosa.test", true, "ns1.rosa.test is under rosa.test"),
    ("ns1.newhost.test", false, "whether the registrar has a DS record"),
  )
  tab = paste_zone(hosted_zone)
  move_dns(tab, ds_answer: none)
  tab.type("New name servers", new_names)
  if is_ds_answered { tab.click("There's no DS record") }
  tab.click("Plan")
  expect tab.count(css(".verdict, .plan")) == 0 and tab.has_text(css(".blocked"), why)
}

test "a lifetime that's emptied goes back to the usual one" {
  tab = paste_zone(hosted_zone)
  move_dns(tab)
  for (typed, shown, safe_moment) in [
    ("3 days", "3 days", "Thu, Mar 4, 2027 at 9:01 AM"),
    ("", "2 days", "Wed, Mar 3, 2027 at 9:01 AM"),
  ] {
    tab.click("New server")
    tab.type(registry_lifetime, typed)
    tab.press("enter")
    expect tab.value(registry_lifetime) == shown
    tab.click("Plan")
    expect heading(tab) == safe_moment
  }
}

test "a half-typed name server stays in its field, and leaves none in force" {
  tab = paste_zone(hosted_zone)
  move_dns(tab)
  tab.type("New name servers", "ns1.newhost.test, ns2")
  tab.press("enter")
  expect tab.value("New name servers") == "ns1.newhost.test, ns2"
  expect tab.is_visible("“ns2” isn't a name such as ns1.example.net.")
  expect tab.texts(css(".blocked")) == ["The new name servers are still needed."]
}

test "until somebody says that the DNS moves, it keeps the account open" {
  tab = paste_zone(hosted_zone)
  tab.click("New server")
  tab.click("Yes, in the old account")
  tab.click("Plan")
  expect heading_and(tab, ".retire b")
    == ["Keep it open: it holds the domain's DNS", "Mon, Mar 1, 2027 at 10:06 AM"]
}

test "a move that was begun before the DNS could move keeps its tick, its steps and its times" {
  tab = open_written_plan(begun_with_hosted_dns, each(false, true))
  expect schedule_shown(tab) == [
    "Done Mon, Mar 1, 2027 at 9:00 AM",
    "Shorten the lifetime of rosa.test",
    "Now",
    "Shorten the lifetime of mail.rosa.test",
    "Get the new server ready",
    "Mon, Mar 1, 2027 at 10:01 AM",
    "Point rosa.test at the new server",
    "Point mail.rosa.test at the new server",
    "Mon, Mar 1, 2027 at 10:06 AM",
    "Copy across whatever reached the old server late",
    "Restore the lifetime of rosa.test",
    "Restore the lifetime of mail.rosa.test",
    "Turn off the website, incoming mail and the mail apps at the old host",
  ]
  expect tab.count(css(".finding")) == 0
}

test "an older move keeps its tick and times, has its text quoted, and warns of its subdomain" {
  tab = open_written_plan(begun_with_other_lines, each(false, true))
  expect tab.texts(css(".when")) == [
    "Done Mon, Mar 1, 2027 at 9:00 AM",
    "Now",
    "Mon, Mar 1, 2027 at 10:01 AM",
    "Mon, Mar 1, 2027 at 10:06 AM",
    "Wed, Mar 3, 2027 at 9:01 AM",
  ]
  expect tab.has_text(css(".finding"), "Still on the old name servers: shop.rosa.test.")
  expect zone_copied(tab).has(`rosa.test. 3600 TXT "v=spf1 mx -all"`)
}
