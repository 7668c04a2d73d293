// Corrections of the new server's addresses, from the paste on.
import test_tabs { BrowserTab, css, open_tab, role, wait }
import ../caches { Instant }
import ../fixtures {
  bare_lines, everything, hosted_zone, mistyped_ip, move_of, new_ip, old_ip, only_website,
  shared_hosting,
}
import ../move { Move }
import ../visits {
  copy_of, heading_and, move_dns, new_server_field, nine_oclock, open_as_colleague, open_plan,
  paste_zone, ready, saved_as, schedule_shown, shortening, zone_copied,
}

with test_tabs

const offer = "Correct the addresses"
const field = "The corrected IP addresses"
const confirm = "Confirm the correction"
const switch = "Point rosa.test at the new server"

fn mistype(tab: BrowserTab) {
  tab.click("New server")
  tab.type(new_server_field, mistyped_ip)
}

// Ticks these steps at 9:00, and is at the New server stage at 9:30.
fn get_under_way(tab: BrowserTab, steps: [Text]) {
  tab.click("Plan")
  for step in steps { tab.click(step) }
  wait(30m)
  tab.click("New server")
}

fn begun(steps: [Text]) -> BrowserTab {
  tab = paste_zone(hosted_zone)
  mistype(tab)
  get_under_way(tab, steps)
  tab
}

fn type_correction(tab: BrowserTab, typed: Str) {
  tab.click("New server")
  tab.click(offer)
  tab.type(field, typed)
}

fn correct(tab: BrowserTab, typed: Str) {
  type_correction(tab, typed)
  tab.click(confirm)
}

fn saved(tab: BrowserTab) -> Text { tab.stored(:local, "moves") else panic("nothing is saved") }

// The lines that the plan adds, after the two that shorten.
fn added(tab: BrowserTab) -> List<Text> {
  tab.click("Plan")
  tab.texts(css("ins code"))[2..]
}

fn lines_for(address: Str) -> List<Text> {
  [
    "rosa.test 300 A {address}",
    "mail.rosa.test 300 A {address}",
    "rosa.test 3600 A {address}",
    "mail.rosa.test 3600 A {address}",
  ]
}

// The plan has both ticks, its first times, and this address.
fn expect_plan_for(tab: BrowserTab, address: Str) {
  expect schedule_shown(tab)[..7]
    == ["Done Mon, Mar 1, 2027 at 9:00 AM"]
      + shortening
      + ["Now", ready, "Mon, Mar 1, 2027 at 10:00 AM", switch]
  expect heading_and(tab, ".switch")
    == ["Mon, Mar 1, 2027 at 10:05 AM", "Mon, Mar 1, 2027 at 10:00 AM"]
  expect added(tab) == lines_for(address)
  expect tab.has_text(css(".explorer"), address)
  expect tab.screen().contains(mistyped_ip) == (address == mistyped_ip)
}

test "a correction keeps the ticks and times, in the note, after a reload and in a link" {
  set_time_limit(120s)
  tab = begun(shortening)
  before = saved(tab)
  correct(tab, new_ip)
  expect saved(tab) == before.replace(mistyped_ip, new_ip)
  expect tab.value(new_server_field) == new_ip and tab.has_text(css(".board"), new_ip)
  expect not tab.is_visible(confirm) and not tab.screen().contains(mistyped_ip)
  expect tab.is_disabled(new_server_field) and tab.is_disabled(css(".paces button:last-child"))
  tab.click("Records")
  expect tab.is_disabled("Forget www.rosa.test")
  expect_plan_for(tab, new_ip)

  note = copy_of(tab, "Ticket note")
  expect not note.contains(mistyped_ip)
  for step in shortening {
    expect note.contains("[x] Mon, Mar 1, 2027 at 9:00 AM: {step}")
  }

  for line in lines_for(new_ip) { expect note.contains("+ {line}") }
  expect note.contains("[ ] Mon, Mar 1, 2027 at 10:00 AM: {switch}")
  expect note.contains("close the old account: Mon, Mar 1, 2027 at 10:05 AM.")

  tab.reload()
  expect_plan_for(tab, new_ip)

  expect_plan_for(open_as_colleague(tab), new_ip)
}

test "an IPv6 address can be added by one correction, and dropped by the next" {
  set_time_limit(120s)
  tab = begun(shortening)
  correct(tab, "203.0.113.80, 2001:db8::80")
  expect added(tab)[..4] == [
    "rosa.test 300 A 203.0.113.80",
    "rosa.test 300 AAAA 2001:db8::80",
    "mail.rosa.test 300 A 203.0.113.80",
    "mail.rosa.test 300 AAAA 2001:db8::80",
  ]
  correct(tab, new_ip)
  expect_plan_for(tab, new_ip)
}

test "a correction that's refused says why, and neither it nor a cancelled one changes anything" {
  set_time_limit(120s)
  tab = begun(shortening)
  before = saved(tab)
  for (typed, why) in [
    ("", "Enter an address such as 192.0.2.10."),
    ("203.0.113", "“203.0.113” isn't an IP address."),
    (
      old_ip,
      "That address is where lookups for the website end already, so it can't be the new server's.",
    ),
  ] {
    correct(tab, typed)
    expect tab.texts(css(".mistake")) == [why] and saved(tab) == before
    tab.click("Cancel")
    expect_plan_for(tab, mistyped_ip)
  }

  type_correction(tab, new_ip)
  expect saved(tab) == before
  tab.click("Cancel")
  expect saved(tab) == before and tab.value(new_server_field) == mistyped_ip
  expect_plan_for(tab, mistyped_ip)
}

test "staff are reminded to test the server only if it's ticked as ready, and it stays ticked" {
  set_time_limit(120s)
  is_ready = each(true, false)
  steps = if is_ready { shortening + [ready] } else { shortening }
  tab = begun(steps)
  type_correction(tab, new_ip)
  expect tab.screen().contains("test the server at the corrected addresses") == is_ready
  tab.click(confirm)
  expect added(tab) == lines_for(new_ip) and tab.texts(css(".done .headline")) == steps
}

test "a correction leaves the copy of the zone, and the wait for the name servers, as they were" {
  set_time_limit(120s)
  tab = paste_zone(hosted_zone)
  mistype(tab)
  move_dns(tab)
  tab.type("New name servers", "ns1.newhost.test")
  get_under_way(tab, shortening + ["Copy the zone to the new DNS", "Change the name servers"])
  tab.click("Plan")
  copied = zone_copied(tab)
  correct(tab, new_ip)
  expect added(tab) == lines_for(new_ip)
  expect heading_and(tab, ".switch")
    == ["Wed, Mar 3, 2027 at 9:00 AM", "Mon, Mar 1, 2027 at 10:00 AM"]
  expect zone_copied(tab) == copied and copied.size == 5
}

test "a second tab can't save a correction while a switch is ticked, and can once it isn't" {
  set_time_limit(120s)
  first = begun(shortening)
  second = open_tab("/?move=1")
  type_correction(second, new_ip)
  wait(30m)
  first.click("Plan")
  for step in [ready, switch] { first.click(step) }
  first.click("New server")
  expect not first.is_visible(offer) and not first.has_text(css(".under-way"), "correct")

  second.click(confirm)
  expect second.has_text(css(".mistake"), "A switch is ticked")
  expect added(first) == lines_for(mistyped_ip)

  first.click(switch)
  first.click("New server")
  expect first.is_visible(offer)
  second.click(confirm)
  expect first.value(new_server_field) == new_ip and added(first) == lines_for(new_ip)
}

test "a tab that hasn't heard of another's tick saves nothing, and then shows what it missed" {
  move = Move { ..move_of(everything, shared_hosting()), ticks: [1_800_000_000] }
  tab = open_plan(move)
  type_correction(tab, mistyped_ip)

  // The second step makes the server ready, and the third is the switch.
  is_switched = each(true, false)
  later: List<Instant> = if is_switched { [1_800_000_000, 1_800_100_000] } else { [1_800_000_000] }
  latest = saved_as(Move { ..move, ticks: move.ticks + later })
  tab.store(:local, "moves", latest, is_heard: false)
  tab.click(confirm)
  expect saved(tab) == latest and tab.has_text(css(".mistake"), "Another tab has just changed")
  expect tab.screen().contains("test the server at the corrected addresses")
  tab.click(confirm)
  expect (saved(tab) == latest) == is_switched
}

test "once a name has been created for the new server, the page says what has to be undone" {
  set_time_limit(120s)
  tab = paste_zone("{bare_lines}@ MX 10 in.filter.test.\nin.filter.test. A 198.51.100.25\n")
  tab.click("in.filter.test: Replace")
  mistype(tab)
  create = "Create mx.rosa.test"
  get_under_way(tab, [
    shortening[0],
    "Shorten the lifetime of the MX record",
    shortening[1],
    create,
  ])
  before = saved(tab)
  correct(tab, new_ip)
  expect saved(tab) == before
  expect tab.texts(css(".mistake")) == [
    "“Create mx.rosa.test” is ticked, so that name leads to the earlier addresses, and mail would be sent there. First remove that record wherever it was added, wait 1 hour for caches to forget it, and take back that tick and any after it.",
  ]

  tab.click("Cancel")
  tab.click("Plan")
  tab.click(create)
  correct(tab, new_ip)
  expect added(tab).has("mx.rosa.test 3600 A 203.0.113.80") and tab.count(css(".done")) == 3
}

test "each stage's notice tells of the correction, unless there's no tick or no plan" {
  // With five ticks, the switch is too early for there to be a plan.
  count = each(0, 1, 5)
  tab = open_plan(Move {
    ..move_of(only_website, shared_hosting()),
    ticks: List.filled(count, nine_oclock),
  })

  for stage in ["What's moving", "Records", "New server"] {
    tab.click(stage)
    expect tab.screen().contains("its answers are fixed") == (count > 0)
    expect tab.screen().contains("can still correct the new server's addresses") == (count == 1)
    expect tab.is_visible(offer) == (count == 1 and stage == "New server")
  }
}
