import test_tabs { BrowserTab, css, wait }
import ../dns
import ../fixtures {
  a, everything, filtered_move, hosted_zone, move_of, old_ip, only_website, shared_hosting,
  with_dns,
}
import ../visits { heading_and, open_plan, paste_zone }

with test_tabs

// Each bar of a lane, with the columns that it covers. The first phase is column 2.
fn bars(tab: BrowserTab, lane: Int) -> List<Text> {
  row = ".chart > div:nth-of-type({lane + 1})"
  List.filled_by(tab.count(css("{row} .bar")), index => {
    bar = css("{row} > :nth-child({index + 2})")
    columns = (tab.attribute(bar, "style") else "").replace("grid-column:", "").replace(";", "")
    "{tab.texts(bar).join("")} {columns.trim()}"
  })
}

test "the chart's phases and bars are those worked out by hand" {
  tab = open_plan(move_of(only_website, shared_hosting()))
  expect tab.texts(css(".phases b"))
    == ["Before", "9:01 AM", "10:01 AM", "11:01 AM", "1:01 PM", "1:06 PM"]
  expect tab.texts(css(".lane .name")) == [
    "Website", "Website with www", "Incoming mail", "Mail apps", "a.test", "mail.a.test",
    "MX record", "Old server", "New server",
  ]
  expect bars(tab, 1) == ["Old server 2 / span 4", "Either 6 / span 1", "New server 7 / span 1"]
  expect bars(tab, 3) == ["Old server 2 / span 6"]
  expect bars(tab, 5) == ["Old lifetime 3 / span 3", "Old answer 6 / span 1"]
  expect bars(tab, 6) == ["Old answer 3 / span 1"]
  expect bars(tab, 7) == ["Old answer 3 / span 2"]
  expect bars(tab, 8) == ["Must stay on 2 / span 6"]
  expect bars(tab, 9) == ["Must be on 6 / span 2"]
}

test "the old server can close only in the last phase, and with nothing at risk there's no shortcut to show" {
  tab = open_plan(move_of(everything, shared_hosting()))
  expect bars(tab, 6) == ["Must stay on 2 / span 3", "Can close 5 / span 1"]
  expect not tab.is_visible("Without it")
}

test "the map shows the old answers that linger in the chosen phase" {
  tab = open_plan(move_of(only_website, shared_hosting()))
  expect tab.has_text(css(".story"), "both servers have to run")
  expect tab.texts(css(".route", text: "a.test may still lead to Old server")).size == 1
  tab.click("From Mon, Mar 1, 2027 at 10:01 AM, for 1 hour")
  expect tab.texts(css(".route")).sorted() == [
    "@a.test leads to mail.a.test",
    "@a.test may still lead to a.test",
    "a.test leads to Old server",
    "mail.a.test leads to Old server",
    "www.a.test leads to a.test",
  ]
  expect tab.count(css("path.lingering")) == 1 and tab.count(css("path.harmful")) == 0
}

test "without the plan, the mail follows the website" {
  tab = open_plan(move_of(only_website, shared_hosting()))
  tab.click("Without it")
  expect tab.has_text(
    css(".story"),
    "Lookups for incoming mail and the mail apps end up at the new server",
  )
  expect bars(tab, 3) == ["Old server 2 / span 1", "Goes astray 3 / span 2"]
  expect tab.count(css(".node.new .astray")) == 2
  tab.click("With this plan")
  expect tab.count(css(".astray")) == 0
}

test "Play goes through the phases, until one is chosen" {
  tab = open_plan(move_of(only_website, shared_hosting()))
  tab.click("Play")
  wait(3s)
  expect tab.texts(css(".phases [aria-pressed=true] b")) == ["9:01 AM"]
  tab.click("Before Mon, Mar 1, 2027 at 9:01 AM")
  wait(10s)
  expect tab.texts(css(".phases [aria-pressed=true] b")) == ["Before"]
  expect tab.is_visible("Play")
}

test "a move that's under way opens at the present" {
  tab = open_plan(move_of(only_website, shared_hosting()))
  for step in tab.texts(css(".headline"))[..3] { tab.click(step) }
  wait(90m)
  expect tab.texts(css(".period"))[0].starts_with("From Mon, Mar 1, 2027 at 10:00 AM")
}

test "a long name can be read on the chart and the map without a mouse" {
  name = "cpcalendars.{"x".repeat(each(20, 63))}.a.test"
  var move = move_of(only_website, shared_hosting() + [a(name, old_ip)])
  move.add_service(dns.host(name), :staying)
  tab = open_plan(move)
  tab.resize(each(360, 1280), 900)
  expect not tab.overflows_horizontally(css(".lane .name"))

  tab.focus("Play")
  tab.press("tab")
  expect tab.is_focused(css(".map-scroller"))
  expect not tab.overflows_horizontally(css(".node code"))
}

test "mail behind a kept filter reaches the new server from when the filter is told" {
  tab = open_plan(filtered_move(everything))
  expect tab.texts(css(".phases b")) == ["Before", "9:01 AM", "1:01 PM", "1:06 PM"]
  expect bars(tab, 3) == ["Old server 2 / span 2", "New server 4 / span 2"]
}

test "mail behind two kept hosts may reach either server until the second is told" {
  set_time_limit(120s)
  hosts = """
    @ MX 10 in.filter.test.
    @ MX 20 backup.other.test.
    in.filter.test. A 198.51.100.25
    backup.other.test. A 198.51.100.26
    """
  tab = paste_zone(hosted_zone.replace("@ MX 10 mail", hosts))
  for label in ["in.filter.test: Keep", "backup.other.test: Keep", "Plan"] { tab.click(label) }
  steps = tab.texts(css(".headline"))
  for step in steps[..3] { tab.click(step) }
  wait(1h)
  for step in steps[3..5] { tab.click(step) }
  tab.click("Tell in.filter.test to deliver to the new server")
  wait(30m)
  tab.click("Tell backup.other.test to deliver to the new server")

  expect heading_and(tab, ".switch, .overlap")
    == ["Mon, Mar 1, 2027 at 10:30 AM", "Mon, Mar 1, 2027 at 10:00 AM", "for 30 minutes from then"]
  expect tab.texts(css(".phases b")) == ["Before", "9:00 AM", "10:00 AM", "10:05 AM", "10:30 AM"]
  expect bars(tab, 1) == ["Old server 2 / span 2", "Either 4 / span 1", "New server 5 / span 2"]
  expect bars(tab, 3) == ["Old server 2 / span 2", "Either 4 / span 2", "New server 6 / span 1"]
}

test "the MX record of another name has a lane of its own" {
  tab = paste_zone("{hosted_zone}\nlists 7200 MX 10 @", moves_mail: false)
  tab.click("mail for lists.rosa.test: Staying")
  tab.click("Plan")
  expect tab.texts(css("ins code")).has("lists.rosa.test 7200 MX 10 mail.rosa.test")
  expect tab.texts(css(".switch")) == ["Mon, Mar 1, 2027 at 11:01 AM"]
  expect tab.texts(css(".phases b")) == ["Before", "9:01 AM", "10:01 AM", "11:01 AM", "11:06 AM"]
  expect tab.texts(css(".chart .eyebrow, .lane .name"))[6..10]
    == ["Left in caches", "rosa.test", "MX record of lists.rosa.test", "Servers"]
}

test "the old name servers stay on after the overlap, and nothing can close until they're forgotten" {
  tab = open_plan(with_dns(move_of(everything, shared_hosting())))
  expect tab.texts(css(".phases b")) == ["Before", "9:01 AM", "1:01 PM", "1:06 PM", "9:01 AM"]
  expect tab.texts(css(".lane .name"))[5..] == ["Old server", "New server", "Old name servers"]
  expect bars(tab, 1) == ["Old server 2 / span 2", "Either 4 / span 1", "New server 5 / span 2"]
  expect bars(tab, 6) == ["Must stay on 2 / span 4", "Can close 6 / span 1"]
  expect bars(tab, 8) == ["Must stay on 2 / span 4", "No longer asked 6 / span 1"]
  tab.click("From Mon, Mar 1, 2027 at 1:06 PM, for 1 day 19 hours 55 minutes")
  expect tab.has_text(css(".story"), "may still ask the old name servers")
  tab.click("From Wed, Mar 3, 2027 at 9:01 AM on")
  expect tab.texts(css(".story")) == ["Every lookup for what has moved ends at the new server."]
}

test "the old name servers may be forgotten before the switch" {
  var move = with_dns(move_of(everything, shared_hosting()))
  (move.name_servers.zone_lifetime, move.name_servers.registry_lifetime) = (1800, 3600)
  tab = open_plan(move)
  expect tab.texts(css(".phases b")) == ["Before", "9:01 AM", "10:01 AM", "1:01 PM", "1:06 PM"]
  expect bars(tab, 6) == ["Must stay on 2 / span 4", "Can close 6 / span 1"]
  expect bars(tab, 8) == ["Must stay on 2 / span 2", "No longer asked 4 / span 3"]
}
