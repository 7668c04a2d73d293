import test_tabs { BrowserTab, css, open_tab }
import ../fixtures { bare_lines, old_ip, panel_zone, usual_lines }
import ../older_moves { begun_schedule, begun_with_mail_host }
import ../visits {
  alias_field, all_clear, copy_of, give, heading, last_step, open_written_plan, paste_zone,
  record_rows, schedule_shown,
}

with test_tabs

fn asked(tab: BrowserTab) -> List<Text> { tab.texts(css(".other-names li:not(.remaining) b")) }
fn hints(tab: BrowserTab) -> List<Text> { tab.texts(css(".other-names p")) }

const follows = "Would follow a moving name to the new server."
const is_left = "Would be left at the old server."

test "the interview asks about the names that lead to the old server, with nothing chosen" {
  tab = paste_zone(panel_zone + each("", "shop A 198.51.100.25"))
  tab.click("New server")
  expect tab.count(css(".paces")) == 0
  tab.click("Plan")
  tab.click("Go to “Records”")
  expect asked(tab) == ["smtp.rosa.test", "webmail.rosa.test"]
  expect hints(tab) == [follows, is_left]
  expect tab.count(css(".other-names [aria-pressed=true]")) == 0
  expect not tab.is_visible("Next: New server")
}

test "one press marks all other names as moving, and only one with its own address is switched" {
  tab = paste_zone(panel_zone)
  tab.click("All that remain: Moving")
  expect tab.is_visible("Next: New server")
  expect schedule_shown(tab) == [
    "Now",
    "Shorten the lifetime of rosa.test",
    "Shorten the lifetime of webmail.rosa.test",
    "Get the new server ready",
    "Tue, Mar 2, 2027 at 9:01 AM",
    "Point rosa.test at the new server",
    "Point webmail.rosa.test at the new server",
    "Tue, Mar 2, 2027 at 9:06 AM",
    "Copy across whatever reached the old server late",
    "Restore the lifetime of rosa.test",
    "Restore the lifetime of webmail.rosa.test",
    "Close the old account",
  ]
  expect heading(tab) == "Tue, Mar 2, 2027 at 9:06 AM"
  expect tab.count(css(".finding")) == 0
}

test "a name's mark can be changed, and marking all that remain leaves it alone" {
  tab = paste_zone(panel_zone)
  tab.click("smtp.rosa.test: Not used")
  tab.click("smtp.rosa.test: Moving")
  expect hints(tab) == ["Marked as moving.", is_left]
  tab.click("All that remain: Staying")
  tab.click("Plan")
  expect heading(tab) == "Keep it open: it holds webmail.rosa.test"
  expect tab.texts(css(".retire b")) == ["Mon, Mar 1, 2027 at 1:06 PM"]
}

test "a staying alias is cut loose before the website is switched" {
  tab = paste_zone(panel_zone, moves_mail: false)
  tab.click("All that remain: Staying")
  expect schedule_shown(tab)[..8] == [
    "Now",
    "Shorten the lifetime of rosa.test",
    "Give mail.rosa.test an address of its own",
    "Give smtp.rosa.test an address of its own",
    "Point the MX record at a name that's staying",
    "Get the new server ready",
    "Mon, Mar 1, 2027 at 1:01 PM",
    "Point rosa.test at the new server",
  ]
  expect tab.texts(css("del code"))[2] == "smtp.rosa.test 14400 CNAME rosa.test"
  expect tab.texts(css("ins code"))[2] == "smtp.rosa.test 14400 A 192.0.2.10"
}

test "a typed record or a later answer brings back the question about other names" {
  tab = paste_zone(panel_zone + "shop A 198.51.100.25")
  tab.click("All that remain: Moving")
  tab.click("Correct shop.rosa.test")
  give(tab, alias_field, "webmail", "60")
  expect (asked(tab), hints(tab)) == (["shop.rosa.test"], [follows])
  tab.click("shop.rosa.test: Not used")
  tab.click("What's moving")
  tab.click("Remove smtp.rosa.test")
  tab.click("Plan")
  expect tab.has_text(css(".blocked"), "what becomes of smtp.rosa.test, which")
}

test "the mail of another name is asked about apart from its address" {
  tab = paste_zone(panel_zone + "webmail MX 10 @")
  expect asked(tab) == ["smtp.rosa.test", "webmail.rosa.test", "mail for webmail.rosa.test"]
  tab.click("mail for webmail.rosa.test: Staying")
  tab.click("All that remain: Moving")
  expect schedule_shown(tab)
    .has("Point the MX record of webmail.rosa.test at a name that's staying")
  expect heading(tab) == "Keep it open: it holds mail for webmail.rosa.test"
}

test "a name is asked about if it points to a pasted name by a short name with a dot" {
  tab = paste_zone(usual_lines + "cart CNAME eu.shop\neu.shop A 192.0.2.10\nlists MX 10 eu.shop")
  expect asked(tab) == ["cart.rosa.test", "eu.shop.rosa.test", "mail for lists.rosa.test"]
}

test "two tabs answer for different names" {
  first = paste_zone(panel_zone)
  second = open_tab("/?move=1&stage=records")
  first.click("webmail.rosa.test: Staying")
  second.click("All that remain: Moving")
  first.click("What's moving")
  expect first.texts(css(".services [aria-pressed=true]"))[4..] == ["Staying", "Moving"]
}

test "a wildcard is listed among the records, asked about, and moved as one name" {
  tab = paste_zone(usual_lines + "* 86400 A 192.0.2.10")
  expect record_rows(tab).last() == "*.rosa.test A 192.0.2.10 1 day"
  expect asked(tab) == ["*.rosa.test"]
  tab.click("*.rosa.test: Moving")
  expect schedule_shown(tab)[..8] == [
    "Now",
    "Shorten the lifetime of rosa.test",
    "Shorten the lifetime of *.rosa.test",
    "Get the new server ready",
    "Tue, Mar 2, 2027 at 9:01 AM",
    "Point rosa.test at the new server",
    "Point *.rosa.test at the new server",
    "Tue, Mar 2, 2027 at 9:06 AM",
  ]
  expect tab.texts(css("ins code"))[3] == "*.rosa.test 300 A 203.0.113.80"
  expect heading(tab) == "Tue, Mar 2, 2027 at 9:06 AM"

  tab.click("What's moving")
  tab.click("*.rosa.test: Staying")
  tab.click("Plan")
  expect heading(tab) == "Keep it open: it holds *.rosa.test"
}

test "a wildcard that's a staying alias gets an address of its own" {
  tab = paste_zone(usual_lines + "* CNAME @", moves_mail: false)
  expect hints(tab) == [follows]
  tab.click("*.rosa.test: Staying")
  expect schedule_shown(tab)[3..8] == [
    "Give *.rosa.test an address of its own",
    "Point the MX record at a name that's staying",
    "Get the new server ready",
    "Mon, Mar 1, 2027 at 1:01 PM",
    "Point rosa.test at the new server",
  ]
  expect tab.texts(css("del code"))[2] == "*.rosa.test 14400 CNAME rosa.test"
  expect tab.texts(css("ins code"))[2] == "*.rosa.test 14400 A 192.0.2.10"
}

test "a wildcard doesn't stand in for a name that the interview asks for" {
  tab = paste_zone("$TTL 60\n@ A 192.0.2.10\n* A 192.0.2.10")
  expect tab.texts(css("h2")) == ["Where is www.rosa.test?"]
}

test "mail that only the wildcard answers for is said to need a record, and not to be unused" {
  zone = "$TTL 4h\n@ A 192.0.2.10\n@ MX 10 mail\nwww CNAME @\n* 1d A 192.0.2.10"
  tab = paste_zone(zone, moves_mail: false)
  expect tab.texts(css("h2")) == ["Where is mail.rosa.test?"]
  expect tab.texts(css(".record-form .finding")) == [
    "If it has no line of its own, choose “There's none”. A lookup would show the answer of *.rosa.test, which may be about to change.",
  ]
  tab.click("There's none")
  tab.click("Save record")
  expect tab.texts(css(".blocked")) == [
    "Only the wildcard *.rosa.test answers for mail.rosa.test, which is needed for incoming mail. First have the customer give that name a record that says the same, wait 1 day for the wildcard's answers to expire, and enter it.",
  ]
}

test "an alias of a name that only the wildcard answers for is asked about, and warned of" {
  (fate, end) = each(
    ("Moving", "follows a moving name to the new server."),
    ("Staying", "is left leading to the old server."),
  )
  tab = paste_zone(usual_lines + "* A 192.0.2.10\nsmtp CNAME relay")
  expect asked(tab) == ["*.rosa.test", "smtp.rosa.test"]
  tab.click("*.rosa.test: {fate}")
  expect hints(tab)[1] == if fate == "Moving" { follows } else { is_left }
  tab.click("smtp.rosa.test: Not used")
  tab.click("Plan")
  expect tab.texts(css(".finding"))
    == ["Not looked after: smtp.rosa.test is marked as not used, and {end}"]
}

test "the question about other names and its warnings fit a phone, even with a long name" {
  tab = paste_zone(panel_zone + "{"x".repeat(63)} A 192.0.2.10")
  tab.resize(360, 740)
  expect not tab.overflows_horizontally(css("html"))
  tab.click("All that remain: Not used")
  tab.click("Plan")
  expect tab.count(css(".finding")) == 2 and not tab.overflows_horizontally(css("html"))
}

const through_smtp = "{bare_lines}@ MX 0 smtp\nsmtp A 192.0.2.10\n"

test "a name that only moving mail passes through is asked about" {
  tab = paste_zone(through_smtp)
  expect (asked(tab), hints(tab)) == (["smtp.rosa.test"], [is_left])
  tab.click("Plan")
  expect tab.count(css(".verdict, .plan")) == 0
}

fn switches(tab: BrowserTab) -> List<Text> {
  shown = schedule_shown(tab)
  first = shown.find("Point rosa.test at the new server") else panic("there's no switch")
  [shown[first - 1]]
    + shown.filter(line => line.starts_with("Point ") or line.starts_with("Create "))
}

test "a mail host that's marked as moving is switched, and the MX record is left alone" {
  tab = paste_zone(through_smtp)
  tab.click("smtp.rosa.test: Moving")
  expect switches(tab) == [
    "Mon, Mar 1, 2027 at 10:01 AM",
    "Point rosa.test at the new server",
    "Point mail.rosa.test at the new server",
    "Point smtp.rosa.test at the new server",
  ]
  expect tab.texts(css("ins code")).all(line => not line.contains(" MX "))
  expect heading(tab) == "Mon, Mar 1, 2027 at 10:06 AM"
  expect last_step(tab).contains(all_clear)
}

test "if a mail host is marked as staying, the mail gets a new name and the account stays open" {
  tab = paste_zone(through_smtp)
  tab.click("smtp.rosa.test: Staying")
  expect switches(tab)[0] == "Tue, Mar 2, 2027 at 9:01 AM"
  expect tab.texts(css("ins code")).has("rosa.test 300 MX 10 mx.rosa.test")
  expect heading(tab) == "Keep it open: it holds smtp.rosa.test"
}

test "a mail host that's marked as not used is said not to be looked after, on screen and in the note" {
  tab = paste_zone(through_smtp)
  tab.click("smtp.rosa.test: Not used")
  tab.click("Plan")
  expect heading(tab) == "Tue, Mar 2, 2027 at 9:06 AM"
  warning =
    "Not looked after: smtp.rosa.test is marked as not used, and is left leading to the old server."
  expect tab.texts(css(".finding")) == [warning]
  expect copy_of(tab, "Ticket note").lines().has(warning)
}

test "a move that was begun with an unmarked mail host keeps its plan, and says that nobody asked" {
  tab = open_written_plan(begun_with_mail_host(0, "smtp.rosa.test", old_ip), each(false, true))
  expect schedule_shown(tab) == begun_schedule
  warning =
    "Not looked after: smtp.rosa.test was never asked about, and is left leading to the old server."
  expect tab.texts(css(".finding")) == [warning]
  expect copy_of(tab, "Ticket note").lines().has(warning)
}

const through_web = "{bare_lines.replace("www CNAME @", "www CNAME web")}@ MX 10 mail\n"

test "the name that www points to is asked about, and is switched in its place" {
  tab = paste_zone(through_web + "web A 192.0.2.10")
  expect asked(tab) == ["web.rosa.test"]
  tab.click("web.rosa.test: Moving")
  expect switches(tab) == [
    "Mon, Mar 1, 2027 at 10:01 AM",
    "Point rosa.test at the new server",
    "Point mail.rosa.test at the new server",
    "Point web.rosa.test at the new server",
  ]
  expect tab.texts(css("ins code")).all(line => not line.starts_with("www."))
}

test "the name that www points to isn't asked about if it follows a moving name" {
  tab = paste_zone(through_web + "web CNAME @")
  expect asked(tab).is_empty()
  tab.click("Plan")
  expect heading(tab) == "Mon, Mar 1, 2027 at 10:06 AM"
  expect last_step(tab).contains(all_clear)
}
