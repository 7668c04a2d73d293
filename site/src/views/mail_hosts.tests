import test_tabs { BrowserTab, css, wait }
import ../fixtures { bare_lines, other_ip }
import ../older_moves { begun_schedule, begun_with_mail_host }
import ../visits {
  all_clear, copy_of, heading, last_step, open_written_plan, paste_zone, schedule_shown,
}

with test_tabs

const filtered = "{bare_lines}@ MX 10 in.filter.test.\nin.filter.test. A 198.51.100.25\n"

test "there's no plan until somebody has said whether a spam filter is kept" {
  tab = paste_zone(filtered)
  tab.click("Plan")
  expect tab.count(css(".verdict, .plan")) == 0
  expect tab.has_text(css(".blocked"), "whether to keep in.filter.test")
}

const tell_filter = "Tell in.filter.test to deliver to the new server"

fn asked(tab: BrowserTab) -> List<Text> { tab.texts(css(".mail-hosts b")) }

test "a kept filter stays in the MX record, and is told of the new server at the switch" {
  tab = paste_zone(filtered)
  expect asked(tab) == ["in.filter.test"]
  expect tab.count(css(".mail-hosts [aria-pressed=true]")) == 0
  expect not tab.is_visible("Next: New server")
  tab.click("in.filter.test: Keep")
  expect tab.is_visible("Next: New server")
  expect schedule_shown(tab) == [
    "Now",
    "Shorten the lifetime of rosa.test",
    "Shorten the lifetime of mail.rosa.test",
    "Get the new server ready",
    "Mon, Mar 1, 2027 at 10:01 AM",
    "Point rosa.test at the new server",
    "Point mail.rosa.test at the new server",
    tell_filter,
    "Mon, Mar 1, 2027 at 10:06 AM",
    "Copy across whatever reached the old server late",
    "Restore the lifetime of rosa.test",
    "Restore the lifetime of mail.rosa.test",
    "Close the old account",
  ]
  expect tab.has_text(css("ol"), "send mail for rosa.test to 203.0.113.80.")
  expect heading(tab) == "Mon, Mar 1, 2027 at 10:06 AM"
  expect last_step(tab).contains(all_clear)
}

test "a spam filter that was kept can be replaced instead" {
  tab = paste_zone(filtered)
  tab.click("in.filter.test: Keep")
  tab.reload()
  expect tab.texts(css(".mail-hosts [aria-pressed=true]")) == ["Keep"]
  tab.click("in.filter.test: Replace")
  expect schedule_shown(tab)[6..11] == [
    "Tue, Mar 2, 2027 at 9:01 AM",
    "Point rosa.test at the new server",
    "Point the MX record at the new server",
    "Point mail.rosa.test at the new server",
    "Tue, Mar 2, 2027 at 9:06 AM",
  ]
  expect tab.texts(css("ins code"))[5] == "rosa.test 300 MX 10 mx.rosa.test"
  expect heading(tab) == "Tue, Mar 2, 2027 at 9:06 AM"
}

test "beside a kept backup host, the new server takes the old one's priority" {
  tab = paste_zone(
    bare_lines + """
      @ MX 5 s1.oldhost.test.
      @ MX 20 backup.other.test.
      s1.oldhost.test. A 192.0.2.10
      backup.other.test. A 198.51.100.25
      """
  )
  expect asked(tab) == ["backup.other.test"]
  tab.click("backup.other.test: Keep")
  expect schedule_shown(tab)[4..12] == [
    "Create mx.rosa.test",
    "Get the new server ready",
    "Tue, Mar 2, 2027 at 9:01 AM",
    "Point rosa.test at the new server",
    "Point the MX record at the new server",
    "Point mail.rosa.test at the new server",
    "Tell backup.other.test to deliver to the new server",
    "Tue, Mar 2, 2027 at 9:06 AM",
  ]
  expect tab.texts(css("ins code")).filter(line => line.contains(" MX ")) == [
    "rosa.test 300 MX 5 s1.oldhost.test",
    "rosa.test 300 MX 20 backup.other.test",
    "rosa.test 300 MX 5 mx.rosa.test",
    "rosa.test 3600 MX 5 mx.rosa.test",
    "rosa.test 3600 MX 20 backup.other.test",
  ]
  expect heading(tab) == "Tue, Mar 2, 2027 at 9:06 AM"
  expect last_step(tab).contains("Note that s1.oldhost.test is left leading to the old server")
  expect not last_step(tab).contains("backup.other.test")
}

test "the safe moment doesn't come while a kept host hasn't been told" {
  set_time_limit(120s)
  tab = paste_zone(filtered)
  tab.click("in.filter.test: Keep")
  tab.click("Plan")
  steps = tab.texts(css(".headline"))
  for step in steps[..3] { tab.click(step) }
  wait(1h)
  for step in steps[3..5] { tab.click(step) }
  wait(2h + 30s)
  expect heading(tab) == "Mon, Mar 1, 2027 at 12:01 PM"
  tab.click(tell_filter)
  expect heading(tab) == "Mon, Mar 1, 2027 at 12:01 PM"
  expect tab.is_disabled(steps[6])
  wait(30s)
  expect not tab.is_disabled(steps[6])
}

test "the map calls a host the old server only once it's to be replaced" {
  tab = paste_zone(filtered)
  answer = each("", "Keep", "Replace")
  if not answer.is_empty() { tab.click("in.filter.test: {answer}") }
  (end, old_server) = if answer == "Replace" {
    ("Old server", "192.0.2.10, 198.51.100.25")
  } else {
    ("198.51.100.25", "192.0.2.10")
  }

  expect tab.texts(css(".route")).has("in.filter.test leads to {end}")
  expect tab.texts(css(".node.old code")) == [old_server]
}

test "a move that was begun with an unasked mail host keeps its plan, and says that nobody asked" {
  tab = open_written_plan(begun_with_mail_host(10, "in.filter.test", other_ip), each(false, true))
  expect schedule_shown(tab) == begun_schedule
  warning = "Not looked after: the mail host in.filter.test was never asked about, and is replaced by the new server."
  expect tab.texts(css(".finding")) == [warning]
  expect copy_of(tab, "Ticket note").lines().has(warning)

  tab.click("Checklist")
  tab.click("Shorten the lifetime of rosa.test")
  expect tab.has_text(css(".blocked"), "whether to keep in.filter.test")
}
