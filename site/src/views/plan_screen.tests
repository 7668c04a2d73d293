import test_tabs { BrowserTab, css, open_tab, wait }
import time
import ../caches { Instant }
import ../clock
import ../dns
import ../drawn { DnsCase, OddCase }
import ../fixtures {
  a, cname, everything, move_of, mx, no_mx, old_ip, only_website, panel_zone, shared_hosting,
}
import ../letters
import ../move { Fate, Move }
import ../older_moves { begun_with_other_names }
import ../plan { plan_for }
import ../visits {
  all_clear, begin, copy_of, give_destination, give_shared_hosting, heading, last_step, nine_oclock,
  open_plan, open_written_plan, paste_zone, ready, saved_as,
}

with test_tabs

const shorten = "Shorten the lifetime of a.test"
const switch = "Point a.test at the new server"
const collect = "Copy across whatever reached the old server late"

test "the interview ends in a checklist that protects the mail, and keeps its account open" {
  tab = begin()
  give_shared_hosting(tab)
  give_destination(tab)
  tab.click("Next: Plan")
  expect heading(tab) == "Keep it open: it holds incoming mail and the mail apps"
  expect tab.texts(css(".headline")) == [
    shorten,
    "Give mail.a.test an address of its own",
    "Point the MX record at a name that's staying",
    ready,
    switch,
    collect,
    "Restore the lifetime of a.test",
    "Turn off the website at the old host",
  ]
  expect tab.texts(css("del code")) == [
    "a.test 14400 A 192.0.2.10", "mail.a.test 3600 CNAME a.test", "a.test 7200 MX 10 a.test",
    "a.test 300 A 192.0.2.10", "a.test 300 A 203.0.113.80",
  ]
  expect tab.texts(css("ins code")) == [
    "a.test 300 A 192.0.2.10", "mail.a.test 3600 A 192.0.2.10", "a.test 7200 MX 10 mail.a.test",
    "a.test 300 A 203.0.113.80", "a.test 14400 A 203.0.113.80",
  ]
}

test "the times and waits are those worked out by hand" {
  tab = open_plan(move_of(everything, shared_hosting()))
  expect heading(tab) == "Mon, Mar 1, 2027 at 1:06 PM"
  expect tab.texts(css(".switch, .overlap"))
    == ["Mon, Mar 1, 2027 at 1:01 PM", "for 5 minutes from then"]
  expect tab.texts(css(".when"))
    == ["Now", "Mon, Mar 1, 2027 at 1:01 PM", "Mon, Mar 1, 2027 at 1:06 PM"]
  expect tab.texts(css(".wait")) == [
    "Wait 4 hours for the shorter lifetime of a.test to take effect.",
    "Wait 5 minutes for the last answers that lead to the old server to expire.",
  ]
}

test "a wait names the record that takes longest" {
  var move = move_of(only_website, shared_hosting())
  move.zone.put(mx("a.test", ["a.test"], lifetime: 86_400))
  tab = open_plan(move)
  expect tab.texts(css(".wait"))[0] == "Wait 1 day for the old answer for the MX record to expire."
  expect tab.texts(css(".retire b")) == ["Tue, Mar 2, 2027 at 9:06 AM"]
}

test "a step says whose MX record it changes, unless that's the domain's own" {
  var move = move_of(only_website, shared_hosting() + [mx("lists.a.test", ["a.test"])])
  move.add_service(dns.mail("lists.a.test"), :staying)
  tab = open_plan(move)
  expect tab.texts(css(".headline"))[2..4] == [
    "Point the MX record at a name that's staying",
    "Point the MX record of lists.a.test at a name that's staying",
  ]
  expect tab.has_text(
    css("ol"),
    "Tell it that mail for a.test and lists.a.test is handled elsewhere",
  )
}

test "an account that holds the DNS stays open" {
  tab = open_plan(Move { ..move_of(everything, shared_hosting()), is_dns_in_old_account: true })
  expect heading(tab) == "Keep it open: it holds the domain's DNS"
  expect not tab.is_visible("Close the old account")
}

test "the heading names two things that stay, and all are listed below it and in the note" {
  tab = paste_zone(panel_zone, moves_mail: false)
  tab.click("All that remain: Staying")
  tab.click("Plan")
  whole = "holds incoming mail, the mail apps, smtp.rosa.test and webmail.rosa.test."
  expect heading(tab) == "Keep it open: it holds incoming mail, the mail apps and 2 more"
  expect tab.texts(css(".held")) == ["In all, it {whole}"]
  expect copy_of(tab, "Ticket note").contains("DO NOT close the old account. It {whole}")
}

test "the heading counts the DNS among the things that keep the account open" {
  move = move_of(only_website, shared_hosting())
  expect open_plan(move).count(css(".held")) == 0
  tab = open_plan(Move { ..move, is_dns_in_old_account: true })
  expect heading(tab) == "Keep it open: it holds incoming mail, the mail apps and 1 more"
  expect tab.texts(css(".held"))
    == ["In all, it holds incoming mail, the mail apps and the domain's DNS."]
}

test "no step can be ticked early, and a late one moves the closing time" {
  tab = open_plan(move_of(everything, shared_hosting()))
  expect tab.is_disabled(ready)
  wait(30m + 10s)
  tab.click(shorten)
  tab.click(ready)
  expect heading(tab) == "Mon, Mar 1, 2027 at 1:36 PM"
  expect tab.texts(css(".when"))[..2]
    == ["Done Mon, Mar 1, 2027 at 9:30 AM", "Mon, Mar 1, 2027 at 1:31 PM"]
  wait(4h)
  expect tab.is_disabled(switch)
  wait(1h)
  expect heading(tab) == "Mon, Mar 1, 2027 at 2:36 PM"
  tab.click(switch)
  tab.reload()
  expect tab.texts(css(".standing")) == ["The switch is made, with 6 minutes to go."]
  wait(5m)
  expect tab.is_disabled(collect)
  wait(1m)
  for step in [collect, "Restore the lifetime of a.test", "Close the old account"] {
    tab.click(step)
  }

  expect heading(tab) == "Mon, Mar 1, 2027 at 2:36 PM"
  expect tab.texts(css(".standing")) == ["Every step is done."]
}

test "the safe moment is said to have passed only after the switch, and after its wait" {
  tab = open_plan(move_of(everything, shared_hosting()))
  tab.click(shorten)
  tab.click(ready)
  wait(5h)
  expect tab.texts(css(".standing"))
    == ["That's if each step is taken on time. It gets later if one is late."]
  tab.click(switch)
  wait(299s)
  expect tab.texts(css(".standing")) == ["The switch is made, with 1 minute to go."]
  wait(1s)
  expect tab.texts(css(".standing"))
    == ["That moment has passed. No cached record can lead there for what has moved."]
}

test "a move whose ticks break a rule shows no checklist and no safe moment" {
  // The switch is ticked before the mail's old answers can have expired.
  move = Move { ..move_of(only_website, shared_hosting()), ticks: List.filled(5, nine_oclock) }
  tab = open_plan(move)
  expect tab.count(css(".verdict, .plan")) == 0
  expect tab.has_text(css(".blocked"), "These steps didn't pass the safety check")
}

const take_back = "Take back the last tick"

test "a tick that breaks a rule can be taken back, and the ones before it are kept" {
  move = Move { ..move_of(only_website, shared_hosting()), ticks: List.filled(5, nine_oclock) }
  tab = open_plan(move)
  tab.click(take_back)
  expect tab.count(css(".done")) == 4 and not tab.is_visible(take_back)
}

test "whatever ticks a link has, they can all be taken back" {
  set_time_limit(120s)

  // The move has six steps, and its ticks are in good time, too early or out of order.
  (count, hours_apart) = (each(0..=8), each(5, 1, 0, -1))
  move = Move {
    ..move_of(everything, each(shared_hosting(), [])),
    ticks: List.filled_by(count, index => 1_800_000_000 + 3600 * hours_apart * index),
  }

  tab = open_plan(move)
  for _ in 0..count {
    if tab.is_visible(take_back) {
      tab.click(take_back)
    } else {
      tab.click(tab.texts(css(".done .headline")).last() else "")
    }
  }

  expect tab.stored(:local, "moves") == saved_as(Move { ..move, ticks: [] })
  expect not tab.is_visible(take_back)
}

test "the answers are fixed while a step is ticked, and only the latest tick can be undone" {
  tab = open_plan(move_of(everything, shared_hosting()))
  tab.click(shorten)
  tab.click(ready)
  expect tab.is_disabled(shorten)
  tab.click("What's moving")
  expect tab.is_disabled("Website: Staying")
  tab.back()
  tab.click(ready)
  tab.click(shorten)
  tab.click("What's moving")
  expect not tab.is_disabled("Website: Staying")
}

test "a tab that hasn't heard of another's tick still can't change an answer" {
  (stage, control) = each(
    ("What's moving", "Incoming mail: Staying"),
    ("Records", "Forget www.a.test"),
    ("New server", "Yes, in the old account"),
  )
  move = move_of(everything, shared_hosting())
  tab = open_plan(move)
  tab.click(stage)

  is_ticked = each(true, false)
  saved = saved_as(Move { ..move, ticks: if is_ticked { [nine_oclock] } else { [] } })
  tab.store(:local, "moves", saved, is_heard: false)
  tab.click(control)
  expect (tab.stored(:local, "moves") == saved) == is_ticked
}

test "a tab that hasn't heard of a change of pace can't give a begun move other steps" {
  move = move_of(everything, shared_hosting())
  tab = open_plan(move)
  saved = saved_as(Move { ..move, pace: :soonest, ticks: [nine_oclock] })
  tab.store(:local, "moves", saved, is_heard: false)
  tab.type("Not before", "2027-03-06T23:00")
  tab.press("enter")
  tab.reload()
  expect tab.texts(css(".done .headline")) == [ready]
  expect tab.stored(:local, "moves") == saved
}

test "a tab that hasn't heard that a tick was taken back can't tick the step after it" {
  move = move_of(everything, shared_hosting())
  tab = open_plan(move)
  tab.click(shorten)
  tab.store(:local, "moves", saved_as(move), is_heard: false)
  tab.click(ready)
  expect tab.stored(:local, "moves") == saved_as(move)
}

test "a tab that hasn't heard of another answer can't tick a step that it doesn't show" {
  move = move_of(everything, shared_hosting())
  tab = open_plan(Move { ..move, pace: :soonest })
  tab.store(:local, "moves", saved_as(move), is_heard: false)
  tab.click(ready)
  expect tab.stored(:local, "moves") == saved_as(move)
  expect not tab.is_checked(ready) and not tab.is_checked(shorten)
}

test "whatever another tab has saved unheard, a tick is only ever for the step that was clicked" (
  shown: OddCase,
  other: OddCase?,
) {
  set_time_limit(120s)
  (move, latest) = (shown.move(), (other else shown).move())
  clicked = (plan_for(move, nine_oclock) catch _ { return }).slots[0].step
  tab = open_plan(move)
  tab.store(:local, "moves", saved_as(latest), is_heard: false)
  tab.click(css(".due input"))

  is_ticked = tab.stored(:local, "moves") != saved_as(latest)
  if latest == move { expect is_ticked }
  if is_ticked {
    expect plan_for(latest, nine_oclock).slots[0].step == clicked
  }
}

test "two tabs work through one checklist" {
  first = open_plan(move_of(everything, shared_hosting()))
  second = open_tab("/?move=1&stage=plan")
  first.click(shorten)
  second.click(ready)
  expect first.is_checked(ready) and second.is_checked(shorten)
  expect first.count(css(".done")) == 2
}

test "the switch can be put off to a quiet hour, even once the move has begun" {
  tab = open_plan(move_of(everything, shared_hosting()))
  tab.click(shorten)
  tab.type("Not before", "2027-03-06T23:00")
  tab.press("enter")
  expect heading(tab) == "Sat, Mar 6, 2027 at 11:05 PM"
  expect tab.has_text(css("ol"), "for the time that was chosen for the switch")
  tab.type("Not before", "9999-12-31T23:59")
  tab.press("enter")
  expect tab.is_visible("Choose a time within a year.")
  tab.type("Not before", "")
  tab.press("enter")
  expect heading(tab) == "Mon, Mar 1, 2027 at 1:05 PM"
}

fn instant(text: Str) -> Instant { clock.instant_of(time.parse(text) else panic("not a time")) }

test "on the night that the clocks go back, the safe moment says which 1:30 it is" {
  move = Move {
    ..move_of(everything, shared_hosting()),
    short_lifetime: 3600,
    switch_not_before: instant("2027-11-07T05:30:00Z"),
  }

  tab = open_plan(move, time_zone: "America/New_York")
  expect tab.texts(css(".switch")) == ["Sun, Nov 7, 2027 at 1:30:00 AM EDT"]
  expect heading(tab) == "Sun, Nov 7, 2027 at 1:30:00 AM EST"
  expect copy_of(tab, "For the customer").contains("before Sun, Nov 7, 2027 at 1:30:00 AM EST.")
}

test "no two safe moments are written alike, wherever and however far the clocks go back" {
  (time_zone, change) = each(
    ("America/New_York", "2027-11-07T06:00:00Z"),
    ("Europe/Berlin", "2027-10-31T01:00:00Z"),
    ("America/Santiago", "2027-04-04T03:00:00Z"),
    ("Australia/Lord_Howe", "2027-04-03T15:00:00Z"),
    ("Antarctica/Troll", "2027-10-31T01:00:00Z"),
  )
  move = move_of(everything, shared_hosting())
  tab = open_plan(move, time_zone: time_zone)
  var written = Set<Text>()
  for half_hours in -5..=5 {
    switch_at = instant(change) + half_hours * 1800 - move.short_lifetime
    tab.store(:local, "moves", saved_as(Move { ..move, switch_not_before: switch_at }))
    written.add(heading(tab))
  }

  expect written.size == 11
}

test "a name that the plan doesn't look after gets a warning" {
  records = [
    a("ftp.a.test", old_ip),
    cname("pop.a.test", "mail.a.test"),
    cname("cp.a.test", "a.test"),
  ]
  var move = move_of([:moving, :unused, :staying, :staying], shared_hosting() + records)
  for name in move.unmarked() { move.mark(name, :unused) }
  tab = open_plan(move)
  expect tab.texts(css(".finding")) == [
    "Not looked after: www.a.test and cp.a.test are marked as not used, and follow a moving name to the new server.",
    "Not looked after: ftp.a.test and pop.a.test are marked as not used, and are left leading to the old server.",
  ]
  expect last_step(tab)
    .ends_with("Note that ftp.a.test and pop.a.test are left leading to the old server.")
}

test "with answers missing, the plan says which and leads there" {
  tab = open_plan(Move { ..move_of(everything, shared_hosting()), new_addresses: [] })
  tab.click("Go to “New server”")
  expect tab.is_visible("Where is it going?")
}

test "there's no plan while pasted names lead to the old server and nobody has been asked" {
  tab = paste_zone(panel_zone, moves_mail: each(true, false))
  tab.click("Plan")
  expect tab.count(css(".verdict, .plan")) == 0
  expect tab.has_text(css(".blocked"), "smtp.rosa.test and webmail.rosa.test")
}

test "the ticket note has the times, the ticks and the lines to change" {
  tab = open_plan(move_of(everything, shared_hosting()))
  tab.click(shorten)
  note = copy_of(tab, "Ticket note")
  lines = note.lines()
  expect lines[2..4] == [
    "Both servers must run from Mon, Mar 1, 2027 at 1:00 PM until Mon, Mar 1, 2027 at 1:05 PM.",
    "Earliest safe moment to close the old account: Mon, Mar 1, 2027 at 1:05 PM.",
  ]
  expect lines.has("[x] Mon, Mar 1, 2027 at 9:00 AM: {shorten}")
  expect lines.has("[ ] Mon, Mar 1, 2027 at 1:00 PM: {switch}")
  expect lines.filter(line => line.starts_with("    + ")) == [
    "    + a.test 300 A 192.0.2.10",
    "    + a.test 300 A 203.0.113.80",
    "    + a.test 14400 A 203.0.113.80",
  ]
}

test "the customer is told when she can cancel, or that she mustn't" {
  tab = open_plan(Move { ..move_of(everything, shared_hosting()), customer: "Rosa" })
  message = copy_of(tab, "For the customer")
  expect message.starts_with("Hello Rosa,")
  expect message.contains("to the new server on Mon, Mar 1, 2027 at 1:01 PM")
  expect message.contains("so for 5 minutes after the switch")
  expect message.contains("don't cancel your old account before Mon, Mar 1, 2027 at 1:06 PM")

  other = open_plan(move_of(only_website, shared_hosting()))
  expect copy_of(other, "Ticket note")
    .contains("DO NOT close the old account. It holds incoming mail")
  expect copy_of(other, "For the customer")
    .ends_with("It still holds incoming mail and the mail apps.")
}

test "a name that isn't used is said to be left behind, on the screen and in the note" {
  tab = paste_zone(panel_zone)
  tab.click("smtp.rosa.test: Moving")
  tab.click("webmail.rosa.test: Not used")
  tab.click("Plan")
  expect heading(tab) == "Mon, Mar 1, 2027 at 1:06 PM"
  expect not tab.screen().contains(all_clear)
  expect tab.texts(css(".wait"))[1]
    == "Wait 5 minutes for the old answers for what has moved to expire."
  expect last_step(tab).contains("webmail.rosa.test is left leading to the old server")

  warning = "Not looked after: webmail.rosa.test is marked as not used, and is left leading to the old server."
  expect tab.texts(css(".finding")) == [warning]
  note = copy_of(tab, "Ticket note")
  expect note.lines().has(warning) and not note.contains(all_clear)
  expect (note.lines().last() else "").contains(
    "webmail.rosa.test is left leading to the old server"
  )
}

test "the ticket note has every warning that the screen shows" {
  records = [a("ftp.a.test", old_ip), cname("smtp.a.test", "a.test")]
  var move = move_of(each(everything, only_website), shared_hosting() + records)
  (fate, is_begun) = each((Fate.unused, false), (Fate.staying, false), (Fate.unused, true))
  move.add_service(dns.host("smtp.a.test"), fate)
  if is_begun {
    move.ticks = [nine_oclock]
  } else {
    move.add_service(dns.host("ftp.a.test"), :unused)
  }

  tab = open_plan(move)
  warnings = tab.texts(css(".finding"))
  note = copy_of(tab, "Ticket note")
  expect not warnings.is_empty()
  for warning in warnings { expect note.lines().has(warning) }
}

test "the screen and the note say the same of a drawn move" (
  case: OddCase,
  dns_case: DnsCase?,
  is_begun: Bool,
) {
  set_time_limit(120s)
  var move = dns_case?.added_to(case.move()) else case.move()
  if is_begun {
    move.services.retain(service => service.fate != :unused)
    (move.keeps_host, move.ticks) = (Map(), [nine_oclock])
  }

  plan = plan_for(move, nine_oclock) catch _ { return }
  note = letters.ticket_note(plan, "UTC", at => "{at}").lines()
  tab = open_plan(move)
  expect heading(tab).starts_with("Keep it open") == note[3].starts_with("DO NOT close")
  expect tab.texts(css(".finding")).join("\n")
    == note.filter(it => it.starts_with("Not looked after") or it.starts_with("No TXT")).join("\n")
  for (selector, opening) in [(".delay", "The name servers delay"), (".wait", "Wait ")] {
    expect tab.texts(css(selector)).join("\n")
      == note.filter(it => it.starts_with(opening)).join("\n")
  }

  for (selector, opening) in [("del code", "    - "), ("ins code", "    + ")] {
    expect tab.texts(css(selector)).join("\n")
      == note.filter_map(it => it.strip_prefix(opening)).join("\n")
  }

  details = tab.texts(css(".how .hint"))
  expect details.size == plan.slots.size and details.all(detail => note.has("    {detail}"))
}

test "the all clear is given unless a record is left, such as one that www used to point to" {
  expect last_step(open_plan(move_of(everything, shared_hosting()))).contains(all_clear)

  var move = move_of(everything, shared_hosting() + [a("web.a.test", old_ip)])
  move.zone.put(cname("www.a.test", "web.a.test"))
  move.mark(dns.host("web.a.test"), :unused)
  expect last_step(open_plan(move))
    == "Take a last backup first. Note that web.a.test is left leading to the old server, where nothing will answer for the customer."
}

test "the last wait doesn't give the all clear while mail with no MX record stays behind" {
  records = [a("a.test", old_ip), no_mx("a.test")]
  (fate, reason) = each(
    (Fate.moving, "for the last answers that lead to the old server to expire."),
    (Fate.staying, "for the old answers for what has moved to expire."),
  )
  tab = open_plan(move_of([:moving, :unused, fate, :unused], records))
  expect tab.texts(css(".wait")).last() == "Wait 5 minutes {reason}"
}

test "a move that was begun with unmarked names keeps its plan, and says that nobody asked" {
  tab = open_written_plan(begun_with_other_names, each(false, true))
  expect tab.texts(css(".when, .headline")) == [
    "Done Mon, Mar 1, 2027 at 9:00 AM",
    "Shorten the lifetime of rosa.test",
    "Now",
    ready,
    "Mon, Mar 1, 2027 at 1:00 PM",
    "Point rosa.test at the new server",
    "Mon, Mar 1, 2027 at 1:05 PM",
    collect,
    "Restore the lifetime of rosa.test",
    "Close the old account",
  ]
  warnings: List<Text> = [
    "Not looked after: smtp.rosa.test was never asked about, and follows a moving name to the new server.",
    "Not looked after: webmail.rosa.test was never asked about, and is left leading to the old server.",
  ]
  expect tab.texts(css(".finding")) == warnings
  expect last_step(tab).contains("webmail.rosa.test is left leading to the old server")
  expect copy_of(tab, "Ticket note").contains(warnings.join("\n\n"))

  // It can go on, but with every tick taken back it's a move that hasn't begun.
  tab.click("Checklist")
  tab.click(ready)
  expect tab.count(css(".done")) == 2
  tab.click(ready)
  tab.click("Shorten the lifetime of rosa.test")
  expect tab.has_text(css(".blocked"), "smtp.rosa.test and webmail.rosa.test")
}
