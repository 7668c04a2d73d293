// Whole moves of the DNS, from the paste to the last step.
import test_tabs { BrowserTab, css, wait }
import ../fixtures { hosted_zone }
import ../visits {
  all_clear, copy_of, heading, heading_and, last_step, move_dns, open_as_colleague, paste_zone,
  ready, schedule_shown, shortening, zone_copied,
}

with test_tabs

const copy_zone = "Copy the zone to the new DNS"
const delegate = "Change the name servers"
const close = "Close the old account"
const delay = "The name servers delay that moment"

const switches: List<Text> = [
  "Point rosa.test at the new server",
  "Point mail.rosa.test at the new server",
]

const tidying: List<Text> = [
  "Copy across whatever reached the old server late",
  "Restore the lifetime of rosa.test",
  "Restore the lifetime of mail.rosa.test",
]

const usual_copy: List<Text> = [
  "rosa.test. 300 A 192.0.2.10",
  "www.rosa.test. 3600 CNAME rosa.test.",
  "mail.rosa.test. 300 A 192.0.2.10",
  "rosa.test. 3600 MX 10 mail.rosa.test.",
  `rosa.test. 3600 TXT "v=spf1 +a +mx ~all"`,
]

fn plan_of(zone: Str, moves_mail: Bool = true) -> BrowserTab {
  tab = paste_zone(zone, moves_mail: moves_mail)
  move_dns(tab)
  tab.click("Plan")
  tab
}

// The screen, the note and the customer's message.
fn papers(tab: BrowserTab) -> List<Text> {
  [tab.screen(), copy_of(tab, "Ticket note"), copy_of(tab, "For the customer")]
}

fn steps_made_at_both(tab: BrowserTab) -> List<Text> {
  words = "at both the old and the new DNS, and tick it once both give the new answer"
  (headlines, details) = (tab.texts(css(".headline")), tab.texts(css(".how .hint")))
  headlines.filter(it => details[headlines.find(it) else 0].contains(words))
}

test "the zone is copied, the name servers are changed, and the account closes two days later" {
  tab = plan_of(hosted_zone)
  expect schedule_shown(tab)
    == ["Now"]
      + shortening
      + [copy_zone, delegate, ready]
      + ["Mon, Mar 1, 2027 at 10:01 AM"]
      + switches
      + ["Mon, Mar 1, 2027 at 10:06 AM"]
      + tidying
      + ["Wed, Mar 3, 2027 at 9:01 AM", close]
  expect steps_made_at_both(tab) == switches + tidying[1..]
  expect heading_and(tab, ".switch, .overlap")
    == ["Wed, Mar 3, 2027 at 9:01 AM", "Mon, Mar 1, 2027 at 10:01 AM", "for 5 minutes from then"]
  expect tab.texts(css(".wait"))[1..] == [
    "Wait 5 minutes for the old answers for what has moved to expire.",
    "Wait 1 day 22 hours 55 minutes for caches to forget the old name servers.",
  ]
  expect last_step(tab) == "Take a last backup first. {all_clear}."
  expect tab.count(css(".finding")) == 0
  expect zone_copied(tab) == usual_copy

  shown = papers(tab)
  for text in shown {
    expect text.contains("Wed, Mar 3, 2027 at 9:01 AM") and text.contains(delay)
  }

  note = shown[1]
  expect note.contains("run from Mon, Mar 1, 2027 at 10:01 AM until Mon, Mar 1, 2027 at 10:06 AM.")
  expect note.contains("close the old account: Wed, Mar 3, 2027 at 9:01 AM.")
  expect note.contains("\n\n{usual_copy.join("\n")}\n\n")
  expect note.contains("Compare the copy with the old zone")
  expect note.contains("“No such record” mustn't be remembered longer there")
  expect note.contains(
    "Replace ns1.oldhost.test and ns2.oldhost.test by ns1.newhost.test and ns2.newhost.test, at the registrar and in the old zone's NS lines."
  )

  tab.click("New server")
  expect tab.texts(css(".paces .until"))[0] == "until Mon, Mar 1, 2027 at 10:06 AM"
}

test "the zone's NS lines may outlast the registry's" {
  expect heading(plan_of(hosted_zone.replace("86400", "259200"))) == "Thu, Mar 4, 2027 at 9:01 AM"
}

test "name servers that are forgotten before the overlap ends aren't said to delay anything" {
  tab = paste_zone(hosted_zone.replace("86400", "1800"))
  move_dns(tab)
  tab.type("The registry's lifetime for them", "1 hour")
  tab.click("Plan")
  expect heading(tab) == "Mon, Mar 1, 2027 at 10:06 AM"
  expect tab.texts(css(".wait"))[1..]
    == ["Wait 5 minutes for the last answers that lead to the old server to expire."]
  for text in papers(tab) {
    expect text.contains("Mon, Mar 1, 2027 at 10:06 AM") and not text.contains("delay")
  }
}

test "the last wait counts from the tick for the name servers, and nothing ends it sooner" {
  set_time_limit(120s)
  tab = plan_of(hosted_zone)
  for step in shortening + [copy_zone] { tab.click(step) }
  wait(6h)
  for step in [delegate, ready] + switches { tab.click(step) }
  wait(5m)
  for step in tidying { tab.click(step) }
  expect tab.has_text(css(".done:nth-child(4) .when"), "Done Mon, Mar 1, 2027 at 3:00 PM")
  expect heading(tab) == "Wed, Mar 3, 2027 at 3:00 PM"

  wait(47h + 54m)
  expect tab.is_disabled(close)
  expect tab.texts(css(".standing")) == ["The switch is made, with 1 minute to go."]
  wait(1m)
  tab.click(close)
  expect tab.texts(css(".standing")) == ["Every step is done."]
}

test "a DS record is removed first and waited out, and a link gives the same plan and copy" {
  tab = paste_zone(hosted_zone)
  move_dns(tab, ds_answer: "There's a DS record")
  steps: List<Text> = ["Now", "Remove the DS record at the registrar"]
    + shortening
    + [copy_zone]
    + ["Tue, Mar 2, 2027 at 9:01 AM", delegate, ready]
    + switches
    + ["Tue, Mar 2, 2027 at 9:06 AM"]
    + tidying
    + ["Thu, Mar 4, 2027 at 9:01 AM", close]
  expect schedule_shown(tab) == steps
  expect tab.texts(css(".wait"))[0] == "Wait 1 day for caches to forget the DS record."
  expect last_step(tab).contains("sign the domain again") and last_step(tab).contains(all_clear)

  colleague = open_as_colleague(tab)
  expect schedule_shown(colleague) == steps and zone_copied(colleague) == usual_copy
}

test "mail that stays keeps the account open, and the website is turned off after the DNS's wait" {
  zone = hosted_zone.replace("mail A 192.0.2.10", "mail CNAME @").replace("MX 10 mail", "MX 10 @")
  tab = plan_of(zone, moves_mail: false)
  reroute = "Point the MX record at a name that's staying"
  expect schedule_shown(tab) == [
    "Now",
    shortening[0],
    "Give mail.rosa.test an address of its own",
    copy_zone,
    delegate,
    reroute,
    ready,
    "Mon, Mar 1, 2027 at 10:01 AM",
    switches[0],
    "Mon, Mar 1, 2027 at 10:06 AM",
    tidying[0],
    tidying[1],
    "Wed, Mar 3, 2027 at 9:01 AM",
    "Turn off the website at the old host",
  ]
  expect steps_made_at_both(tab) == [reroute, switches[0], tidying[1]]
  expect tab.texts(css("ins code")).has("rosa.test 3600 MX 10 mail.rosa.test")
  expect zone_copied(tab)[2..4]
    == ["mail.rosa.test. 3600 A 192.0.2.10", "rosa.test. 3600 MX 10 rosa.test."]
  expect heading_and(tab, ".retire b")
    == ["Keep it open: it holds incoming mail and the mail apps", "Wed, Mar 3, 2027 at 9:01 AM"]

  shown = papers(tab)
  for text in shown {
    expect text.contains(delay) and not text.contains("the domain's DNS")
  }

  expect shown[1].contains("to turn off the website there: Wed, Mar 3, 2027 at 9:01 AM.")
  expect shown[2].contains("don't turn off the website there before Wed, Mar 3, 2027 at 9:01 AM.")
}

const more_lines = """
  k1._domainkey TXT ( "v=DKIM1; p=AbC"
      "dEf" )
  _sip._tcp SRV 0 5 5060 mail
  @ CAA 0 issue "ca.test"
  lab NS ns.other.test.
  old A 192.0.2.10
  @ SOA ns1.oldhost.test. root.oldhost.test. 1 1h 15m 1w 1d
  cdn.other.test. A 198.51.100.25
  """

test "the copy has every line of the domain's, used or not, and can be pasted into a new move" {
  set_time_limit(120s)
  tab = paste_zone("{hosted_zone}\n{more_lines}")
  tab.click("old.rosa.test: Not used")
  move_dns(tab)
  tab.click("Plan")
  copied = zone_copied(tab)
  expect copied
    == usual_copy[..4] + [
      "old.rosa.test. 3600 A 192.0.2.10",
      usual_copy[4],
      `k1._domainkey.rosa.test. 3600 TXT "v=DKIM1; p=AbC" "dEf"`,
      "_sip._tcp.rosa.test. 3600 SRV 0 5 5060 mail.rosa.test.",
      `rosa.test. 3600 CAA 0 issue "ca.test"`,
      "lab.rosa.test. 3600 NS ns.other.test.",
    ]

  again = paste_zone(copied.join("\n"), browser: "other")
  again.click("old.rosa.test: Not used")
  move_dns(again)
  again.type("Old name servers", "ns1.oldhost.test")
  again.click("Plan")
  expect zone_copied(again) == copied
}

test "each record of the zone file has one number, however it wraps, and the numbers aren't copied" {
  set_time_limit(120s)
  long_line = "k1._domainkey.rosa.test. 3600 TXT \"v=DKIM1; p={"AbC".repeat(60)}\""
  tab = plan_of("{hosted_zone}\n{long_line}")
  tab.resize(360, 740)
  records = usual_copy + [long_line]
  for index, record in records {
    expect tab.texts(css(".how .has-numbers [data-line='{index + 1}']")) == [record]
  }

  expect zone_copied(tab) == records and not tab.overflows_horizontally(css("html"))
}

test "with no TXT line there's still a plan, and the screen and the note warn of SPF and DKIM" {
  tab = plan_of(hosted_zone.replace(`@ TXT "v=spf1 +a +mx ~all"`, ""))
  expect heading(tab) == "Wed, Mar 3, 2027 at 9:01 AM"
  [warning] = tab.texts(css(".finding")) else panic("not one warning")
  expect warning.contains("SPF and DKIM may be missing")
  expect copy_of(tab, "Ticket note").lines().has(warning)
}

const shop_warning = "Still on the old name servers: shop.rosa.test. Its zone must be moved first, or it stops working when those servers go off."

test "a subdomain that needs an old name server is warned of, and there's no all clear" {
  set_time_limit(120s)
  (first, moves_mail) =
    each(("ns1.oldhost.test.", true), ("ns1.oldhost.test.", false), ("ns.other.test.", true))
  servers: List<Text> = [first, "ns2.oldhost.test."]
  tab = plan_of(hosted_zone + servers.map(it => "\nshop NS {it}").join(""), moves_mail: moves_mail)
  expect tab.texts(css(".finding")) == [shop_warning] and last_step(tab).ends_with(shop_warning)
  expect tab.texts(css(".when")).last() == "Wed, Mar 3, 2027 at 9:01 AM"
  expect zone_copied(tab)[5..] == servers.map(it => "shop.rosa.test. 3600 NS {it}")

  tab.click("From Wed, Mar 3, 2027 at 9:01 AM on")
  expect tab.has_text(css(".story"), "may still ask the old name servers")
  expect tab.texts(css(".lane:last-child .bar")) == ["Must stay on"]
  shown = papers(tab)
  expect shown[1].lines().has(shop_warning) and shown[1].ends_with(shop_warning)
  for text in shown {
    expect not text.contains(all_clear) and not text.contains("No longer asked")
  }
}

test "a subdomain whose name servers are somebody else's changes nothing" {
  tab = plan_of("{hosted_zone}\nshop NS ns.other.test.")
  expect heading(tab) == "Wed, Mar 3, 2027 at 9:01 AM" and tab.count(css(".finding")) == 0
  expect last_step(tab) == "Take a last backup first. {all_clear}."
  expect tab.texts(css(".lane:last-child .bar")) == ["Must stay on", "No longer asked"]
}
