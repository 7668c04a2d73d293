// What a paste does to the records, to the plan and to the copy of the zone.
import test_tabs { BrowserTab, css, open_tab, role }
import ../fixtures { bare_lines, hosted_zone, usual_lines }
import ../visits {
  begin, copy_of, heading, move_dns, paste_more, paste_zone, record_rows, schedule_shown,
  zone_copied,
}

with test_tabs

test "a pasted zone answers what it can, and the interview asks for the rest" {
  tab = begin()
  tab.click("Next: Records")
  tab.click("Paste a zone file")
  tab.type("Zone file", "@ 60 A 192.0.2.10\nwww CNAME @")
  tab.click("Add records")
  expect tab.has_text(role(:alert), "Line 2: It has no lifetime")
  tab.type("Zone file", "$TTL 1h\n@ 60 A 192.0.2.10\nwww CNAME @")
  tab.click("Add records")
  expect record_rows(tab) == ["a.test A 192.0.2.10 1 minute", "www.a.test CNAME a.test 1 hour"]
  expect tab.texts(css("h2")) == ["Who takes mail for a.test?"]
}

test "pasting what dig says of AAAA keeps the A line, so that the switch removes both" {
  tab = paste_zone(usual_lines)
  paste_more(tab, "rosa.test. 14400 IN AAAA 2001:db8::1")
  expect record_rows(tab)[0] == "rosa.test A + AAAA 192.0.2.10, 2001:db8::1 4 hours"
  tab.click("Plan")
  expect tab.texts(css("del code"))[2..4]
    == ["rosa.test 300 A 192.0.2.10", "rosa.test 300 AAAA 2001:db8::1"]
}

test "pasting a zone again after a lifetime was lowered doesn't bring the safe moment forward" {
  tab = paste_zone(usual_lines)
  paste_more(tab, usual_lines.replace("14400", "300"))
  tab.click("Plan")
  expect heading(tab) == "Mon, Mar 1, 2027 at 1:06 PM"
}

test "what dig says of somebody else's zone doesn't shorten the wait for a new name" {
  tab = paste_zone("$TTL 4h\n@ SOA ns root 1 2 3 4 3h\n@ A 192.0.2.10\n@ MX 0 @\nwww CNAME @")
  tab.click("What's moving")
  tab.click("Mail apps: Not used")
  tab.click("Incoming mail: Staying")
  tab.click("Records")
  paste_more(tab, "www.rosa.test. 4h IN CNAME rosa.test.\nb.test. 60 IN SOA ns root 1 2 3 4 60")
  tab.click("Plan")
  expect tab.texts(css(".wait"))[0]
    == "Wait 3 hours for caches to forget that mx.rosa.test didn't exist."
}

const automatic = "{bare_lines.replace("3600", "1")}@ MX 10 mail"

test "a pasted lifetime of 1 is waited out as 5 minutes" {
  tab = paste_zone(automatic)
  expect record_rows(tab).size == 4 and record_rows(tab).all(row => row.ends_with(" 5 minutes"))
  expect schedule_shown(tab) == [
    "Now",
    "Get the new server ready",
    "Point rosa.test at the new server",
    "Point mail.rosa.test at the new server",
    "Mon, Mar 1, 2027 at 9:06 AM",
    "Copy across whatever reached the old server late",
    "Close the old account",
  ]
  expect tab.texts(css(".switch")) == ["Mon, Mar 1, 2027 at 9:01 AM"]
}

test "the page says that a lifetime of 1 was read as 5 minutes, until the next paste" {
  tab = paste_zone(automatic)
  expect tab.has_text(role(:status), "lifetime of 1 was read as 5 minutes")
  paste_more(tab, "shop 60 A 198.51.100.25\nshop 1 NSEC a.rosa.test. A")
  expect not tab.screen().contains("was read as 5 minutes")
}

test "a typed lifetime of 1 stays a second" {
  tab = paste_zone(automatic)
  for label in ["rosa.test", "www.rosa.test", "mail.rosa.test", "MX of rosa.test"] {
    tab.click("Correct {label}")
    tab.type("Lifetime (TTL)", "1")
    tab.click("Save record")
  }

  expect record_rows(tab).all(row => row.ends_with(" 1 second"))
  tab.click("Plan")
  expect heading(tab) == "Mon, Mar 1, 2027 at 9:02 AM"
}

const monday = "Mon, Mar 1, 2027 at 10:01 AM"
const tuesday = "Tue, Mar 2, 2027 at 9:01 AM"
const wednesday = "Wed, Mar 3, 2027 at 9:01 AM"

fn with_soa(seconds: Int) -> Text {
  "{bare_lines}@ 86400 SOA ns1.oldhost.test. root.oldhost.test. 1 1h 15m 1w {seconds}"
}

// The mail stays and has no MX record, so the switch waits for caches to forget that.
fn paste_without_mx(zone: Str) -> BrowserTab {
  tab = paste_zone(zone, moves_mail: false)
  tab.click("There's none")
  tab.click("Save record")
  tab
}

fn paste_later(tab: BrowserTab, text: Str) {
  tab.reload()
  tab.click("Records")
  paste_more(tab, text)
}

fn type_missing_lifetime(tab: BrowserTab, typed: Str) {
  tab.click("New server")
  tab.type("How long “no such record” is remembered", typed)
  tab.press("enter")
}

fn switch_time(tab: BrowserTab) -> Text {
  tab.click("Plan")
  tab.texts(css(".switch")).join("")
}

test "a later SOA line doesn't shorten the wait for a missing record, but staff can" {
  tab = paste_without_mx(with_soa(86_400))
  expect switch_time(tab) == tuesday
  paste_later(tab, with_soa(300))
  expect switch_time(tab) == tuesday
  type_missing_lifetime(tab, "300")
  expect switch_time(tab) == monday
}

test "a first SOA line shortens the day that's assumed" {
  tab = paste_without_mx(bare_lines)
  expect switch_time(tab) == tuesday
  paste_later(tab, with_soa(300))
  expect switch_time(tab) == monday
}

test "a first SOA line doesn't shorten what was typed, even if that's a day" {
  (typed, switch) = each(("2 days", wednesday), ("86400", tuesday))
  tab = paste_without_mx(bare_lines)
  type_missing_lifetime(tab, typed)
  expect switch_time(tab) == switch
  paste_later(tab, with_soa(300))
  expect switch_time(tab) == switch
}

test "a pasted wildcard's lifetime counts for a missing record, even under a subdomain" {
  (wildcard, remembered, switch) = each(
    ("*.shop 7200 A 198.51.100.7", "2 hours", "Mon, Mar 1, 2027 at 11:01 AM"),
    ("", "5 minutes", monday),
  )
  soa = "@ SOA ns1.oldhost.test. root.oldhost.test. 1 1h 15m 1w 300"
  tab = paste_without_mx("{bare_lines}{soa}\n{wildcard}")
  tab.click("New server")
  expect tab.value("How long “no such record” is remembered") == remembered
  expect switch_time(tab) == switch
}

fn indented_by(indent: Str) -> Text {
  """
    $TTL 3600
    @ NS ns1.oldhost.test.
    @ IN MX 10 mail
    @ IN A 192.0.2.10
    {indent}IN AAAA 2001:db8::10
    {indent}IN TXT "v=spf1 mx -all"
    www IN CNAME @
    mail IN A 192.0.2.10
    """
}

fn copy_if_dns_moves(tab: BrowserTab) -> List<Text> {
  move_dns(tab)
  tab.click("Plan")
  zone_copied(tab)
}

test "a line that's indented with no-break spaces belongs to the name above it" {
  set_time_limit(120s)
  tab = paste_zone(indented_by("\u{a0}".repeat(4)))
  expect switch_time(tab) == monday
  expect tab.texts(css("del code")).has("rosa.test 300 AAAA 2001:db8::10")

  plain = paste_zone(indented_by("    "), browser: "plain")
  plain.click("Plan")
  expect copy_of(tab, "Ticket note") == copy_of(plain, "Ticket note")
  expect copy_if_dns_moves(tab) == [
    "rosa.test. 3600 MX 10 mail.rosa.test.",
    "rosa.test. 300 A 192.0.2.10",
    "rosa.test. 300 AAAA 2001:db8::10",
    "www.rosa.test. 3600 CNAME rosa.test.",
    "mail.rosa.test. 300 A 192.0.2.10",
    `rosa.test. 3600 TXT "v=spf1 mx -all"`,
  ]
}

test "a line that may have lost its indent is refused, and nothing is added" {
  tab = paste_zone(indented_by(""))
  expect tab.texts(role(:alert)) == [
    "Line 5: It begins with IN, so it may have lost its indent. Indent it, or give its name in full.",
  ]
  tab.click("Cancel")
  expect tab.is_visible("The records will be listed here.") and tab.count(css(".other-lines")) == 0
}

test "a name that's really called in can be pasted" {
  tab = paste_zone("{hosted_zone}\n{each("in IN", "in.rosa.test.")} A 198.51.100.7")
  expect record_rows(tab).has("in.rosa.test A 198.51.100.7 1 hour")
}

const spf_line = `rosa.test. 3600 TXT "v=spf1 mx -all"`

test "text with no quotes is copied as one text, and pasting that line leaves one of it" {
  tab = paste_zone(hosted_zone.replace(`"v=spf1 +a +mx ~all"`, "v=spf1 mx -all"))
  expect copy_if_dns_moves(tab)[4..] == [spf_line]
  expect copy_of(tab, "Ticket note").lines().has(spf_line)
  paste_later(tab, spf_line)
  expect tab.count(role(:alert)) == 0 and tab.count(css(".other-lines tbody tr")) == 1
  tab.click("Plan")
  expect zone_copied(tab)[4..] == [spf_line]
}

test "a long text with no quotes is copied as one line, in strings of 255 bytes at most" {
  tab = paste_zone("{hosted_zone}\nkey TXT {"k".repeat(300)}")
  expect copy_if_dns_moves(tab)[5..]
    == ["key.rosa.test. 3600 TXT \"{"k".repeat(255)}\" \"{"k".repeat(45)}\""]
}

test "a semicolon after text with no quotes is refused, even after a space" {
  tab = paste_zone("{hosted_zone}\n_dmarc TXT v=DMARC1 ; p=reject")
  expect tab.texts(role(:alert))
    == ["Line 9: Put its text in quotes, since a semicolon begins a comment."]
  tab.type("Zone file", "{hosted_zone}\n_dmarc TXT \"v=DMARC1; p=reject\" ; policy")
  tab.click("Add records")
  expect copy_if_dns_moves(tab)[5..] == [`_dmarc.rosa.test. 3600 TXT "v=DMARC1; p=reject"`]
}

test "a semicolon that touches a word is refused in a CAA line, and in text that has some quotes" {
  tab = paste_zone("{hosted_zone}\n{each("@ CAA 0 issue ca.test; id=1", `key TXT "a" b; c`)}")
  expect tab.texts(role(:alert))
    == ["Line 9: Put its text in quotes, since a semicolon begins a comment."]
}

test "a semicolon begins a comment after a space in a CAA line, and anywhere in an SRV or A line" {
  commented = """
    @ CAA 0 issue ca.test ; note
    _sip._tcp SRV 0 5 5060 mail; note
    ftp A 198.51.100.7; note
    """
  expect copy_if_dns_moves(paste_zone("{hosted_zone}\n{commented}"))[4..] == [
    "ftp.rosa.test. 3600 A 198.51.100.7",
    known_spf,
    "rosa.test. 3600 CAA 0 issue ca.test",
    "_sip._tcp.rosa.test. 3600 SRV 0 5 5060 mail.rosa.test.",
  ]
}

const verification = `@ 3600 TXT "site-verification=abc"`
const known_spf = `rosa.test. 3600 TXT "v=spf1 +a +mx ~all"`

test "a paste that would drop a kept line is refused, shows that line and changes nothing" {
  tab = paste_zone(hosted_zone)
  before = copy_if_dns_moves(tab)
  paste_later(tab, "{verification}\nftp 3600 A 198.51.100.7")
  expect tab.has_text(role(:alert), known_spf)
  expect tab.has_text(role(:alert), "Paste each one too, or remove it first")
  tab.reload()
  tab.click("Plan")
  expect before.size == 5 and zone_copied(tab) == before
}

test "a paste is accepted if it repeats the kept line, or is for another name, or that was removed" {
  set_time_limit(120s)
  cases: List<(Bool, Text, List<Text>)> = [
    (
      false,
      "{verification}\n@ 600 TXT \"v=spf1 +a +mx ~all\"",
      [`rosa.test. 3600 TXT "site-verification=abc"`, known_spf.replace("3600", "600")],
    ),
    (
      false,
      `_dmarc 3600 TXT "v=DMARC1; p=reject"`,
      [known_spf, `_dmarc.rosa.test. 3600 TXT "v=DMARC1; p=reject"`],
    ),
    (true, `@ 3600 TXT "v=spf1 mx -all"`, [spf_line]),
  ]
  (is_removed, text, copied) = each(cases)
  tab = paste_zone(hosted_zone)
  if is_removed { tab.click(`Remove rosa.test 3600 TXT "v=spf1 +a +mx ~all"`) }
  paste_more(tab, text)
  expect copy_if_dns_moves(tab)[4..] == copied
}

test "a paste doesn't drop a line that another tab kept while its dialog was open" {
  tab = paste_zone(bare_lines)
  tab.click("Paste a zone file")
  tab.type("Zone file", verification)
  other = open_tab(tab.address())
  paste_more(other, known_spf)
  tab.click("Add records")
  expect tab.has_text(role(:alert), known_spf)
  expect other.texts(css(".other-lines tbody tr")) == [`rosa.test TXT 1 hour "v=spf1 +a +mx ~all"`]
}
