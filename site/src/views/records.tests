import test_tabs { BrowserTab, css, role }
import ../fixtures { bare_lines, usual_lines }
import ../visits {
  address_field, alias_field, begin, give, give_shared_hosting, heading, mail_field, paste_more,
  paste_zone, schedule_shown,
}

with test_tabs

fn rows(tab: BrowserTab) -> List<Text> { tab.texts(css(".listing tbody tr")) }

test "the records are listed, and the mail is found to depend on the website's" {
  tab = begin()
  give_shared_hosting(tab)
  expect rows(tab) == [
    "a.test A 192.0.2.10 4 hours",
    "www.a.test CNAME a.test 10 minutes",
    "a.test MX 10 a.test 2 hours",
    "mail.a.test CNAME a.test 1 hour",
  ]
  expect tab.has_text(
    css(".finding.harm"),
    "also the way to incoming mail and the mail apps, which should stay",
  )
}

test "the map draws a link for each record" {
  tab = begin()
  give_shared_hosting(tab)
  expect tab.texts(css(".route")) == [
    "a.test leads to Old server",
    "www.a.test leads to a.test",
    "@a.test leads to a.test",
    "mail.a.test leads to a.test",
  ]
  expect tab.count(css(".map > svg path")) == 4

  // The MX record is in the third row and first column, and a.test in the first row and second.
  expect tab.attribute(css(".map > svg path:nth-of-type(3)"), "d")
    == "M0.78 2.5 H0.78 C0.89 2.5 0.89 0.5 1 0.5"
  expect tab.count(css(".node.old .arrivals [role=img]")) == 4
}

test "a name that points to another is followed, and the page says why it asks" {
  tab = begin()
  tab.click("Next: Records")
  expect not tab.is_visible("Another name")
  give(tab, address_field, "192.0.2.10", "60")
  expect tab.value(address_field) == "" and tab.is_focused(address_field)
  give(tab, alias_field, "edge.b.test", "60")
  expect tab.texts(css("h2")) == ["Where is edge.b.test?"]
  expect tab.texts(css(".asking code")) == ["edge.b.test"]
  expect tab.is_visible("Needed for www.a.test, because www.a.test points here.")
  give(tab, address_field, "198.51.100.1", "60")
  give(tab, mail_field, "5 in", "60")
  expect tab.is_visible("Needed for incoming mail, because the MX record points here.")
}

test "a half-filled record isn't saved, and what was typed is kept" {
  tab = begin()
  tab.click("Next: Records")
  give(tab, address_field, "192.0.2", "60")
  expect tab.texts(role(:alert)) == ["“192.0.2” isn't an IP address."]
  give(tab, address_field, "192.0.2.10", "")
  expect tab.has_text(role(:alert), "Enter the lifetime")
  tab.type("Lifetime (TTL)", "5400")
  expect tab.texts(css("output")) == ["= 1 hour 30 minutes"]
  expect tab.value(address_field) == "192.0.2.10" and tab.texts(css("h2")) == ["Where is a.test?"]
}

test "a record can be corrected, left as it was, or asked for again" {
  tab = begin()
  give_shared_hosting(tab)
  tab.click("Correct MX of a.test")
  expect tab.value(mail_field) == "10 a.test"
  tab.click("Correct mail.a.test")
  expect (tab.value(alias_field), tab.value("Lifetime (TTL)")) == ("a.test", "3600")
  tab.click("An address")
  give(tab, address_field, "192.0.2.10, 2001:db8::1", "60")
  expect rows(tab)[3] == "mail.a.test A + AAAA 192.0.2.10, 2001:db8::1 1 minute"

  tab.click("Correct a.test")
  tab.type(address_field, "192.0.2.99")
  tab.click("Cancel")
  expect rows(tab)[0] == "a.test A 192.0.2.10 4 hours"
  tab.click("Forget www.a.test")
  expect tab.texts(css("h2")) == ["Where is www.a.test?"]
}

test "a loop of names is reported" {
  tab = begin()
  give_shared_hosting(tab)
  tab.click("Correct www.a.test")
  give(tab, alias_field, "www", "60")
  expect tab.has_text(css(".blocked"), "A lookup for www.a.test leads nowhere")
}

test "mail apps that use the website's own name can't stay behind" {
  tab = begin()
  tab.type("Server name in the mail apps", "@")
  tab.press("enter")
  expect tab.has_text(css(".blocked"), "a.test is the name for both the website and the mail apps")
  expect not tab.is_visible("Next: Records")
}

test "a pasted zone answers what it can, and the interview asks for the rest" {
  tab = begin()
  tab.click("Next: Records")
  tab.click("Paste a zone file")
  tab.type("Zone file", "@ 60 A 192.0.2.10\nwww CNAME @")
  tab.click("Add records")
  expect tab.has_text(role(:alert), "Line 2: It has no lifetime")
  tab.type("Zone file", "$TTL 1h\n@ 60 A 192.0.2.10\nwww CNAME @")
  tab.click("Add records")
  expect rows(tab) == ["a.test A 192.0.2.10 1 minute", "www.a.test CNAME a.test 1 hour"]
  expect tab.texts(css("h2")) == ["Who takes mail for a.test?"]
}

test "pasting what dig says of AAAA keeps the A line, so that the switch removes both" {
  tab = paste_zone(usual_lines)
  paste_more(tab, "rosa.test. 14400 IN AAAA 2001:db8::1")
  expect rows(tab)[0] == "rosa.test A + AAAA 192.0.2.10, 2001:db8::1 4 hours"
  tab.click("Plan")
  expect tab.texts(css("del code"))[2..4]
    == ["rosa.test 300 A 192.0.2.10", "rosa.test 300 AAAA 2001:db8::1"]
}

test "pasting a zone again after a lifetime was lowered doesn't bring the safe moment forward" {
  tab = paste_zone(usual_lines)
  paste_more(tab, usual_lines.replace("14400", "300"))
  tab.click("Plan")
  expect heading(tab) == "Mon, Mar 1, 2027 at 1:06 PM"
}

test "what dig says of somebody else's zone doesn't shorten the wait for a new name" {
  tab = paste_zone("$TTL 4h\n@ SOA ns root 1 2 3 4 3h\n@ A 192.0.2.10\n@ MX 0 @\nwww CNAME @")
  tab.click("What's moving")
  tab.click("Mail apps: Not used")
  tab.click("Incoming mail: Staying")
  tab.click("Records")
  paste_more(tab, "www.rosa.test. 4h IN CNAME rosa.test.\nb.test. 60 IN SOA ns root 1 2 3 4 60")
  tab.click("Plan")
  expect tab.texts(css(".wait"))[0]
    == "Wait 3 hours for caches to forget that mx.rosa.test didn't exist."
}

const automatic = "{bare_lines.replace("3600", "1")}@ MX 10 mail"

test "a pasted lifetime of 1 is waited out as 5 minutes" {
  tab = paste_zone(automatic)
  expect rows(tab).size == 4 and rows(tab).all(row => row.ends_with(" 5 minutes"))
  expect schedule_shown(tab) == [
    "Now",
    "Get the new server ready",
    "Point rosa.test at the new server",
    "Point mail.rosa.test at the new server",
    "Mon, Mar 1, 2027 at 9:06 AM",
    "Copy across whatever reached the old server late",
    "Close the old account",
  ]
  expect tab.texts(css(".switch")) == ["Mon, Mar 1, 2027 at 9:01 AM"]
}

test "the page says so after such a paste, and not after another" {
  tab = paste_zone(automatic)
  expect tab.has_text(role(:status), "lifetime of 1 was read as 5 minutes")
  paste_more(tab, "shop 60 A 198.51.100.25\nshop 1 NSEC a.rosa.test. A")
  expect not tab.screen().contains("was read as 5 minutes")
}

test "a typed 1 stays a second" {
  tab = paste_zone(automatic)
  for label in ["rosa.test", "www.rosa.test", "mail.rosa.test", "MX of rosa.test"] {
    tab.click("Correct {label}")
    tab.type("Lifetime (TTL)", "1")
    tab.click("Save record")
  }

  expect rows(tab).all(row => row.ends_with(" 1 second"))
  tab.click("Plan")
  expect heading(tab) == "Mon, Mar 1, 2027 at 9:02 AM"
}
