import test_tabs { css, role }
import ../visits {
  address_field, alias_field, begin, give, give_shared_hosting, mail_field, record_rows,
}

with test_tabs

test "the records are listed, and the mail is found to depend on the website's" {
  tab = begin()
  give_shared_hosting(tab)
  expect record_rows(tab) == [
    "a.test A 192.0.2.10 4 hours",
    "www.a.test CNAME a.test 10 minutes",
    "a.test MX 10 a.test 2 hours",
    "mail.a.test CNAME a.test 1 hour",
  ]
  expect tab.has_text(
    css(".finding.harm"),
    "also the way to incoming mail and the mail apps, which should stay",
  )
}

test "the map draws a link for each record" {
  tab = begin()
  give_shared_hosting(tab)
  expect tab.texts(css(".route")) == [
    "a.test leads to Old server",
    "www.a.test leads to a.test",
    "@a.test leads to a.test",
    "mail.a.test leads to a.test",
  ]
  expect tab.count(css(".map > svg path")) == 4

  // The MX record is in the third row and first column, and a.test in the first row and second.
  expect tab.attribute(css(".map > svg path:nth-of-type(3)"), "d")
    == "M0.78 2.5 H0.78 C0.89 2.5 0.89 0.5 1 0.5"
  expect tab.count(css(".node.old .arrivals [role=img]")) == 4
}

test "a name that points to another is followed, and the page says why it asks" {
  tab = begin()
  tab.click("Next: Records")
  expect not tab.is_visible("Another name")
  give(tab, address_field, "192.0.2.10", "60")
  expect tab.value(address_field) == "" and tab.is_focused(address_field)
  give(tab, alias_field, "edge.b.test", "60")
  expect tab.texts(css("h2")) == ["Where is edge.b.test?"]
  expect tab.texts(css(".asking code")) == ["edge.b.test"]
  expect tab.is_visible("Needed for www.a.test, because www.a.test points here.")
  give(tab, address_field, "198.51.100.1", "60")
  give(tab, mail_field, "5 in", "60")
  expect tab.is_visible("Needed for incoming mail, because the MX record points here.")
}

test "a half-filled record isn't saved, and what was typed is kept" {
  tab = begin()
  tab.click("Next: Records")
  give(tab, address_field, "192.0.2", "60")
  expect tab.texts(role(:alert)) == ["“192.0.2” isn't an IP address."]
  give(tab, address_field, "192.0.2.10", "")
  expect tab.has_text(role(:alert), "Enter the lifetime")
  tab.type("Lifetime (TTL)", "5400")
  expect tab.texts(css("output")) == ["= 1 hour 30 minutes"]
  expect tab.value(address_field) == "192.0.2.10" and tab.texts(css("h2")) == ["Where is a.test?"]
}

test "a record can be corrected, left as it was, or asked for again" {
  tab = begin()
  give_shared_hosting(tab)
  tab.click("Correct MX of a.test")
  expect tab.value(mail_field) == "10 a.test"
  tab.click("Correct mail.a.test")
  expect (tab.value(alias_field), tab.value("Lifetime (TTL)")) == ("a.test", "3600")
  tab.click("An address")
  give(tab, address_field, "192.0.2.10, 2001:db8::1", "60")
  expect record_rows(tab)[3] == "mail.a.test A + AAAA 192.0.2.10, 2001:db8::1 1 minute"

  tab.click("Correct a.test")
  tab.type(address_field, "192.0.2.99")
  tab.click("Cancel")
  expect record_rows(tab)[0] == "a.test A 192.0.2.10 4 hours"
  tab.click("Forget www.a.test")
  expect tab.texts(css("h2")) == ["Where is www.a.test?"]
}

test "a loop of names is reported" {
  tab = begin()
  give_shared_hosting(tab)
  tab.click("Correct www.a.test")
  give(tab, alias_field, "www", "60")
  expect tab.has_text(css(".blocked"), "A lookup for www.a.test leads nowhere")
}

test "mail apps that use the website's own name can't stay behind" {
  tab = begin()
  tab.type("Server name in the mail apps", "@")
  tab.press("enter")
  expect tab.has_text(css(".blocked"), "a.test is the name for both the website and the mail apps")
  expect not tab.is_visible("Next: Records")
}
