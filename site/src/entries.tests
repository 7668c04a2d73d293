import ./fixtures { ip }

test "a domain is found in whatever the customer calls it" {
  typed = each("Shop.test", " shop.test. ", "https://www.shop.test/menu?a=b@c", "rosa@shop.test")
  expect read_domain(typed) == "shop.test"
}

test "what isn't a domain is refused" {
  expect read_domain(
    each("", "shop", "a..test", "my shop.test", "192.0.2.1", "bäck.test")
  ) fails Mistake { .. }
}

test "names may be short, as a DNS panel shows them" {
  expect read_name("@", "a.test") == "a.test"
  expect read_name("Mail", "a.test") == "mail.a.test"
  expect read_name("MX.b.test.", "a.test") == "mx.b.test"
  expect read_name(each("", ".", "192.0.2.1"), "a.test") fails Mistake { .. }
}

test "several addresses of either kind can be given" {
  expect read_addresses("192.0.2.1, 2001:DB8::1 192.0.2.1") == [ip("192.0.2.1"), ip("2001:db8::1")]
  expect read_addresses(each(" ", "192.0.2", "a.test")) fails Mistake { .. }
}

test "name servers are whole names, however they're spelled" {
  expect read_name_servers("NS1.b.test., ns2.b.test ns1.b.test") == ["ns1.b.test", "ns2.b.test"]
  expect read_name_servers(each("ns1", "ns.b.test 192.0.2.1")) fails Mistake { .. }
}

test "mail hosts have priorities" {
  expect read_mail_hosts("0 @\n\nbackup.b.test.", "a.test")
    == [MailHost { priority: 0, name: "a.test" }, MailHost { priority: 10, name: "backup.b.test" }]
  expect read_mail_hosts(
    each("", "10", "70000 mail", "10 192.0.2.1", "1 2 3"),
    "a.test",
  ) fails Mistake { .. }
}

test "a lifetime is in seconds unless it has units, and is never guessed" {
  expect lifetime(each("5400", "1h30m", "90 min", " 1 Hour 30 minutes")) == 5400
  expect lifetime(
    each("", "auto", "-5", "1.5h", "14 400", "1h30", "9999999999", "1é", "99999999999999999w")
  ) is none
}

test "any lifetime that's spelled out reads back" (seconds: Lifetime) {
  expect lifetime(spell_seconds(seconds)) == seconds
}

test "no typed entry causes a panic" (typed: Text) {
  _ = lifetime(typed)
  _ = read_domain(typed) catch _ { "" }
  _ = read_mail_hosts(typed, "a.test") catch _ { [] }
}

expect spell_seconds(90_061) == "1 day 1 hour 1 minute 1 second"
expect spell_seconds(14_400) == "4 hours"
