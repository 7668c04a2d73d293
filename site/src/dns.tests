import ./fixtures { a, cname, ip, mx, no_mx, old_ip, other_ip }

test "a lookup follows names that point to other names" {
  zone = Zone {
    records: [
      mx("a.test", ["mail.a.test", "backup.b.test"]),
      cname("mail.a.test", "a.test"),
      a("a.test", old_ip),
      a("backup.b.test", other_ip),
    ],
  }

  expect zone.addresses(mail("a.test")) == [ip(old_ip), ip(other_ip)]
  expect zone.trail(host("mail.a.test"))
    == [:name(host("mail.a.test")), :name(host("a.test")), :server(ip(old_ip))]
}

test "with no MX record, mail goes to the domain's own address" {
  zone = Zone { records: [no_mx("a.test"), a("a.test", old_ip)], missing_lifetime: 600 }
  expect zone.addresses(mail("a.test")) == [ip(old_ip)]
  expect zone.reply(mail("a.test")).lifetime == 600
}

test "a loop and a missing name both end nowhere" {
  zone = Zone { records: [cname("x.test", "y.test"), cname("y.test", "x.test")] }
  expect zone.ends(:name(host("x.test"))) == [:nowhere]
  expect zone.trail(host("x.test")) == [:name(host("x.test")), :name(host("y.test"))]
  expect zone.ends(:name(host("z.test"))) == [:nowhere]
}

test "a new answer replaces the old one, and leaves the name's mail alone" {
  var zone = Zone { records: [a("a.test", old_ip), no_mx("a.test")] }
  zone.put(a("a.test", other_ip))
  expect zone.records == [a("a.test", other_ip), no_mx("a.test")]
  zone.forget(host("a.test"))
  expect zone.records == [no_mx("a.test")]
}

expect is_within("a.test", "a.test") and is_within("www.a.test", "a.test")
expect not is_within("banana.test", "a.test")

test "a wildcard answers for the names under it that don't exist, unless a nearer name does" {
  zone = Zone {
    records: [
      a("*.a.test", old_ip),
      a("*.shop.a.test", other_ip),
      a("x.blog.a.test", old_ip),
      mx("lists.a.test", ["a.test"]),
    ],
  }

  (name, wildcard) = each(
    ("ftp.a.test", "*.a.test"),
    ("x.ftp.a.test", "*.a.test"),
    ("x.shop.a.test", "*.shop.a.test"),
    ("y.blog.a.test", ""),
    ("blog.a.test", ""),
    ("lists.a.test", ""),
    ("ftp.b.test", ""),
  )
  expect (zone.wildcard_for(host(name))?.question.name else "") == wildcard
}
