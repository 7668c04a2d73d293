import ../dns { Record, host }
import ../fixtures { cname, everything, move_of, mx, shared_hosting }

test "a name isn't followed if its way ends at an outside name whose record wasn't given" {
  records = [
    cname("blog.a.test", "s1.b.test"),
    cname("news.a.test", "blog.a.test"),
    mx("lists.a.test", ["a.test", "edge.b.test"]),
    cname("edge.b.test", "s2.b.test"),
    cname("*.shop.a.test", "s1.b.test"),
    cname("cart.a.test", "eu.shop.a.test"),
    cname("my_app.a.test", "s1.b.test"),
  ]
  move = move_of(everything, shared_hosting() + records)
  expect move.not_followed() == records.map(it => it.question).filter(it => move.owns(it.name))
  expect move.missing_records() == [host("s1.b.test"), host("s2.b.test")]
}

test "listed names, settings and what's known to lead nowhere never count as not followed" {
  var move = move_of([:moving, :unused, :moving, :moving], shared_hosting())
  for record in [
    cname("www.a.test", "s1.b.test"),
    cname("_dmarc.a.test", "s1.b.test"),
    cname("s1._domainkey.a.test", "s1.b.test"),
    cname("gone.a.test", "nothing.a.test"),
    cname("blog.a.test", "s2.b.test"),
    Record { question: host("s2.b.test"), answer: :nothing, lifetime: 0 },
  ] {
    move.zone.put(record)
  }

  expect move.not_followed().is_empty() and move.missing_records().is_empty()
}
