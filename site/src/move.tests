import ./dns { host, mail }
import ./fixtures { a, cname, move_of, mx, old_ip, only_website, shared_hosting }

test "the interview follows each name that an answer mentions, and asks about it once" {
  var move = Move("a.test")
  expect move.next_question() == host("a.test")
  move.zone.put(a("a.test", old_ip))
  expect move.next_question() == host("www.a.test")
  move.zone.put(cname("www.a.test", "edge.b.test"))
  expect move.next_question() == host("edge.b.test")
  move.zone.put(cname("edge.b.test", "a.test"))
  expect move.next_question() == mail("a.test")
  move.zone.put(mx("a.test", ["mail.a.test"]))
  move.zone.put(a("mail.a.test", old_ip))
  expect move.next_question() is none
}

test "mail is entangled if it shares a record, and not if it only shares an address" {
  var move = move_of(only_website, shared_hosting())
  expect move.entangled().map(it => it.role) == [:mail, :mail_apps]
  move.zone.put(mx("a.test", ["mail.a.test"]))
  move.zone.put(a("mail.a.test", old_ip))
  expect move.entangled().is_empty()
}
