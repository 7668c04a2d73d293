import ./dns { Record, host, mail }
import ./fixtures {
  a, cname, everything, ip, move_of, mx, no_mx, old_ip, only_website, other_ip, shared_hosting,
}

test "the interview follows each name that an answer mentions, and asks about it once" {
  var move = Move("a.test")
  expect move.next_question() == host("a.test")
  move.zone.put(a("a.test", old_ip))
  expect move.next_question() == host("www.a.test")
  move.zone.put(cname("www.a.test", "edge.b.test"))
  expect move.next_question() == host("edge.b.test")
  move.zone.put(cname("edge.b.test", "a.test"))
  expect move.next_question() == mail("a.test")
  move.zone.put(mx("a.test", ["mail.a.test"]))
  move.zone.put(a("mail.a.test", old_ip))
  expect move.next_question() is none
}

test "mail is entangled if it shares a record, and not if it only shares an address" {
  var move = move_of(only_website, shared_hosting())
  expect move.entangled().map(it => it.role) == [:mail, :mail_apps]
  move.zone.put(mx("a.test", ["mail.a.test"]))
  move.zone.put(a("mail.a.test", old_ip))
  expect move.entangled().is_empty()
}

test "the account can close only if nothing is left in it" {
  var move = move_of(everything, shared_hosting())
  expect move.can_close_old_account()
  move.is_dns_in_old_account = true
  expect not move.can_close_old_account()
}

test "the records outweigh a belief that the mail is hosted elsewhere" {
  var move = move_of([:moving, :moving, :elsewhere, :unused], shared_hosting())
  expect not move.can_close_old_account()
  move.zone.put(mx("a.test", ["in.b.test"]))
  move.zone.put(a("in.b.test", other_ip))
  expect move.can_close_old_account()
  move.services[2].fate = :staying
  expect not move.can_close_old_account()
}

test "other names that lead to the old server are noticed" {
  records = shared_hosting() + [cname("ftp.a.test", "a.test"), a("shop.a.test", other_ip)]
  expect move_of(everything, records).unmarked() == [host("ftp.a.test")]
}

test "a name isn't unmarked if it's on the list, is on the way of what stays, or is somebody else's" {
  var move = move_of([:moving, :unused, :staying, :moving], shared_hosting())
  for record in [
    mx("a.test", ["in.a.test"]),
    a("in.a.test", old_ip),
    a("edge.b.test", old_ip),
    cname("gone.a.test", "nothing.a.test"),
    no_mx("lists.a.test"),
  ] {
    move.zone.put(record)
  }

  expect move.unmarked().is_empty()
  expect move.untended() == [host("www.a.test")]
}

test "a name that a moving service passes through is unmarked unless it will follow a moving name" {
  (web, is_unmarked) = each(
    (a("web.a.test", old_ip), true),
    (cname("web.a.test", "a.test"), false),
    (cname("web.a.test", "edge.b.test"), false),
    // The mail apps are cut loose, and take this name with them.
    (cname("web.a.test", "mail.a.test"), true),
  )
  var move = move_of(only_website, shared_hosting() + [web, cname("edge.b.test", "a.test")])
  move.zone.put(cname("www.a.test", "web.a.test"))
  expect move.unmarked() == if is_unmarked { [host("web.a.test")] } else { [] }
}

test "so is one that a staying service reaches only by way of a moving name" {
  var move = move_of(only_website, shared_hosting() + [a("web.a.test", old_ip)])
  move.zone.put(cname("www.a.test", "web.a.test"))
  move.zone.put(cname("mail.a.test", "www.a.test"))
  expect move.unmarked() == [host("web.a.test")]
}

test "a name is unmarked however it leads to the old server" {
  records = [
    a("edge.b.test", old_ip),
    cname("blog.a.test", "edge.b.test"),
    mx("www.a.test", ["backup.b.test", "mail.a.test"]),
  ]
  expect move_of(everything, shared_hosting() + records).unmarked()
    == [host("blog.a.test"), mail("www.a.test")]
}

test "a later answer can make a name unmarked" {
  var move = move_of(everything, shared_hosting() + [a("shop.a.test", other_ip)])
  move.check_answers()
  move.rename_mail_apps("a.test")
  expect move.check_answers() fails :unmarked(_)
  move.add_service(host("mail.a.test"), :unused)
  move.check_answers()
  move.zone.put(a("www.a.test", other_ip))
  expect move.unmarked() == [host("shop.a.test")]
}

test "gaps and contradictions are obstacles" {
  good = move_of(only_website, shared_hosting())
  good.check_answers()
  expect move_of([:staying, :staying], shared_hosting()).check_answers() fails :nothing_moves
  expect move_of(only_website, []).check_answers() fails :unanswered(_)
  expect Move { ..good, new_addresses: [] }.check_answers() fails :no_new_address
  expect Move { ..good, new_addresses: [ip(old_ip)] }.check_answers() fails :already_there(_)
  expect Move { ..good, is_dns_in_old_account: none }.check_answers() fails :dns_host_unknown

  var looped = copy good
  looped.zone.put(cname("www.a.test", "www.a.test"))
  expect looped.check_answers() fails :dead_end(Service { role: :www, .. })

  var shared = copy good
  shared.services[3].name = "a.test"
  expect shared.check_answers() fails :shared_name(Service { role: :mail_apps, .. }, _)
}

test "a name isn't followed if its way ends at an outside name whose record wasn't given" {
  records = [
    cname("blog.a.test", "s1.b.test"),
    cname("news.a.test", "blog.a.test"),
    mx("lists.a.test", ["a.test", "edge.b.test"]),
    cname("edge.b.test", "s2.b.test"),
    cname("*.shop.a.test", "s1.b.test"),
    cname("cart.a.test", "eu.shop.a.test"),
    cname("my_app.a.test", "s1.b.test"),
  ]
  move = move_of(everything, shared_hosting() + records)
  expect move.not_followed() == records.map(it => it.question).filter(it => move.owns(it.name))
  expect move.missing_records() == [host("s1.b.test"), host("s2.b.test")]
}

test "that leaves out listed names, settings, and what's known to lead nowhere" {
  var move = move_of([:moving, :unused, :moving, :moving], shared_hosting())
  for record in [
    cname("www.a.test", "s1.b.test"),
    cname("_dmarc.a.test", "s1.b.test"),
    cname("s1._domainkey.a.test", "s1.b.test"),
    cname("gone.a.test", "nothing.a.test"),
    cname("blog.a.test", "s2.b.test"),
    Record { question: host("s2.b.test"), answer: :nothing, lifetime: 0 },
  ] {
    move.zone.put(record)
  }

  expect move.not_followed().is_empty() and move.missing_records().is_empty()
}
