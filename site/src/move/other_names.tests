import ../dns { host, mail }
import ../fixtures {
  a, cname, everything, move_of, mx, no_mx, old_ip, only_website, other_ip, shared_hosting,
}

test "other names that lead to the old server are noticed" {
  records = shared_hosting() + [cname("ftp.a.test", "a.test"), a("shop.a.test", other_ip)]
  expect move_of(everything, records).unmarked() == [host("ftp.a.test")]
}

test "a name isn't unmarked if it's on the list, is on the way of what stays, or is somebody else's" {
  var move = move_of([:moving, :unused, :staying, :moving], shared_hosting())
  for record in [
    mx("a.test", ["in.a.test"]),
    a("in.a.test", old_ip),
    a("edge.b.test", old_ip),
    cname("gone.a.test", "nothing.a.test"),
    no_mx("lists.a.test"),
  ] {
    move.zone.put(record)
  }

  expect move.unmarked().is_empty()
  expect move.not_looked_after() == [host("www.a.test")]
}

test "a name that a moving service passes through is unmarked unless it will follow a moving name" {
  (web, is_unmarked) = each(
    (a("web.a.test", old_ip), true),
    (cname("web.a.test", "a.test"), false),
    (cname("web.a.test", "edge.b.test"), false),
    // The mail apps are cut loose, and take this name with them.
    (cname("web.a.test", "mail.a.test"), true),
  )
  var move = move_of(only_website, shared_hosting() + [web, cname("edge.b.test", "a.test")])
  move.zone.put(cname("www.a.test", "web.a.test"))
  expect move.unmarked() == if is_unmarked { [host("web.a.test")] } else { [] }
}

test "a name is unmarked if a staying service reaches it only by way of a moving name" {
  var move = move_of(only_website, shared_hosting() + [a("web.a.test", old_ip)])
  move.zone.put(cname("www.a.test", "web.a.test"))
  move.zone.put(cname("mail.a.test", "www.a.test"))
  expect move.unmarked() == [host("web.a.test")]
}

test "a name is unmarked however it leads to the old server" {
  records = [
    a("edge.b.test", old_ip),
    cname("blog.a.test", "edge.b.test"),
    mx("www.a.test", ["backup.b.test", "mail.a.test"]),
  ]
  expect move_of(everything, shared_hosting() + records).unmarked()
    == [host("blog.a.test"), mail("www.a.test")]
}

test "a later answer can make a name unmarked" {
  var move = move_of(everything, shared_hosting() + [a("shop.a.test", other_ip)])
  move.check_answers()
  move.rename_mail_apps("a.test")
  expect move.check_answers() fails :unmarked(_)
  move.add_service(host("mail.a.test"), :unused)
  move.check_answers()
  move.zone.put(a("www.a.test", other_ip))
  expect move.unmarked() == [host("shop.a.test")]
}
