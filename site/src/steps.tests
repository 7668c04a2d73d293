import ./entries
import ./fixtures {
  a, cname, everything, move_of, mx, new_ip, no_mx, old_ip, only_website, other_ip, shared_hosting,
}
import ./move { Fate }
import ./zone_text

fn edits(move: Move) -> List<(Purpose, Record)> {
  steps_for(move).filter_map(step => step.edit.map(it => (step.purpose, it.after)))
}

fn protections(move: Move) -> List<(Purpose, Record)> {
  edits(move).filter(((purpose, _)) => purpose is :create | :pin | :reroute)
}

test "mail that hangs from the website's record is cut loose before the switch" {
  move = move_of(only_website, shared_hosting())
  expect edits(move) == [
    (:shorten, a("a.test", old_ip, lifetime: 300)),
    (:pin, a("mail.a.test", old_ip, lifetime: 3600)),
    (:reroute, mx("a.test", ["mail.a.test"], lifetime: 7200)),
    (:switch, a("a.test", new_ip, lifetime: 300)),
    (:restore, a("a.test", new_ip, lifetime: 14_400)),
  ]
  expect steps_for(move).last()?.purpose == :retire
}

test "when everything moves, one record is switched and the account is closed" {
  steps = steps_for(move_of(everything, shared_hosting()))
  expect steps.map(it => it.purpose)
    == [:shorten, :ready, :switch, :collect, :restore, :close_account]
}

test "a domain with no MX record gets one, which points to a new name" {
  records = [a("a.test", old_ip), no_mx("a.test"), a("mx.a.test", other_ip)]
  expect protections(move_of([:moving, :unused, :staying, :unused], records))
    == [(:create, a("mx2.a.test", old_ip)), (:reroute, mx("a.test", ["mx2.a.test"]))]
}

test "a backup mail host is kept, and an alias in the MX is pinned where it is" {
  records = [
    a("a.test", old_ip),
    mx("a.test", ["in.a.test", "backup.b.test"]),
    cname("in.a.test", "a.test"),
    a("backup.b.test", other_ip),
  ]
  expect protections(move_of([:moving, :unused, :staying, :unused], records))
    == [(:pin, a("in.a.test", old_ip))]
}

test "staying mail keeps the order of its hosts when its MX record is changed" {
  (given, kept) = each(
    (["a.test", "backup.b.test"], ["mail.a.test", "backup.b.test"]),
    (["backup.b.test", "a.test"], ["backup.b.test", "mail.a.test"]),
  )
  var move = move_of(only_website, shared_hosting() + [a("backup.b.test", other_ip)])
  move.zone.put(mx("a.test", given.map(name => "{name}")))
  expect edits(move).has((:reroute, mx("a.test", kept.map(name => "{name}"))))
}

test "a moving name that follows a pinned alias is switched by itself" {
  var move = move_of(only_website, shared_hosting())
  move.zone.put(cname("www.a.test", "mail.a.test"))
  expect edits(move).has((:switch, a("www.a.test", new_ip, lifetime: 300)))
}

test "mail can move while the website stays" {
  move = move_of([:staying, :staying, :moving, :moving], shared_hosting())
  expect edits(move).filter(((purpose, _)) => purpose is :create | :switch) == [
    (:create, a("mx.a.test", new_ip)),
    (:switch, mx("a.test", ["mx.a.test"], lifetime: 300)),
    (:switch, a("mail.a.test", new_ip, lifetime: 300)),
  ]
}

test "a name that leads through a staying service doesn't follow the website" {
  records = [cname("ftp.a.test", "www.a.test"), cname("pop.a.test", "mail.a.test")]
  move = move_of(only_website, shared_hosting() + records)
  expect followers(move, move.unmarked()) == [host("ftp.a.test")]
}

test "a lifetime that's short already is left alone" {
  move = move_of([:moving, :unused, :unused, :unused], [a("a.test", old_ip, lifetime: 60)])
  expect edits(move) == [(:switch, a("a.test", new_ip, lifetime: 60))]
}

test "somebody else's name is never edited" {
  var move = move_of(everything, shared_hosting() + [a("imap.b.test", old_ip)])
  move.services[3].name = "imap.b.test"
  move.add_service(host("mail.a.test"), :unused)
  expect steps_for(move) fails Obstacle.not_her_name(_)

  move.services[3].fate = :staying
  move.zone.put(cname("imap.b.test", "a.test"))
  expect steps_for(move) fails Obstacle.not_her_name(_)
}

test "mail for a name under the domain is protected or moved like the domain's own" {
  (fate, step) = each(
    (Fate.staying, (Purpose.reroute, mx("lists.a.test", ["mail.a.test"]))),
    (Fate.moving, (Purpose.switch, mx("lists.a.test", ["mx.a.test"], lifetime: 300))),
  )
  target: Text = if fate == :staying { "a.test" } else { "mail.a.test" }
  var move = move_of(only_website, shared_hosting() + [mx("lists.a.test", [target])])
  move.add_service(dns.mail("lists.a.test"), fate)
  expect edits(move).has(step)
}

// Each line is as in "10 mail.a.test".
fn move_with_mx(lines: Str, kept: [Text]) -> Move {
  hosts = entries.read_mail_hosts(lines, "a.test")
  var move = move_of(
    everything,
    shared_hosting()
      + [a("old.b.test", old_ip), a("one.b.test", other_ip), a("two.b.test", "198.51.100.26")],
  )
  move.zone.put(Record { question: dns.mail("a.test"), answer: :mail_hosts(hosts), lifetime: 300 })
  for name in move.unasked_hosts() { move.keeps_host[name] = kept.has(name) }
  move
}

test "a kept host keeps its lines, and the new server takes the best priority of the others" {
  (given, switched) = each(
    ("30 old.b.test, 20 one.b.test, 40 two.b.test", "20 one.b.test, 30 mx.a.test"),
    ("7 mail, 20 one.b.test, 40 two.b.test", "7 mx.a.test, 20 one.b.test"),
    ("0 one.b.test, 9 one.b.test, 5 two.b.test", "0 one.b.test, 5 mx.a.test, 9 one.b.test"),
    ("0 mail, 40 two.b.test", "10 mx.a.test"),
    ("10 mail, 20 one.b.test, 30 @", ""),
  )
  records = edits(move_with_mx(given, ["one.b.test"])).map(it => it.1)
  lines = records.filter(it => it.question.kind == :mail).flat_map(zone_text.lines)
  expect lines.map(line => line.value).join(", ") == switched
}

test "a mail host stops being kept once it shares an address with a moving name" {
  var move = move_with_mx("10 one.b.test", ["one.b.test"])
  move.zone.put(a("one.b.test", old_ip))
  expect steps_for(move).all(step => step.kept_host is none)
  expect edits(move).has((:switch, mx("a.test", ["mx.a.test"], lifetime: 300)))
}

test "mail with no MX record isn't taken from the website's other provider unasked" {
  records = [a("a.test", other_ip), no_mx("a.test"), a("mail.a.test", old_ip)]
  expect steps_for(
    move_of([:elsewhere, :unused, :moving, :moving], records)
  ) fails Obstacle.unasked_hosts(["a.test"])
}
