// Short ways for tests to write records and moves.
import addr { Addr }
import ./dns { Lifetime, MailHost, Record, Zone, host, mail }
import ./move { Fate, Move }
import ./name_servers { NameServers }

pub const old_ip = "192.0.2.10"
pub const new_ip = "203.0.113.80"
pub const mistyped_ip = "203.0.113.99"
pub const other_ip = "198.51.100.25"

// When tests of the rules begin a move. It's a whole minute, so it can be planned a second before.
pub const start = 600_000

pub fn ip(text: Str) -> Addr { addr.parse(text) else panic("not an address") }

pub fn a(name: Str, address: Str, lifetime: Lifetime = 3600) -> Record {
  Record { question: host(name), answer: :addresses([ip(address)]), lifetime }
}

pub fn cname(name: Str, target: Str, lifetime: Lifetime = 3600) -> Record {
  Record { question: host(name), answer: :alias(target), lifetime }
}

pub fn mx(name: Str, targets: [Text], lifetime: Lifetime = 3600) -> Record {
  hosts =
    List.filled_by(targets.size, i => MailHost { priority: u16(10 * (i + 1)), name: targets[i] })
  Record { question: mail(name), answer: :mail_hosts(hosts), lifetime }
}

pub fn no_mx(name: Str) -> Record {
  Record { question: mail(name), answer: :nothing, lifetime: 0 }
}

// A move of a.test with every answer given. The fates are those of the website, www, incoming mail
// and the mail apps.
pub fn move_of(fates: [Fate], records: [Record]) -> Move {
  var move = Move {
    ..Move("a.test"),
    zone: Zone { records, missing_lifetime: 1800 },
    new_addresses: [ip(new_ip)],
    is_dns_in_old_account: false,
  }

  for index, fate in fates { move.services[index].fate = fate }
  move
}

// What shared hosting usually sets up, with everything hanging from one address record.
pub fn shared_hosting() -> List<Record> {
  [
    a("a.test", old_ip, lifetime: 14_400),
    cname("www.a.test", "a.test", lifetime: 600),
    mx("a.test", ["a.test"], lifetime: 7200),
    cname("mail.a.test", "a.test", lifetime: 3600),
  ]
}

// The same hosting, with the mail behind a spam filter that's kept.
pub fn filtered_move(fates: [Fate]) -> Move {
  var move = move_of(fates, shared_hosting() + [a("in.b.test", other_ip)])
  move.zone.put(mx("a.test", ["in.b.test"]))
  move.keeps_host["in.b.test"] = true
  move
}

// The same move, with its DNS leaving the old account, the usual lifetimes and no DS record.
pub fn with_dns(move: Move) -> Move {
  name_servers = NameServers {
    old_names: ["ns.old.test"],
    new_names: ["ns.new.test"],
    has_ds: false,
  }

  Move { ..move, is_dns_in_old_account: true, wants_dns_moved: true, name_servers }
}

pub const only_website: List<Fate> = [:moving, :moving, :staying, :staying]
pub const everything: List<Fate> = [:moving, :moving, :moving, :moving]

// Zones for rosa.test as a hosting panel exports them. The first has just the four usual names.
pub const usual_lines = "$TTL 14400\n@ A 192.0.2.10\n@ MX 0 @\nwww CNAME @\nmail CNAME @\n"
pub const panel_zone = "{usual_lines}smtp CNAME @\nwebmail 86400 A 192.0.2.10\n"

// A whole zone, whose DNS is at the old host.
pub const hosted_zone = """
  $TTL 3600
  @ 86400 NS ns1.oldhost.test.
  @ 86400 NS ns2.oldhost.test.
  @ A 192.0.2.10
  www CNAME @
  mail A 192.0.2.10
  @ MX 10 mail
  @ TXT "v=spf1 +a +mx ~all"
  """

// Here the mail apps have an address of their own, and the MX lines are left to be added.
pub const bare_lines = "$TTL 3600\n@ A 192.0.2.10\nwww CNAME @\nmail A 192.0.2.10\n"
