// Short ways for tests to write records.
import addr { Addr }
import ./dns { Lifetime, MailHost, Record, host, mail }

pub const old_ip = "192.0.2.10"
pub const new_ip = "203.0.113.80"
pub const other_ip = "198.51.100.25"

pub fn ip(text: Str) -> Addr { addr.parse(text) else panic("not an address") }

pub fn a(name: Str, address: Str, lifetime: Lifetime = 3600) -> Record {
  Record { question: host(name), answer: :addresses([ip(address)]), lifetime }
}

pub fn cname(name: Str, target: Str, lifetime: Lifetime = 3600) -> Record {
  Record { question: host(name), answer: :alias(target), lifetime }
}

pub fn mx(name: Str, targets: [Text], lifetime: Lifetime = 3600) -> Record {
  hosts =
    List.filled_by(targets.size, i => MailHost { priority: u16(10 * (i + 1)), name: targets[i] })
  Record { question: mail(name), answer: :mail_hosts(hosts), lifetime }
}

pub fn no_mx(name: Str) -> Record {
  Record { question: mail(name), answer: :nothing, lifetime: 0 }
}
