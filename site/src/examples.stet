// Calls that support staff really get, with their interviews filled in.
import ./dns { Record }
import ./entries
import ./move { Fate, Move }
import ./zone_file

pub table Example | title: Str                        | summary: Str {
  bakery          | "The mail hangs from the website" | "Shared hosting as it comes. The site moves, the mail stays, and one record leads to both."
  vet             | "Everything moves"                | "Day-long lifetimes and a forgotten IPv6 address. When can the old account close?"
  potter          | "There's no MX record"            | "Mail has only ever arrived by falling back on the website's address."
  choir           | "The mail is elsewhere"           | "A chain of aliases leads through the old host's own names, and mail is with a provider."
}

pub fn Example.move(self) -> Move {
  match self {
    :bakery => answered("rosa.example", "Rosa", [:staying, :staying], """
      $TTL 4h
      @ A 192.0.2.10
      www CNAME @
      @ 2h MX 10 @
      mail 1h CNAME @
      """)
    :vet => answered("harborvet.example", "Dr. Okafor", [:moving, :moving], """
      $TTL 1d
      @ A 192.0.2.44
      @ AAAA 2001:db8::44
      www CNAME @
      @ MX 10 mail
      mail 4h A 192.0.2.44
      """)
    :potter => {
      var move = answered("kiln.example", "Mei", [:staying, :unused], """
        @ 1h SOA ns.host.example. root.host.example. 1 1h 15m 1w 3h
        @ 1h A 192.0.2.71
        www 1h A 192.0.2.71
        """)
      move.zone.put(Record { question: dns.mail(move.domain), answer: :nothing, lifetime: 0 })
      move
    }
    :choir => answered("choir.example", "Ingrid", [:elsewhere, :unused], """
      @ 1h A 192.0.2.9
      www 12h CNAME sites.host.example.
      sites.host.example. 5m CNAME web9.host.example.
      web9.host.example. 5m A 192.0.2.9
      @ 1h MX 10 in.post.example.
      in.post.example. 5m A 198.51.100.25
      """)
  }
}

// The website moves in all of them. `mail_fates` are those of incoming mail and of the mail apps.
fn answered(domain: Str, customer: Str, mail_fates: [Fate; 2], zone: Str) -> Move {
  var move = Move { ..Move(domain), customer, is_dns_in_old_account: false }
  for edit service in move.services {
    if service.role == :mail { service.fate = mail_fates[0] }
    if service.role == :mail_apps { service.fate = mail_fates[1] }
  }

  {
    move.new_addresses = entries.read_addresses("203.0.113.80")
    zone_file.read(zone, domain).add_to(edit move)
  } catch _ {
    panic("an example can't be read")
  }

  move
}
