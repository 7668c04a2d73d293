import ./dns { host, mail }
import ./fixtures { a, cname, ip, mx, new_ip, old_ip }

fn last_visit(history: History, question: Question) -> Instant {
  history.last_arrival(question, [ip(old_ip)])
}

fn shortened_then_switched(switched_at: Instant) -> History {
  History {
    zone: Zone { records: [a("a.test", old_ip, lifetime: 86_400)] },
    changes: [
      Change { at: 1000, record: a("a.test", old_ip, lifetime: 300) },
      Change { at: switched_at, record: a("a.test", new_ip, lifetime: 300) },
    ],
  }
}

test "a shorter lifetime is no help until the previous one has passed" {
  expect last_visit(shortened_then_switched(1600), host("a.test")) == 87_400
  expect last_visit(shortened_then_switched(87_300), host("a.test")) == 87_600
  expect last_visit(shortened_then_switched(90_000), host("a.test")) == 90_300
}

test "an old MX record and a new address can meet in one cache" {
  history = History {
    zone: Zone {
      records: [
        mx("a.test", ["a.test"], lifetime: 7200),
        a("a.test", old_ip, lifetime: 60),
        a("mail.a.test", old_ip),
      ],
    },
    changes: [
      Change { at: 1000, record: mx("a.test", ["mail.a.test"]) },
      Change { at: 2000, record: a("a.test", new_ip) },
    ],
  }

  strays = history.arrivals(:name(mail("a.test"))).filter(it => it.end == :server(ip(new_ip)))
  expect strays.map(it => it.during) == [Period { from: 2000, until: 8200 }]
}

test "an alias that doesn't change adds nothing to the wait" {
  history = History {
    zone: Zone {
      records: [cname("www.a.test", "a.test", lifetime: 86_400), a("a.test", old_ip, lifetime: 60)],
    },
    changes: [Change { at: 1000, record: a("a.test", new_ip) }],
  }

  expect last_visit(history, host("www.a.test")) == 1060
}

test "a record with no lifetime is gone as soon as it's replaced" {
  history = History {
    zone: Zone { records: [a("a.test", old_ip, lifetime: 0)] },
    changes: [Change { at: 1000, record: a("a.test", new_ip) }],
  }

  expect last_visit(history, host("a.test")) == 1000
}
