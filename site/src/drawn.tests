// Moves for tests to draw at random. They use a few names, so that those often point to each other.
import ./dns { Answer, MailHost, Record, host, mail }
import ./fixtures { cname, ip, move_of, mx, old_ip, other_ip, start, with_dns }
import ./move { Fate, Move, Pace }
import ./zone_text

// Every time in a Case is a whole number of minutes.
pub type Minutes = Int where 0 <= it <= 9

pub table Label | name_text: Str {
  apex          | "a.test"
  www           | "www.a.test"
  imap          | "mail.a.test"
  web           | "web.a.test"
  ftp           | "ftp.a.test"
  outside       | "edge.b.test"
}

pub type Target = old_server | other_server | both | alias(Label)
pub data Line { target: Target, lifetime: Minutes }

pub data Case {
  lines: [Line; 6],
  mail_hosts: [Label?; 2],
  // The mail host of lists.a.test, if it has one.
  list_host: Label?,
  mail_lifetime: Minutes,
  fates: [Fate; 4],
  // What's said of the names that turn out to be unmarked.
  marks: [Fate; 3],
  // What's said of the mail hosts that turn out to be asked about.
  keeps: [Bool; 3],
  pace: Pace,
  delays: List<Minutes>,
}

fn answer_for(target: Target) -> Answer {
  match target {
    :old_server => :addresses([ip(old_ip)])
    :other_server => :addresses([ip(other_ip)])
    :both => :addresses([ip(old_ip), ip(other_ip)])
    :alias(other) => :alias(other.name_text)
  }
}

pub fn Case.move(self, extra: [Record] = []) -> Move {
  var records = List<Record>()
  for index, label in Label.all {
    target = @lines[index].target
    is_allowed = label != :apex or target is not :alias(_)
    records.push(Record {
      question: host(label.name_text),
      answer: answer_for(if is_allowed { target } else { :old_server }),
      lifetime: @lines[index].lifetime * 60,
    })
  }

  hosts = @mail_hosts.filter_map(label => label.map(it => MailHost {
    priority: u16(Int(it) % 3 * 10),
    name: it.name_text,
  }))

  answer: Answer = if hosts.is_empty() { :nothing } else { :mail_hosts(hosts) }
  records.push(Record { question: mail("a.test"), answer, lifetime: @mail_lifetime * 60 })

  if @list_host is some(label) {
    records.push(mx("lists.a.test", [label.name_text], lifetime: 180))
  }

  var move = Move { ..move_of(@fates, records), pace: @pace, short_lifetime: 120 }
  for record in extra { move.zone.put(record) }
  move.zone.missing_lifetime = 240
  while move.is_held_up() {
    match move.unasked_hosts().first() {
      some(name) => move.keeps_host[name] = @keeps[move.keeps_host.size % 3]
      none => move.add_service(move.unmarked()[0], @marks[move.services.size % 3])
    }
  }

  move
}

pub fn Case.without_staying(self) -> Case {
  var case = copy self
  for edit fate in case.fates {
    if fate is :staying | :elsewhere { fate = :moving }
  }

  for edit fate in case.marks {
    if fate is :staying | :elsewhere { fate = :unused }
  }

  case
}

// Long enough to span a few minutes, and short enough for a model to try every second.
pub type Seconds = Int where 0 <= it <= 200

// A Case whose times are in seconds, and which may have a wildcard and an hour for the switch.
pub data OddCase {
  case: Case,
  wildcard: Target?,
  // If so, and there's a wildcard, ftp.a.test has no record and web.a.test is an alias of it.
  relies_on_wildcard: Bool,
  lifetimes: [Seconds; 9],
  missing_lifetime: Seconds,
  short_lifetime: Seconds,
  switch_after: Seconds?,
}

pub fn OddCase.move(self) -> Move {
  var extra = List<Record>()
  if @wildcard is some(target) {
    extra.push(Record { question: host("*.a.test"), answer: answer_for(target), lifetime: 0 })
    if @relies_on_wildcard {
      extra.push(Record { question: host("ftp.a.test"), answer: :nothing, lifetime: 0 })
      extra.push(cname("web.a.test", "ftp.a.test"))
    }
  }

  var move = Move {
    ..@case.move(extra: extra),
    short_lifetime: @short_lifetime,
    switch_not_before: @switch_after.map(seconds => start + 3 * seconds),
  }

  move.zone.missing_lifetime = @missing_lifetime
  for index in 0..move.zone.records.size { move.zone.records[index].lifetime = @lifetimes[index] }
  move
}

// The answers for moving the DNS too. The name servers' lifetimes may outlast the rest of a move.
pub data DnsCase { lifetimes: [Seconds; 2], ds_lifetime: Seconds?, has_txt: Bool }

pub fn DnsCase.added_to(self, plain: Move) -> Move {
  var move = with_dns(plain)
  edit answers = move.name_servers
  (answers.zone_lifetime, answers.registry_lifetime) = (5 * @lifetimes[0], 5 * @lifetimes[1])
  (answers.has_ds, answers.ds_lifetime) = (@ds_lifetime is not none, @ds_lifetime)
  if @has_txt {
    move.other_lines.push(zone_text.Line {
      name: "a.test",
      lifetime: 7,
      kind: "TXT",
      value: `"A  b"`,
    })
  }

  move
}
