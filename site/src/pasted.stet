// What a paste held, and how that's merged with what a move already knows.
import addr { Addr }
import ./dns { Answer, Lifetime, Question, Record, Zone }
import ./entries { Mistake }
import ./lists { without_repeats }
import ./move { Move }
import ./zone_text { Line, kind_of }

// `missing_lifetime` is known only if the text has the domain's own SOA record.
pub data Pasted {
  records: List<Record>,
  missing_lifetime: Lifetime?,
  has_automatic_lifetime: Bool = false,
  other_lines: List<Line> = [],
  // From the domain's own NS lines.
  name_servers: List<Text> = [],
  name_server_lifetime: Lifetime? = none,
}

// dig prints one type at a time, so addresses of the other type are kept. So is a longer lifetime,
// since copies that were given out with it may still be in caches.
fn updated(known: Record, pasted: Record) -> Record {
  answer: Answer = match (known.answer, pasted.answer) {
    (:addresses(earlier), :addresses(given)) =>
      :addresses(earlier.filter(it => given.all(other => kind_of(other) != kind_of(it))) + given)
    else => pasted.answer
  }

  Record { ..pasted, answer, lifetime: max(known.lifetime, pasted.lifetime) }
}

spec fn known_lifetime(zone: Zone, question: Question) -> Int {
  zone.get(question)?.lifetime else 0
}

spec fn has_address(zone: Zone, question: Question, address: Addr) -> Bool {
  zone.get(question)?.answer is some(:addresses(addresses)) and addresses.has(address)
}

// A lines say nothing about a name's AAAA lines, and the other way round.
spec fn is_silent_on(answer: Answer, address: Addr) -> Bool {
  answer is :addresses(given) and every other in given { (other is :v4(_)) != (address is :v4(_)) }
}

// How long "no such record" is remembered, if that has been pasted or typed.
spec fn given_missing_lifetime(move: Move) -> Int? {
  if move.is_missing_lifetime_assumed { none } else { move.zone.missing_lifetime }
}

fn Pasted.replaces(self, line: Line) -> Bool {
  claim result
    == any pasted in @other_lines { pasted.name == line.name and pasted.kind == line.kind }

  @other_lines.any(it => it.name == line.name and it.kind == line.kind)
}

// The lines are as a zone file has them, so that they can be pasted from the message.
fn would_drop(lines: [Line]) -> Mistake {
  shown = without_repeats(lines.map(line => line.in_zone_file())).join("\n")
  Mistake {
    message: "That would drop these lines from the copy of the zone. Paste each one too, or remove it first on the Records stage.\n{shown}",
  }
}

pub fn Pasted.add_to(self, edit move: Move) {
  // Nobody can tell whether a line was meant to go, so a paste that would drop one changes nothing.
  claim fails == any line in old move.other_lines {
    @replaces(line) and every pasted in @other_lines { pasted.meaning() != line.meaning() }
  }

  claim if fails { identical(move, old move) }

  // No paste makes the plan forget how long a copy may last, or an address that it's silent on.
  claim every question: Question {
    known_lifetime(old move.zone, question) <= known_lifetime(move.zone, question)
  }

  claim every question: Question {
    every address: Addr {
      if has_address(old move.zone, question, address)
          and not has_address(move.zone, question, address) {
        any record in @records {
          record.question == question and not is_silent_on(record.answer, address)
        }
      }
    }
  }

  // Nor how long "no such record" may be remembered. Only the day that's assumed can be lowered.
  claim if succeeds and given_missing_lifetime(old move) is some(earlier) {
    given_missing_lifetime(move) == max(earlier, @missing_lifetime else 0)
  } else if succeeds {
    (given_missing_lifetime(move) is none) == (@missing_lifetime is none)
      and move.zone.missing_lifetime == (@missing_lifetime else old move.zone.missing_lifetime)
  }

  // Each of its other lines is kept, in place of the known ones of its name and type.
  claim if succeeds {
    every line: Line {
      move.other_lines.has(line)
        == (@other_lines.has(line) or ((old move.other_lines).has(line) and not @replaces(line)))
    }
  }

  // The copy of the zone loses nothing that it had.
  claim every line in old move.other_lines {
    move.other_lines.has(line) or any kept in move.other_lines { kept.meaning() == line.meaning() }
  }

  // Caches may still hold NS lines that had a longer lifetime.
  claim (old move.name_servers.zone_lifetime else 0) <= (move.name_servers.zone_lifetime else 0)

  meanings = @other_lines.map(line => line.meaning())
  dropped = move.other_lines.filter(line => @replaces(line) and not meanings.has(line.meaning()))
  if not dropped.is_empty() { fail would_drop(dropped) }

  for record in @records {
    move.zone.put(updated(move.zone.get(record.question) else record, record))
  }

  if @missing_lifetime is some(lifetime) {
    earlier = if move.is_missing_lifetime_assumed { 0 } else { move.zone.missing_lifetime }
    move.give_missing_lifetime(max(earlier, lifetime))
  }

  move.other_lines.retain(line => not @replaces(line))
  move.other_lines.extend(@other_lines)

  edit known = move.name_servers
  if not @name_servers.is_empty() { known.old_names = copy @name_servers }
  if @name_server_lifetime is some(lifetime) {
    known.zone_lifetime = max(known.zone_lifetime else 0, lifetime)
  }
}
