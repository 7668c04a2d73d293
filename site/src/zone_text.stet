// Records as a zone file or a DNS panel has them, with a line for each value.
import addr { Addr }
import ./dns { Lifetime, Question, Record, Zone }
import ./lists { without_repeats }

pub data Line { name: Text, lifetime: Lifetime, kind: Text, value: Text }

pub fn Line.spelled(self) -> Text { "{@name} {@lifetime} {@kind} {@value}" }

pub fn Line.in_zone_file(self) -> Text { "{@name}. {@lifetime} {@kind} {@file_value()}" }

// What a line says in a copy of the zone, apart from its lifetime.
pub fn Line.meaning(self) -> (Text, Text, Text) { (@name, @kind, @file_value()) }

// As a zone file has it, where a whole name ends in a dot. A line that was kept from a paste has
// those in its value already.
fn Line.file_value(self) -> Text {
  if @kind is "CNAME" | "MX" { return "{@value}." }
  if @kind is "TXT" | "SPF" and is_bare(@value) { quoted(@value) } else { @value }
}

// A panel shows one text with no quotes, where a name server would take each word for a string.
// An escaped quote is a part of the text.
pub fn is_bare(text: Str) -> Bool { not text.replace(`\\`, "").replace(`\"`, "").has('"') }

// The limit is from RFC 1035.
const max_string_bytes = 255

// A text in as many strings as it takes, each of which ends between two letters.
fn quoted(text: Str) -> Text {
  var strings = List<Text>(), string = ""
  for letter in letters_of(text) {
    if string.size + letter.size > max_string_bytes { strings.push(replace(edit string, "")) }
    string.add(letter)
  }

  (strings + [string]).map(it => "\"{it}\"").join(" ")
}

// An escape such as \; or \059 is one letter.
fn letters_of(text: Str) -> List<Text> {
  var letters = List<Text>(), latest = ""
  for next in text.chars {
    is_in_number = latest.starts_with(`\`) and 1 < latest.size < 4 and latest[1].is_digit()
    if not (latest == `\` or (is_in_number and next.is_digit())) {
      letters.push(replace(edit latest, ""))
    }

    latest.push_char(next)
  }

  // A backslash at the very end would escape the closing quote.
  letters + [if latest == `\` { `\\` } else { latest }]
}

pub fn kind_of(address: Addr) -> Str {
  if address is :v4(_) { "A" } else { "AAAA" }
}

pub fn lines(record: Record) -> List<Line> {
  values: List<(Text, Text)> = match record.answer {
    :addresses(addresses) => addresses.map(address => ("{kind_of(address)}", "{address}"))
    :alias(name) => [("CNAME", name)]
    :mail_hosts(hosts) => hosts.map(it => ("MX", "{it.priority} {it.name}"))
    :nothing => []
  }

  // A link may hold a value twice, but a name server never does.
  without_repeats(values).map(((kind, value)) => Line {
    name: record.question.name,
    lifetime: record.lifetime,
    kind,
    value,
  })
}

// Every line that a name server with this zone gives out.
pub fn all_lines(zone: Zone) -> List<Line> {
  claim every line: Line {
    result.has(line) == any question: Question { lines(zone.reply(question)).has(line) }
  }

  zone.given().flat_map(question => lines(zone.reply(question)))
}

// A record's types, as in "A + AAAA".
pub fn kinds(record: Record) -> Text {
  if record.answer == :nothing {
    return if record.question.kind == :mail { "No MX" } else { "No record" }
  }

  without_repeats(lines(record).map(line => line.kind)).join(" + ")
}

// The lines to remove and the lines to add, to turn one record into another.
pub fn difference(before: Record, after: Record) -> (List<Line>, List<Line>) {
  // Only lines that are there are removed, only new ones are added, and that gives just `after`.
  claim every line in result.0 { lines(before).has(line) }
  claim every line in result.1 { not lines(before).has(line) }
  claim every line: Line {
    lines(after).has(line)
      == (result.1.has(line) or (lines(before).has(line) and not result.0.has(line)))
  }

  (old_lines, new_lines) = (lines(before), lines(after))
  (
    old_lines.filter(line => not new_lines.has(line)),
    new_lines.filter(line => not old_lines.has(line)),
  )
}
