// Reads a zone file (RFC 1035), or what dig prints.
import addr { Addr }
import ./dns { Answer, Lifetime, MailHost, Question, Record, Zone }
import ./entries { Mistake }
import ./lists { without_repeats }
import ./move { Move }
import ./zone_text { Line, kind_of }

const followed_kinds: List<Text> = ["a", "aaaa", "cname", "mx"]

// A move doesn't follow these, but a copy of the zone needs them.
const kept_kinds: List<Text> = [
  "ns", "txt", "spf", "srv", "caa", "ptr", "naptr", "sshfp", "tlsa", "hinfo", "loc",
]

// A new DNS makes its own. Any other word is refused, so that a line in some other layout isn't
// lost unnoticed.
const skipped_kinds: List<Text> = [
  "soa", "ds", "cds", "dnskey", "cdnskey", "rrsig", "nsec", "nsec3", "nsec3param",
]

const known_kinds: List<Text> = followed_kinds + kept_kinds + skipped_kinds

// If a type's value ends in a name, how many words it has.
table words_up_to_name(kind: Str) -> Size? {
  "ns" or "ptr" => 1
  "srv"         => 4
  "naptr"       => 6
  else          => none
}

// A panel's export may write a lifetime of 1 for "Auto", which is 5 minutes.
const automatic_lifetime = 300

// One entry, which parentheses may spread over several lines. Its words are as they were written.
data Statement {
  line_number: Int,
  is_indented: Bool,
  words: List<Text>,
  is_cut_short: Bool,
  // How many of its words come before its last comment, which is 0 if it has none.
  commented_words: Size,
}

// A line's words and parentheses, up to its comment. Quoted text stays in one word, and may hold a
// semicolon or a parenthesis. It's cut short if the comment begins right after text with no quotes.
data Scanned { words: List<Text>, has_comment: Bool, is_cut_short: Bool }

fn scan(line: Str) -> Scanned {
  var words = List<Text>(), word = "", is_quoted = false, is_escaped = false, has_comment = false
  for letter in line.chars {
    if is_quoted or is_escaped or not (letter.is_space() or letter is ';' | '(' | ')') {
      word.push_char(letter)
    } else if letter == ';' {
      has_comment = true
      break
    } else {
      words.extend([replace(edit word, ""), if letter.is_space() { "" } else { "{letter}" }])
    }

    if letter == '"' and not is_escaped { is_quoted = not is_quoted }
    is_escaped = letter == '\\' and not is_escaped
  }

  if is_quoted { fail Mistake { message: "A quote is never closed." } }
  is_cut_short = has_comment and not word.is_empty() and not word.ends_with(`"`)
  Scanned { words: (words + [word]).filter(it => not it.is_empty()), has_comment, is_cut_short }
}

fn on_line(number: Int, mistake: Mistake) -> Mistake {
  Mistake { message: "Line {number}: {mistake.message}" }
}

fn statements(text: Str) -> List<Statement> {
  var found = List<Statement>(), is_open = false
  for index, line in text.lines() {
    scanned = scan(line) catch mistake { fail on_line(index + 1, mistake) }

    // Parentheses don't nest, so the one that's open was never closed.
    if is_open and scanned.words.has("(") { break }
    words = scanned.words.filter(word => word != "(" and word != ")")
    if is_open and not found.is_empty() {
      edit latest = found[found.size - 1]
      latest.words.extend(words)
      latest.is_cut_short = latest.is_cut_short or scanned.is_cut_short
      if scanned.has_comment { latest.commented_words = latest.words.size }
    } else if not words.is_empty() {
      found.push(Statement {
        line_number: index + 1,
        is_indented: line.chars.first()?.is_space() == true,
        words,
        is_cut_short: scanned.is_cut_short,
        commented_words: if scanned.has_comment { words.size } else { 0 },
      })
    }

    is_open = (is_open or scanned.words.has("(")) and not scanned.words.has(")")
  }

  if is_open { fail Mistake { message: "A parenthesis is never closed." } }
  found
}

type Reader {
  domain: Text,
  origin: Text,
  // The name of the entry before, which an indented one shares.
  owner: Text,
  // The names that have a record anywhere in the text.
  names: List<Text>,
  default_lifetime: Lifetime? = none,
  // The last lifetime that an entry gave for itself.
  latest_lifetime: Lifetime? = none,
  missing_lifetime: Lifetime? = none,
  wildcard_lifetime: Lifetime = 0,
  has_automatic_lifetime: Bool = false,
  zone: Zone = Zone {},
  other_lines: List<Line> = [],
  name_servers: List<Text> = [],
  name_server_lifetime: Lifetime? = none,
}

// Panels often leave off the final dot, so a name that ends in the domain is taken to be whole.
fn Reader.whole_name(self, word: Str) -> Text {
  if word == "@" { return @origin }
  if word.strip_suffix(".") is some(name) { return name }
  if dns.is_within(word, @domain) { word } else { "{word}.{@origin}" }
}

// A name that's pointed to, and has a dot but no final one, may be short or whole: a zone file
// means the first, and a panel the second. It's short if that gives a name which has a record here.
fn Reader.target(self, word: Str) -> Text {
  name = @whole_name(word)
  if @names.has(name) { name } else { word }
}

fn Reader.read(edit self, statement: Statement) {
  match statement.words.map(word => word.lower_ascii()) {
    ["$ttl", value] => @default_lifetime = entries.read_lifetime(value)
    ["$origin", name] => @origin = @whole_name(name)
    ["in", kind, ..] if not statement.is_indented and known_kinds.has(kind) => fail Mistake {
      message: "It begins with IN, so it may have lost its indent. Indent it, or give its name in full.",
    }
    [first, ..] if not statement.is_indented or first.has('.') or first == "@" => {
      @owner = @whole_name(first)
      @read_entry(statement, 1)
    }
    else => @read_entry(statement, 0)
  }
}

// Where the type is, after the lifetime and the class if there are any.
fn find_kind(words: [Text]) -> Size? {
  words.find_where(word => word != "in" and not word[0].is_digit())
}

// Whether these words would make a record that a move follows, or one with quoted text, if they
// came after a name.
fn Reader.is_record(self, words: [Text]) -> Bool {
  at = find_kind(words) else return false
  if kept_kinds.has(words[at]) and words.any(word => word.starts_with(`"`)) { return true }
  _ = @answer(words[at], words[at + 1..]) catch _ { return false }
  true
}

// `start` is the first word after the name.
fn Reader.read_entry(edit self, statement: Statement, start: Size) {
  written = statement.words[start..]
  words = written.map(word => word.lower_ascii())
  at = find_kind(words) else fail not_a_record()
  (kind, values) = (words[at], words[at + 1..])
  stated: Lifetime? = match words[..at].filter(word => word != "in") {
    [word] => entries.read_lifetime(word)
    [] => none
    else => fail not_a_record()
  }

  if stated is not none { @latest_lifetime = stated }
  given = if stated is none { @default_lifetime } else { stated }

  // dig may print the SOA record of another zone, which says nothing about the customer's names.
  if kind == "soa" and @owner == @domain {
    @missing_lifetime = max(@missing_lifetime else 0, entries.read_lifetime(values.last() else ""))
  }

  if followed_kinds.has(kind) {
    lifetime = @meant_lifetime(given)
    if @owner.starts_with("*.") { @wildcard_lifetime = max(@wildcard_lifetime, lifetime) }
    return @add(@owner_name(), @answer(kind, values), lifetime)
  }

  // What looks like a type may be an indented name, such as "srv".
  if not known_kinds.has(kind) or @is_record(values) { fail not_a_record() }
  if skipped_kinds.has(kind) or not dns.is_within(@owner, @domain) { return }
  if kind == "ns" and @owner == @domain { return @add_name_server(values, given) }
  if statement.is_cut_short and kind is "txt" | "spf" | "caa" { fail needs_quotes() }

  // No wait counts on such a line's lifetime, so it may be the one above (RFC 1035).
  lifetime = @meant_lifetime(if given is none { @latest_lifetime } else { given })
  value = @kept_value(kind, written[at + 1..])
  line = Line { name: @owner_name(), lifetime, kind: kind.upper_ascii(), value }

  // What looks like a comment may be the rest of the text, even after a space.
  if line.is_bare_text() and statement.commented_words > start + at + 1 { fail needs_quotes() }
  @other_lines.push(line)
}

// If the line has no lifetime, the interview's usual one is safer than that of the line above.
fn Reader.add_name_server(edit self, values: [Text], given: Lifetime?) {
  [name] = values else fail not_a_record()
  @name_servers.push(@pointed_name(name))
  if given is none { return }
  lifetime = @meant_lifetime(given)
  @name_server_lifetime = max(@name_server_lifetime else 0, lifetime)
}

fn Reader.meant_lifetime(edit self, given: Lifetime?) -> Lifetime {
  seconds = given
    else fail Mistake { message: "It has no lifetime, and there's no $TTL line above it." }
  if seconds != 1 { return seconds }
  @has_automatic_lifetime = true
  automatic_lifetime
}

// A value as it was written, except that a name in it is made whole. A lone dot means none.
fn Reader.kept_value(self, kind: Str, values: [Text]) -> Text {
  last = values.last() else fail not_a_record()
  count = words_up_to_name(kind) else return values.join(" ")
  if values.size != count { fail not_a_record() }
  name = if last == "." { "" } else { @pointed_name(last.lower_ascii()) }
  (values[..count - 1] + ["{name}."]).join(" ")
}

fn Reader.pointed_name(self, word: Str) -> Text { entries.read_name(@target(word), @origin) }

// A wildcard is kept as one name, and doesn't answer for any other.
fn Reader.owner_name(self) -> Text {
  parent = @owner.strip_prefix("*.") else return entries.read_name(@owner, @domain)
  "*.{entries.full_name(parent) else fail not_a_record()}"
}

fn not_a_record() -> Mistake {
  Mistake { message: "It should have a name, a lifetime, a type and a value, in that order." }
}

fn needs_quotes() -> Mistake {
  Mistake { message: "Put its text in quotes, since a semicolon begins a comment." }
}

// Quoted text means nothing in these types.
fn Reader.answer(self, kind: Str, words: [Text]) -> Answer {
  values = words.filter(word => not word.starts_with(`"`))
  match (kind, values) {
    ("a" | "aaaa", _) => :addresses(entries.read_addresses(values.join(" ")))
    ("cname", [name]) => :alias(@pointed_name(name))
    ("mx", [name]) => :mail_hosts(entries.read_mail_hosts(@target(name), @origin))
    ("mx", [priority, name]) =>
      :mail_hosts(entries.read_mail_hosts("{priority} {@target(name)}", @origin))
    else => fail not_a_record()
  }
}

// Lines for the same name become one record, which has the longest of their lifetimes.
fn Reader.add(edit self, name: Str, answer: Answer, lifetime: Lifetime) {
  if answer is :alias(_) and name == @domain {
    fail Mistake {
      message: "A domain's own name can't be a CNAME. Give the addresses that it leads to.",
    }
  }

  question = if answer is :mail_hosts(_) { dns.mail(name) } else { dns.host(name) }
  earlier = @zone.get(question) else Record { question, answer, lifetime }
  merged: Answer = match (earlier.answer, answer) {
    (:addresses(a), :addresses(b)) => :addresses(without_repeats(a + b))
    (:mail_hosts(a), :mail_hosts(b)) => :mail_hosts(without_repeats(a + b))
    _ if earlier.answer == answer => answer
    else => fail Mistake { message: "{name} can't have a CNAME and another record too." }
  }

  @zone.put(Record { question, answer: merged, lifetime: max(earlier.lifetime, lifetime) })
}

// `missing_lifetime` is known only if the text has the domain's own SOA record.
pub data Pasted {
  records: List<Record>,
  missing_lifetime: Lifetime?,
  has_automatic_lifetime: Bool = false,
  other_lines: List<Line> = [],
  // From the domain's own NS lines.
  name_servers: List<Text> = [],
  name_server_lifetime: Lifetime? = none,
}

fn read_through(text: Str, domain: Str, names: List<Text>) -> Reader {
  var reader = Reader { domain, origin: domain, owner: domain, names }
  for statement in statements(text) {
    reader.read(statement) catch mistake { fail on_line(statement.line_number, mistake) }
  }

  reader
}

pub fn read(text: Str, domain: Str) -> Pasted {
  // A line may point to a name that's further down, so a first reading finds the names.
  first = read_through(text, domain, [])
  names = first.zone.records.map(it => it.question.name) + first.other_lines.map(it => it.name)
  reader = read_through(text, domain, names)
  if names.is_empty() and reader.name_servers.is_empty() {
    fail Mistake { message: "There's no record to keep in that." }
  }

  missing_lifetime = reader.missing_lifetime.map(it => max(it, reader.wildcard_lifetime))
  Pasted {
    records: reader.zone.records,
    missing_lifetime,
    has_automatic_lifetime: reader.has_automatic_lifetime,
    other_lines: without_repeats(reader.other_lines),
    name_servers: without_repeats(reader.name_servers),
    name_server_lifetime: reader.name_server_lifetime,
  }
}

// dig prints one type at a time, so addresses of the other type are kept. So is a longer lifetime,
// since copies that were given out with it may still be in caches.
fn updated(known: Record, pasted: Record) -> Record {
  answer: Answer = match (known.answer, pasted.answer) {
    (:addresses(earlier), :addresses(given)) =>
      :addresses(earlier.filter(it => given.all(other => kind_of(other) != kind_of(it))) + given)
    else => pasted.answer
  }

  Record { ..pasted, answer, lifetime: max(known.lifetime, pasted.lifetime) }
}

spec fn known_lifetime(zone: Zone, question: Question) -> Int {
  zone.get(question)?.lifetime else 0
}

spec fn has_address(zone: Zone, question: Question, address: Addr) -> Bool {
  zone.get(question)?.answer is some(:addresses(addresses)) and addresses.has(address)
}

// A lines say nothing about a name's AAAA lines, and the other way round.
spec fn is_silent_on(answer: Answer, address: Addr) -> Bool {
  answer is :addresses(given) and every other in given { (other is :v4(_)) != (address is :v4(_)) }
}

// How long "no such record" is remembered, if that has been pasted or typed.
spec fn given_missing_lifetime(move: Move) -> Int? {
  if move.is_missing_lifetime_assumed { none } else { move.zone.missing_lifetime }
}

fn Pasted.replaces(self, line: Line) -> Bool {
  claim result
    == any pasted in @other_lines { pasted.name == line.name and pasted.kind == line.kind }

  @other_lines.any(it => it.name == line.name and it.kind == line.kind)
}

// The lines are as a zone file has them, so that they can be pasted from the message.
fn would_drop(lines: [Line]) -> Mistake {
  shown = without_repeats(lines.map(line => line.in_zone_file())).join("\n")
  Mistake {
    message: "That would drop these lines from the copy of the zone. Paste each one too, or remove it first on the Records stage.\n{shown}",
  }
}

pub fn Pasted.add_to(self, edit move: Move) {
  // Nobody can tell whether a line was meant to go, so a paste that would drop one changes nothing.
  claim fails == any line in old move.other_lines {
    @replaces(line) and every pasted in @other_lines { pasted.meaning() != line.meaning() }
  }

  claim if fails { identical(move, old move) }

  // No paste makes the plan forget how long a copy may last, or an address that it's silent on.
  claim every question: Question {
    known_lifetime(old move.zone, question) <= known_lifetime(move.zone, question)
  }

  claim every question: Question {
    every address: Addr {
      if has_address(old move.zone, question, address)
          and not has_address(move.zone, question, address) {
        any record in @records {
          record.question == question and not is_silent_on(record.answer, address)
        }
      }
    }
  }

  // Nor how long "no such record" may be remembered. Only the day that's assumed can be lowered.
  claim if succeeds and given_missing_lifetime(old move) is some(earlier) {
    given_missing_lifetime(move) == max(earlier, @missing_lifetime else 0)
  } else if succeeds {
    (given_missing_lifetime(move) is none) == (@missing_lifetime is none)
      and move.zone.missing_lifetime == (@missing_lifetime else old move.zone.missing_lifetime)
  }

  // Each of its other lines is kept, in place of the known ones of its name and type.
  claim if succeeds {
    every line: Line {
      move.other_lines.has(line)
        == (@other_lines.has(line) or ((old move.other_lines).has(line) and not @replaces(line)))
    }
  }

  // The copy of the zone loses nothing that it had.
  claim every line in old move.other_lines {
    move.other_lines.has(line) or any kept in move.other_lines { kept.meaning() == line.meaning() }
  }

  // Caches may still hold NS lines that had a longer lifetime.
  claim (old move.name_servers.zone_lifetime else 0) <= (move.name_servers.zone_lifetime else 0)

  meanings = @other_lines.map(line => line.meaning())
  dropped = move.other_lines.filter(line => @replaces(line) and not meanings.has(line.meaning()))
  if not dropped.is_empty() { fail would_drop(dropped) }

  for record in @records {
    move.zone.put(updated(move.zone.get(record.question) else record, record))
  }

  if @missing_lifetime is some(lifetime) {
    earlier = if move.is_missing_lifetime_assumed { 0 } else { move.zone.missing_lifetime }
    move.give_missing_lifetime(max(earlier, lifetime))
  }

  move.other_lines.retain(line => not @replaces(line))
  move.other_lines.extend(@other_lines)

  edit known = move.name_servers
  if not @name_servers.is_empty() { known.old_names = copy @name_servers }
  if @name_server_lifetime is some(lifetime) {
    known.zone_lifetime = max(known.zone_lifetime else 0, lifetime)
  }
}
