// Reads the records in a zone file (RFC 1035), or in what dig prints.
import ./dns { Answer, Lifetime, Record, Zone }
import ./entries { Mistake }
import ./lists { without_repeats }
import ./pasted { Pasted }
import ./zone_syntax { Statement, on_line, statements }
import ./zone_text { Line }

const followed_kinds: List<Text> = ["a", "aaaa", "cname", "mx"]

// A move doesn't follow these, but a copy of the zone needs them.
const kept_kinds: List<Text> = [
  "ns", "txt", "spf", "srv", "caa", "ptr", "naptr", "sshfp", "tlsa", "hinfo", "loc",
]

// A new DNS makes its own. Any other word is refused, so that a line in some other layout isn't
// lost unnoticed.
const skipped_kinds: List<Text> = [
  "soa", "ds", "cds", "dnskey", "cdnskey", "rrsig", "nsec", "nsec3", "nsec3param",
]

const known_kinds: List<Text> = followed_kinds + kept_kinds + skipped_kinds

// If a type's value ends in a name, how many words it has.
table words_up_to_name(kind: Str) -> Size? {
  "ns" or "ptr" => 1
  "srv"         => 4
  "naptr"       => 6
  else          => none
}

// A panel's export may write a lifetime of 1 for "Auto", which is 5 minutes.
const automatic_lifetime = 300

type Reader {
  domain: Text,
  origin: Text,
  // The name of the entry before, which an indented one shares.
  owner: Text,
  // The names that have a record anywhere in the text.
  names: List<Text>,
  default_lifetime: Lifetime? = none,
  // The last lifetime that an entry gave for itself.
  latest_lifetime: Lifetime? = none,
  missing_lifetime: Lifetime? = none,
  wildcard_lifetime: Lifetime = 0,
  has_automatic_lifetime: Bool = false,
  zone: Zone = Zone {},
  other_lines: List<Line> = [],
  name_servers: List<Text> = [],
  name_server_lifetime: Lifetime? = none,
}

// Panels often leave off the final dot, so a name that ends in the domain is taken to be whole.
fn Reader.whole_name(self, word: Str) -> Text {
  if word == "@" { return @origin }
  if word.strip_suffix(".") is some(name) { return name }
  if dns.is_within(word, @domain) { word } else { "{word}.{@origin}" }
}

// A name that's pointed to, and has a dot but no final one, may be short or whole: a zone file
// means the first, and a panel the second. It's short if that gives a name which has a record here.
fn Reader.target(self, word: Str) -> Text {
  name = @whole_name(word)
  if @names.has(name) { name } else { word }
}

fn Reader.read(edit self, statement: Statement) {
  match statement.words.map(word => word.lower_ascii()) {
    ["$ttl", value] => @default_lifetime = entries.read_lifetime(value)
    ["$origin", name] => @origin = @whole_name(name)
    ["in", kind, ..] if not statement.is_indented and known_kinds.has(kind) => fail Mistake {
      message: "It begins with IN, so it may have lost its indent. Indent it, or give its name in full.",
    }
    [first, ..] if not statement.is_indented or first.has('.') or first == "@" => {
      @owner = @whole_name(first)
      @read_entry(statement, 1)
    }
    else => @read_entry(statement, 0)
  }
}

// Where the type is, after the lifetime and the class if there are any.
fn find_kind(words: [Text]) -> Size? {
  words.find_where(word => word != "in" and not word[0].is_digit())
}

// Whether these words would make a record that a move follows, or one with quoted text, if they
// came after a name.
fn Reader.is_record(self, words: [Text]) -> Bool {
  at = find_kind(words) else return false
  if kept_kinds.has(words[at]) and words.any(word => word.starts_with(`"`)) { return true }
  _ = @answer(words[at], words[at + 1..]) catch _ { return false }
  true
}

// `start` is the first word after the name.
fn Reader.read_entry(edit self, statement: Statement, start: Size) {
  written = statement.words[start..]
  words = written.map(word => word.lower_ascii())
  at = find_kind(words) else fail not_a_record()
  (kind, values) = (words[at], words[at + 1..])
  stated: Lifetime? = match words[..at].filter(word => word != "in") {
    [word] => entries.read_lifetime(word)
    [] => none
    else => fail not_a_record()
  }

  if stated is not none { @latest_lifetime = stated }
  given = if stated is none { @default_lifetime } else { stated }

  // dig may print the SOA record of another zone, which says nothing about the customer's names.
  if kind == "soa" and @owner == @domain {
    @missing_lifetime = max(@missing_lifetime else 0, entries.read_lifetime(values.last() else ""))
  }

  if followed_kinds.has(kind) {
    lifetime = @meant_lifetime(given)
    if @owner.starts_with("*.") { @wildcard_lifetime = max(@wildcard_lifetime, lifetime) }
    return @add(@owner_name(), @answer(kind, values), lifetime)
  }

  // What looks like a type may be an indented name, such as "srv".
  if not known_kinds.has(kind) or @is_record(values) { fail not_a_record() }
  if skipped_kinds.has(kind) or not dns.is_within(@owner, @domain) { return }
  if kind == "ns" and @owner == @domain { return @add_name_server(values, given) }
  if statement.is_cut_short and kind is "txt" | "spf" | "caa" { fail needs_quotes() }

  // No wait counts on such a line's lifetime, so it may be the one above (RFC 1035).
  lifetime = @meant_lifetime(if given is none { @latest_lifetime } else { given })
  value = @kept_value(kind, written[at + 1..])
  line = Line { name: @owner_name(), lifetime, kind: kind.upper_ascii(), value }

  // What looks like a comment may be the rest of the text, even after a space.
  if line.is_bare_text() and statement.commented_words > start + at + 1 { fail needs_quotes() }
  @other_lines.push(line)
}

// If the line has no lifetime, the interview's usual one is safer than that of the line above.
fn Reader.add_name_server(edit self, values: [Text], given: Lifetime?) {
  [name] = values else fail not_a_record()
  @name_servers.push(@pointed_name(name))
  if given is none { return }
  lifetime = @meant_lifetime(given)
  @name_server_lifetime = max(@name_server_lifetime else 0, lifetime)
}

fn Reader.meant_lifetime(edit self, given: Lifetime?) -> Lifetime {
  seconds = given
    else fail Mistake { message: "It has no lifetime, and there's no $TTL line above it." }
  if seconds != 1 { return seconds }
  @has_automatic_lifetime = true
  automatic_lifetime
}

// A value as it was written, except that a name in it is made whole. A lone dot means none.
fn Reader.kept_value(self, kind: Str, values: [Text]) -> Text {
  last = values.last() else fail not_a_record()
  count = words_up_to_name(kind) else return values.join(" ")
  if values.size != count { fail not_a_record() }
  name = if last == "." { "" } else { @pointed_name(last.lower_ascii()) }
  (values[..count - 1] + ["{name}."]).join(" ")
}

fn Reader.pointed_name(self, word: Str) -> Text { entries.read_name(@target(word), @origin) }

// A wildcard is kept as one name, and doesn't answer for any other.
fn Reader.owner_name(self) -> Text {
  parent = @owner.strip_prefix("*.") else return entries.read_name(@owner, @domain)
  "*.{entries.full_name(parent) else fail not_a_record()}"
}

fn not_a_record() -> Mistake {
  Mistake { message: "It should have a name, a lifetime, a type and a value, in that order." }
}

fn needs_quotes() -> Mistake {
  Mistake { message: "Put its text in quotes, since a semicolon begins a comment." }
}

// Quoted text means nothing in these types.
fn Reader.answer(self, kind: Str, words: [Text]) -> Answer {
  values = words.filter(word => not word.starts_with(`"`))
  match (kind, values) {
    ("a" | "aaaa", _) => :addresses(entries.read_addresses(values.join(" ")))
    ("cname", [name]) => :alias(@pointed_name(name))
    ("mx", [name]) => :mail_hosts(entries.read_mail_hosts(@target(name), @origin))
    ("mx", [priority, name]) =>
      :mail_hosts(entries.read_mail_hosts("{priority} {@target(name)}", @origin))
    else => fail not_a_record()
  }
}

// Lines for the same name become one record, which has the longest of their lifetimes.
fn Reader.add(edit self, name: Str, answer: Answer, lifetime: Lifetime) {
  if answer is :alias(_) and name == @domain {
    fail Mistake {
      message: "A domain's own name can't be a CNAME. Give the addresses that it leads to.",
    }
  }

  question = if answer is :mail_hosts(_) { dns.mail(name) } else { dns.host(name) }
  earlier = @zone.get(question) else Record { question, answer, lifetime }
  merged: Answer = match (earlier.answer, answer) {
    (:addresses(a), :addresses(b)) => :addresses(without_repeats(a + b))
    (:mail_hosts(a), :mail_hosts(b)) => :mail_hosts(without_repeats(a + b))
    _ if earlier.answer == answer => answer
    else => fail Mistake { message: "{name} can't have a CNAME and another record too." }
  }

  @zone.put(Record { question, answer: merged, lifetime: max(earlier.lifetime, lifetime) })
}

fn read_through(text: Str, domain: Str, names: List<Text>) -> Reader {
  var reader = Reader { domain, origin: domain, owner: domain, names }
  for statement in statements(text) {
    reader.read(statement) catch mistake { fail on_line(statement.line_number, mistake) }
  }

  reader
}

pub fn read(text: Str, domain: Str) -> Pasted {
  // A line may point to a name that's further down, so a first reading finds the names.
  first = read_through(text, domain, [])
  names = first.zone.records.map(it => it.question.name) + first.other_lines.map(it => it.name)
  reader = read_through(text, domain, names)
  if names.is_empty() and reader.name_servers.is_empty() {
    fail Mistake { message: "There's no record to keep in that." }
  }

  missing_lifetime = reader.missing_lifetime.map(it => max(it, reader.wildcard_lifetime))
  Pasted {
    records: reader.zone.records,
    missing_lifetime,
    has_automatic_lifetime: reader.has_automatic_lifetime,
    other_lines: without_repeats(reader.other_lines),
    name_servers: without_repeats(reader.name_servers),
    name_server_lifetime: reader.name_server_lifetime,
  }
}
