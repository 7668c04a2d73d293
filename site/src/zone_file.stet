// Reads the records in a zone file (RFC 1035), or in what dig prints.
import ./dns { Answer, Lifetime, Record, Zone }
import ./entries { Mistake }
import ./lists { without_repeats }
import ./pasted { Pasted }
import ./zone_syntax { Comment, Statement, Word, on_line }
import ./zone_text { Line }

// A move follows some types. It doesn't follow those that are kept, but a copy of the zone needs
// them. A new DNS makes its own of those that are skipped.
type Use = followed | kept | skipped

// Any other word is refused, so that a line in some other layout isn't lost unnoticed.
table use_of(kind: Str) -> Use? {
  "a" or "aaaa" or "cname" or "mx"          => :followed
  "ns" or "txt" or "spf" or "srv" or "caa"  => :kept
  "ptr" or "naptr" or "sshfp" or "tlsa"     => :kept
  "hinfo" or "loc"                          => :kept
  "soa" or "ds" or "cds" or "dnskey"        => :skipped
  "cdnskey" or "rrsig" or "nsec" or "nsec3" => :skipped
  "nsec3param"                              => :skipped
  else                                      => none
}

// If a type's value ends in a name, how many words it has.
table words_up_to_name(kind: Str) -> Size? {
  "ns" or "ptr" => 1
  "srv"         => 4
  "naptr"       => 6
  else          => none
}

// A panel's export may write a lifetime of 1 for "Auto", which is 5 minutes.
const automatic_lifetime = 300

// What comes after an entry's name. Its lifetime is its own, or else that of the $TTL line.
data Entry {
  lifetime: Lifetime?,
  kind: Text,
  // In lower case, and as they were written.
  values: List<Text>,
  written_values: List<Text>,
  // The comment that may really be the rest of its text.
  cut_by: Comment,
}

type Reader {
  domain: Text,
  origin: Text,
  // The name of the entry before, which an indented one shares.
  owner: Text,
  // The names that have a record anywhere in the text.
  names: List<Text>,
  default_lifetime: Lifetime? = none,
  // The last lifetime that an entry gave for itself.
  latest_lifetime: Lifetime? = none,
  missing_lifetime: Lifetime? = none,
  has_automatic_lifetime: Bool = false,
  zone: Zone = Zone {},
  other_lines: List<Line> = [],
  name_servers: List<Text> = [],
  name_server_lifetime: Lifetime? = none,
}

// Panels often leave off the final dot, so a name that ends in the domain is taken to be whole.
fn Reader.whole_name(self, word: Str) -> Text {
  if word == "@" { return @origin }
  if word.strip_suffix(".") is some(name) { return name }
  if dns.is_within(word, @domain) { word } else { "{word}.{@origin}" }
}

// A name that's pointed to, and has a dot but no final one, may be short or whole: a zone file
// means the first, and a panel the second. It's short if that gives a name which has a record here.
fn Reader.target(self, word: Str) -> Text {
  name = @whole_name(word)
  if @names.has(name) { name } else { word }
}

fn Reader.read(edit self, statement: Statement) {
  words = statement.words.map(word => word.text.lower_ascii())
  match words {
    ["$ttl", value] => @default_lifetime = entries.read_lifetime(value)
    ["$origin", name] => @origin = @whole_name(name)
    ["in", kind, ..] if not statement.is_indented and use_of(kind) is not none => fail Mistake {
      message: "It begins with IN, so it may have lost its indent. Indent it, or give its name in full.",
    }
    [first, ..] if not statement.is_indented or first.has('.') or first == "@" => {
      @owner = @whole_name(first)
      @add_entry(@read_entry(statement, words[1..]))
    }
    else => @add_entry(@read_entry(statement, words))
  }
}

// Where the type is, after the lifetime and the class if there are any.
fn find_kind(words: [Text]) -> Size? {
  words.find_where(word => word != "in" and not word[0].is_digit())
}

// Whether these words would make a record that a move follows, or one with quoted text, if they
// came after a name.
fn Reader.is_record(self, words: [Text]) -> Bool {
  at = find_kind(words) else return false
  if use_of(words[at]) == :kept and words.any(word => word.starts_with(`"`)) { return true }
  _ = @answer(words[at], words[at + 1..]) catch _ { return false }
  true
}

// `words` are the statement's words after its name, in lower case.
fn Reader.read_entry(edit self, statement: Statement, words: [Text]) -> Entry {
  at = find_kind(words) else fail not_a_record()
  stated: Lifetime? = match words[..at].filter(word => word != "in") {
    [word] => entries.read_lifetime(word)
    [] => none
    else => fail not_a_record()
  }

  if stated is not none { @latest_lifetime = stated }
  (kind, values) = (words[at], words[at + 1..])
  written = statement.words[statement.words.size - values.size..]
  Entry {
    lifetime: if stated is none { @default_lifetime } else { stated },
    kind,
    values,
    written_values: written.map(word => word.text),
    cut_by: comment_cutting(kind, statement.words, written),
  }
}

// Text such as v=DMARC1; p=none would lose its end as a comment. In these types, that's likely if
// the semicolon touches a word. If a text has no quotes at all, it's likely even after a space.
fn comment_cutting(kind: Str, words: [Word], values: [Word]) -> Comment {
  if kind is "txt" | "spf" | "caa" and words.any(word => word.comment == :touching) {
    return :touching
  }

  is_cut = kind is "txt" | "spf"
    and values.any(word => word.comment != :absent)
    and values.all(word => zone_text.is_bare(word.text))
  if is_cut { :apart } else { :absent }
}

fn Reader.add_entry(edit self, entry: Entry) {
  // dig may print the SOA record of another zone, which says nothing about the customer's names.
  if entry.kind == "soa" and @owner == @domain {
    seconds = entries.read_lifetime(entry.values.last() else "")
    @missing_lifetime = max(@missing_lifetime else 0, seconds)
  }

  match use_of(entry.kind) else fail not_a_record() {
    :followed => @add_record(entry)
    // What looks like a type may be an indented name, such as "srv".
    _ if @is_record(entry.values) => fail not_a_record()
    :kept if entry.kind == "ns" and @owner == @domain => @add_name_server(entry)
    :kept if dns.is_within(@owner, @domain) => @add_other_line(entry)
    :kept | :skipped => {}
  }
}

// If the line has no lifetime, the interview's usual one is safer than that of the line above.
fn Reader.add_name_server(edit self, entry: Entry) {
  [name] = entry.values else fail not_a_record()
  @name_servers.push(@pointed_name(name))
  if entry.lifetime is none { return }
  lifetime = @meant_lifetime(entry.lifetime)
  @name_server_lifetime = max(@name_server_lifetime else 0, lifetime)
}

// If the line has several mistakes, a touching comment is reported first, and one that's apart
// last.
fn Reader.add_other_line(edit self, entry: Entry) {
  if entry.cut_by == :touching { fail needs_quotes() }

  // No wait counts on such a line's lifetime, so it may be the one above (RFC 1035).
  lifetime = @meant_lifetime(if entry.lifetime is none { @latest_lifetime } else { entry.lifetime })
  value = @kept_value(entry.kind, entry.written_values)
  line = Line { name: @owner_name(), lifetime, kind: entry.kind.upper_ascii(), value }
  if entry.cut_by == :apart { fail needs_quotes() }
  @other_lines.push(line)
}

fn Reader.meant_lifetime(edit self, given: Lifetime?) -> Lifetime {
  seconds = given
    else fail Mistake { message: "It has no lifetime, and there's no $TTL line above it." }
  if seconds != 1 { return seconds }
  @has_automatic_lifetime = true
  automatic_lifetime
}

// A value as it was written, except that a name in it is made whole. A lone dot means none.
fn Reader.kept_value(self, kind: Str, values: [Text]) -> Text {
  last = values.last() else fail not_a_record()
  count = words_up_to_name(kind) else return values.join(" ")
  if values.size != count { fail not_a_record() }
  name = if last == "." { "" } else { @pointed_name(last.lower_ascii()) }
  (values[..count - 1] + ["{name}."]).join(" ")
}

fn Reader.pointed_name(self, word: Str) -> Text { entries.read_name(@target(word), @origin) }

// A wildcard is kept as one name, and doesn't answer for any other.
fn Reader.owner_name(self) -> Text {
  parent = @owner.strip_prefix("*.") else return entries.read_name(@owner, @domain)
  "*.{entries.full_name(parent) else fail not_a_record()}"
}

fn not_a_record() -> Mistake {
  Mistake { message: "It should have a name, a lifetime, a type and a value, in that order." }
}

fn needs_quotes() -> Mistake {
  Mistake { message: "Put its text in quotes, since a semicolon begins a comment." }
}

// Quoted text means nothing in these types.
fn Reader.answer(self, kind: Str, words: [Text]) -> Answer {
  values = words.filter(word => not word.starts_with(`"`))
  match (kind, values) {
    ("a" | "aaaa", _) => :addresses(entries.read_addresses(values.join(" ")))
    ("cname", [name]) => :alias(@pointed_name(name))
    ("mx", [name]) => :mail_hosts(entries.read_mail_hosts(@target(name), @origin))
    ("mx", [priority, name]) =>
      :mail_hosts(entries.read_mail_hosts("{priority} {@target(name)}", @origin))
    else => fail not_a_record()
  }
}

// Lines for the same name become one record, which has the longest of their lifetimes.
fn Reader.add_record(edit self, entry: Entry) {
  lifetime = @meant_lifetime(entry.lifetime)
  (name, answer) = (@owner_name(), @answer(entry.kind, entry.values))
  if answer is :alias(_) and name == @domain {
    fail Mistake {
      message: "A domain's own name can't be a CNAME. Give the addresses that it leads to.",
    }
  }

  question = if answer is :mail_hosts(_) { dns.mail(name) } else { dns.host(name) }
  earlier = @zone.get(question) else Record { question, answer, lifetime }
  merged: Answer = match (earlier.answer, answer) {
    (:addresses(a), :addresses(b)) => :addresses(without_repeats(a + b))
    (:mail_hosts(a), :mail_hosts(b)) => :mail_hosts(without_repeats(a + b))
    _ if earlier.answer == answer => answer
    else => fail Mistake { message: "{name} can't have a CNAME and another record too." }
  }

  @zone.put(Record { question, answer: merged, lifetime: max(earlier.lifetime, lifetime) })
}

// A cache that asks for a missing record may get a wildcard's answer instead, and keep it for the
// wildcard's lifetime. `Move.wildcard_lifetime` doesn't make this needless: it has only the address
// or alias of *.example.com, and lengthens only the wait after a name is created.
fn Reader.missing_or_wildcard_lifetime(self) -> Lifetime? {
  wildcards = @zone.records.filter(record => record.question.name.starts_with("*."))
  max(try @missing_lifetime, wildcards.map(record => record.lifetime).max() else 0)
}

fn read_through(statements: [Statement], domain: Str, names: List<Text>) -> Reader {
  var reader = Reader { domain, origin: domain, owner: domain, names }
  for statement in statements {
    reader.read(statement) catch mistake { fail on_line(statement.line_number, mistake) }
  }

  reader
}

pub fn read(text: Str, domain: Str) -> Pasted {
  statements = zone_syntax.statements(text)

  // A line may point to a name that's further down, so a first reading finds the names.
  first = read_through(statements, domain, [])
  names = first.zone.records.map(it => it.question.name) + first.other_lines.map(it => it.name)
  reader = read_through(statements, domain, names)
  if names.is_empty() and reader.name_servers.is_empty() {
    fail Mistake { message: "There's no record to keep in that." }
  }

  Pasted {
    records: reader.zone.records,
    missing_lifetime: reader.missing_or_wildcard_lifetime(),
    has_automatic_lifetime: reader.has_automatic_lifetime,
    other_lines: without_repeats(reader.other_lines),
    name_servers: without_repeats(reader.name_servers),
    name_server_lifetime: reader.name_server_lifetime,
  }
}
