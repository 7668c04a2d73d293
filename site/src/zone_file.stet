// Reads a zone file (RFC 1035), or what dig prints. It skips the types that a move doesn't follow.
import addr { Addr }
import ./dns { Answer, Lifetime, MailHost, Question, Record, Zone }
import ./entries { Mistake }
import ./lists { without_repeats }
import ./zone_text { kind_of }

const followed_kinds: List<Text> = ["a", "aaaa", "cname", "mx"]

// Any other word is refused, so that a line in some other layout isn't lost unnoticed.
const skipped_kinds: List<Text> = [
  "soa", "ns", "txt", "spf", "srv", "caa", "ptr", "naptr", "sshfp", "tlsa", "hinfo", "loc",
  "ds", "cds", "dnskey", "cdnskey", "rrsig", "nsec", "nsec3", "nsec3param",
]

// A panel's export may write a lifetime of 1 for "Auto", which is 5 minutes.
const automatic_lifetime = 300

// One entry, which parentheses may spread over several lines.
data Statement { line_number: Int, is_indented: Bool, words: List<Text> }

// A line without its comment, and without quoted text, which may hold a semicolon or a parenthesis.
fn bare(line: Str) -> Text {
  var kept = "", is_quoted = false, is_escaped = false
  for letter in line.chars {
    if letter == '"' and not is_escaped {
      is_quoted = not is_quoted
    } else if not is_quoted {
      if letter == ';' { break }
      kept.push_char(letter)
    }

    is_escaped = letter == '\\' and not is_escaped
  }

  kept
}

fn statements(text: Str) -> List<Statement> {
  var found = List<Statement>(), is_open = false
  for index, whole in text.lines() {
    line = bare(whole)

    // Parentheses don't nest, so the one that's open was never closed.
    if is_open and line.has('(') { break }
    words = line.replace("(", " ").replace(")", " ").words().list().map(word => word.lower_ascii())
    if is_open and not found.is_empty() {
      found[found.size - 1].words.extend(words)
    } else if not words.is_empty() {
      found.push(Statement { line_number: index + 1, is_indented: line[0].is_space(), words })
    }

    is_open = (is_open or line.has('(')) and not line.has(')')
  }

  if is_open { fail Mistake { message: "A parenthesis is never closed." } }
  found
}

type Reader {
  domain: Text,
  origin: Text,
  // The name of the entry before, which an indented one shares.
  owner: Text,
  // The names that have a record anywhere in the text.
  names: List<Text>,
  default_lifetime: Lifetime? = none,
  missing_lifetime: Lifetime? = none,
  wildcard_lifetime: Lifetime = 0,
  has_automatic_lifetime: Bool = false,
  zone: Zone = Zone {},
}

// Panels often leave off the final dot, so a name that ends in the domain is taken to be whole.
fn Reader.whole_name(self, word: Str) -> Text {
  if word == "@" { return @origin }
  if word.strip_suffix(".") is some(name) { return name }
  if dns.is_within(word, @domain) { word } else { "{word}.{@origin}" }
}

// A name that's pointed to, and has a dot but no final one, may be short or whole: a zone file
// means the first, and a panel the second. It's short if that gives a name which has a record here.
fn Reader.target(self, word: Str) -> Text {
  name = @whole_name(word)
  if @names.has(name) { name } else { word }
}

fn Reader.read(edit self, statement: Statement) {
  match statement.words {
    ["$ttl", value] => @default_lifetime = entries.read_lifetime(value)
    ["$origin", name] => @origin = @whole_name(name)
    [first, ..] if not statement.is_indented or first.has('.') or first == "@" => {
      @owner = @whole_name(first)
      @read_entry(statement.words[1..])
    }
    else => @read_entry(statement.words)
  }
}

// Where the type is, after the lifetime and the class if there are any.
fn find_kind(words: [Text]) -> Size? {
  words.find_where(word => word != "in" and not word[0].is_digit())
}

// Whether these words would make a record that a move follows, if they came after a name.
fn Reader.is_record(self, words: [Text]) -> Bool {
  at = find_kind(words) else return false
  _ = @answer(words[at], words[at + 1..]) catch _ { return false }
  true
}

// `words` is all that comes after the name.
fn Reader.read_entry(edit self, words: [Text]) {
  at = find_kind(words) else fail not_a_record()
  (kind, values) = (words[at], words[at + 1..])

  // dig may print the SOA record of another zone, which says nothing about the customer's names.
  if kind == "soa" and @owner == @domain {
    @missing_lifetime = max(@missing_lifetime else 0, entries.read_lifetime(values.last() else ""))
  }

  // What looks like a type may be an indented name, such as "srv".
  if skipped_kinds.has(kind) and not @is_record(values) { return }
  if not followed_kinds.has(kind) { fail not_a_record() }

  written = match words[..at].filter(word => word != "in") {
    [word] => entries.read_lifetime(word)
    [] => @default_lifetime
      else fail Mistake { message: "It has no lifetime, and there's no $TTL line above it." }
    else => fail not_a_record()
  }

  if written == 1 { @has_automatic_lifetime = true }
  lifetime: Lifetime = if written == 1 { automatic_lifetime } else { written }
  if @owner.starts_with("*.") { @wildcard_lifetime = max(@wildcard_lifetime, lifetime) }
  @add(@owner_name(), @answer(kind, values), lifetime)
}

// A wildcard is kept as one name, and doesn't answer for any other.
fn Reader.owner_name(self) -> Text {
  parent = @owner.strip_prefix("*.") else return entries.read_name(@owner, @domain)
  "*.{entries.full_name(parent) else fail not_a_record()}"
}

fn not_a_record() -> Mistake {
  Mistake { message: "It should have a name, a lifetime, a type and a value, in that order." }
}

fn Reader.answer(self, kind: Str, values: [Text]) -> Answer {
  match (kind, values) {
    ("a" | "aaaa", _) => :addresses(entries.read_addresses(values.join(" ")))
    ("cname", [name]) => :alias(entries.read_name(@target(name), @origin))
    ("mx", [name]) => :mail_hosts(entries.read_mail_hosts(@target(name), @origin))
    ("mx", [priority, name]) =>
      :mail_hosts(entries.read_mail_hosts("{priority} {@target(name)}", @origin))
    else => fail not_a_record()
  }
}

// Lines for the same name become one record, which has the longest of their lifetimes.
fn Reader.add(edit self, name: Str, answer: Answer, lifetime: Lifetime) {
  if answer is :alias(_) and name == @domain {
    fail Mistake {
      message: "A domain's own name can't be a CNAME. Give the addresses that it leads to.",
    }
  }

  question = if answer is :mail_hosts(_) { dns.mail(name) } else { dns.host(name) }
  earlier = @zone.get(question) else Record { question, answer, lifetime }
  merged: Answer = match (earlier.answer, answer) {
    (:addresses(a), :addresses(b)) => :addresses(without_repeats(a + b))
    (:mail_hosts(a), :mail_hosts(b)) => :mail_hosts(without_repeats(a + b))
    _ if earlier.answer == answer => answer
    else => fail Mistake { message: "{name} can't have a CNAME and another record too." }
  }

  @zone.put(Record { question, answer: merged, lifetime: max(earlier.lifetime, lifetime) })
}

// `missing_lifetime` is known only if the text has the domain's own SOA record.
pub data Pasted {
  records: List<Record>,
  missing_lifetime: Lifetime?,
  has_automatic_lifetime: Bool = false,
}

fn read_through(text: Str, domain: Str, names: List<Text>) -> Reader {
  var reader = Reader { domain, origin: domain, owner: domain, names }
  for statement in statements(text) {
    reader.read(statement) catch mistake {
      fail Mistake { message: "Line {statement.line_number}: {mistake.message}" }
    }
  }

  reader
}

pub fn read(text: Str, domain: Str) -> Pasted {
  // A line may point to a name that's further down, so a first reading finds the names.
  names = read_through(text, domain, []).zone.records.map(record => record.question.name)
  reader = read_through(text, domain, names)
  if reader.zone.records.is_empty() {
    fail Mistake { message: "There's no A, AAAA, CNAME or MX record in that." }
  }

  missing_lifetime = reader.missing_lifetime.map(it => max(it, reader.wildcard_lifetime))
  Pasted {
    records: reader.zone.records,
    missing_lifetime,
    has_automatic_lifetime: reader.has_automatic_lifetime,
  }
}

// dig prints one type at a time, so addresses of the other type are kept. So is a longer lifetime,
// since copies that were given out with it may still be in caches.
fn updated(known: Record, pasted: Record) -> Record {
  answer: Answer = match (known.answer, pasted.answer) {
    (:addresses(earlier), :addresses(given)) =>
      :addresses(earlier.filter(it => given.all(other => kind_of(other) != kind_of(it))) + given)
    else => pasted.answer
  }

  Record { ..pasted, answer, lifetime: max(known.lifetime, pasted.lifetime) }
}

spec fn known_lifetime(zone: Zone, question: Question) -> Int {
  zone.get(question)?.lifetime else 0
}

spec fn has_address(zone: Zone, question: Question, address: Addr) -> Bool {
  zone.get(question)?.answer is some(:addresses(addresses)) and addresses.has(address)
}

// A lines say nothing about a name's AAAA lines, and the other way round.
spec fn is_silent_on(answer: Answer, address: Addr) -> Bool {
  answer is :addresses(given) and every other in given { (other is :v4(_)) != (address is :v4(_)) }
}

pub fn Pasted.add_to(self, edit zone: Zone) {
  // No paste makes the plan forget how long a copy may last, or an address that it's silent on.
  claim every question: Question {
    known_lifetime(old zone, question) <= known_lifetime(zone, question)
  }

  claim every question: Question {
    every address: Addr {
      if has_address(old zone, question, address) and not has_address(zone, question, address) {
        any record in @records {
          record.question == question and not is_silent_on(record.answer, address)
        }
      }
    }
  }

  for record in @records {
    zone.put(updated(zone.get(record.question) else record, record))
  }

  if @missing_lifetime is some(lifetime) { zone.missing_lifetime = lifetime }
}
