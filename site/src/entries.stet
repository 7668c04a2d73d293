// Reads what support staff type: names, addresses, mail hosts and lifetimes.
import addr { Addr }
import unicode
import ./dns { Lifetime, MailHost }
import ./lists { without_repeats }

// What's wrong with an entry, in words for the person who typed it.
pub data Mistake { message: Text }

const name_letters = ascii_set("abcdefghijklmnopqrstuvwxyz0123456789-_")

pub fn is_label(label: Str) -> Bool {
  1 <= label.size <= 63 and label.bytes.all(letter => name_letters.has(letter))
}

// A whole name, such as "Mail.Example.com.", as the rules spell it.
pub fn full_name(typed: Str) -> Text? {
  trimmed = unicode.trim(typed)
  name = (trimmed.strip_suffix(".") else trimmed).lower_ascii()
  labels = name.split('.').list()
  is_number = (try labels.last()).bytes.all(letter => letter.is_digit())
  if labels.size < 2 or name.size > 253 or is_number or not labels.all(is_label) { return none }
  name
}

// Customers give their domain as a web address or a mail address as often as not.
pub fn read_domain(typed: Str) -> Text {
  (scheme, rest) = typed.cut_text("://")
  (authority, _) = (rest else scheme).cut('/')
  (user, after_at) = authority.cut('@')
  name = full_name(after_at else user) else fail Mistake {
    message: "Enter a domain such as example.com. For one with accents, use its xn-- spelling.",
  }

  if name.strip_prefix("www.") is some(bare) and bare.has('.') { bare } else { name }
}

// A name as a DNS panel shows it, where "@" is the domain and "mail" is short for one under it.
pub fn read_name(typed: Str, domain: Str) -> Text {
  trimmed = unicode.trim(typed)
  if trimmed == "@" { return domain }
  if addr.parse(trimmed) is not none {
    fail Mistake { message: "{trimmed} is an address, and a name is needed here." }
  }

  name = if trimmed.has('.') { full_name(trimmed) } else { full_name("{trimmed}.{domain}") }
  name else fail Mistake { message: "Enter a name such as mail.{domain}." }
}

pub fn read_addresses(typed: Str) -> List<Addr> {
  var addresses = List<Addr>()
  for word in typed.replace(",", " ").words() {
    addresses.push(addr.parse(word) else fail Mistake { message: "“{word}” isn't an IP address." })
  }

  if addresses.is_empty() {
    fail Mistake { message: "Enter an address such as 192.0.2.10." }
  }

  without_repeats(addresses)
}

pub fn spell_addresses(addresses: [Addr]) -> Text {
  addresses.map(address => "{address}").join(", ")
}

// Whole names, since a name server is seldom under the domain.
pub fn read_name_servers(typed: Str) -> List<Text> {
  var names = List<Text>()
  for word in typed.replace(",", " ").words() {
    names.push(full_name(word)
      else fail Mistake { message: "“{word}” isn't a name such as ns1.example.net." })
  }

  without_repeats(names)
}

// One to a line, each with a priority before it if it has one.
pub fn read_mail_hosts(typed: Str, domain: Str) -> List<MailHost> {
  var hosts = List<MailHost>()
  for line in typed.replace(",", "\n").lines() {
    match line.words().list() {
      [] => continue
      [name] if name.to_int() is none =>
        hosts.push(MailHost { priority: 10, name: read_name(name, domain) })
      [number, name] if number.to_int() is some(whole) and u16.of(whole) is some(priority) =>
        hosts.push(MailHost { priority, name: read_name(name, domain) })
      else => fail Mistake { message: "Write each mail host as in “10 mail.{domain}”." }
    }
  }

  if hosts.is_empty() {
    fail Mistake { message: "Enter a mail host such as mail.{domain}." }
  }

  without_repeats(hosts)
}

table seconds_in(unit: Str) -> Int? {
  "" or "s" or "sec" or "secs" or "second" or "seconds" => 1
  "m" or "min" or "mins" or "minute" or "minutes" => 60
  "h" or "hr" or "hrs" or "hour" or "hours" => 3600
  "d" or "day" or "days"                    => 86_400
  "w" or "week" or "weeks"                  => 604_800
  else                                      => none
}

const digits = ascii_set("0123456789")
const letters = ascii_set("abcdefghijklmnopqrstuvwxyz")
const spaces = ascii_set(" ")

// A number of seconds, or a time such as "4h" or "1 hour 30 minutes".
pub fn lifetime(typed: Str) -> Lifetime? {
  text = unicode.trim(typed).lower_ascii()
  if text.is_empty() { return none }

  var total: Lifetime = 0, at = 0
  while at < text.size {
    number_end = text.bytes.skip(at, digits)
    unit_start = text.bytes.skip(number_end, spaces)
    unit_end = text.bytes.skip(unit_start, letters)
    (number, unit) = (try text[at..number_end].to_int(), text[unit_start..unit_end])

    // "14 400" and "1h30" could each mean two things, and the wrong guess would be too short.
    if unit.is_empty() and (at > 0 or unit_end < text.size) { return none }
    total = try Lifetime.of(try (try number.checked_mul(try seconds_in(unit))).checked_add(total))
    at = text.bytes.skip(unit_end, spaces)
  }

  total
}

pub fn read_lifetime(typed: Str) -> Lifetime {
  lifetime(typed)
    else fail Mistake { message: "Enter the lifetime in seconds, or as in “4 hours”." }
}

// Spells out a length of time exactly, as in "1 hour 30 minutes".
pub fn spell_seconds(seconds: Int) -> Text {
  parts = [
    (seconds / 86_400, "day"),
    (seconds / 3600 % 24, "hour"),
    (seconds / 60 % 60, "minute"),
    (seconds % 60, "second"),
  ]
  words = parts
    .filter(((count, _)) => count > 0)
    .map(((count, unit)) => if count == 1 { "1 {unit}" } else { "{count} {unit}s" })
  if words.is_empty() { "0 seconds" } else { words.join(" ") }
}
