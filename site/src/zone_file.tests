import ./fixtures { a, cname, ip, mx, old_ip, other_ip }
import ./zone_text

test "a zone file is read, with its defaults, comments and continued lines" {
  text = [
    "$TTL 4h",
    "@ IN SOA ns.b.test. root.b.test. (",
    "    2027030101 ; serial",
    "    3600 900 604800 1800 )",
    "  IN NS ns.b.test.",
    "  IN A 192.0.2.10 ; the web server",
    `  TXT "v=spf1 a; (mx \" ~all"`,
    "  IN 600 MX 10 mx",
    "  MX 20 Backup.b.test.",
    "mx 60 A 198.51.100.25",
    "www.a.test CNAME @",
    "$ORIGIN shop.a.test.",
    "cart 1d IN CNAME www",
  ].join("\r\n")
  expect read(text, "a.test") == Pasted {
    records: [
      a("a.test", old_ip, lifetime: 14_400),
      mx("a.test", ["mx.a.test", "backup.b.test"], lifetime: 14_400),
      a("mx.a.test", other_ip, lifetime: 60),
      cname("www.a.test", "a.test", lifetime: 14_400),
      cname("cart.shop.a.test", "www.shop.a.test", lifetime: 86_400),
    ],
    missing_lifetime: 1800,
    other_lines: [
      Line { name: "a.test", lifetime: 14_400, kind: "TXT", value: `"v=spf1 a; (mx \" ~all"` },
    ],
    name_servers: ["ns.b.test"],
    name_server_lifetime: 14_400,
  }
}

test "A and AAAA lines become one record with the longer lifetime, and repeats are dropped" {
  text = ";; ANSWER SECTION:\na.test.\t900\tIN\tAAAA\t2001:db8::1\n a.test. 60 IN A 192.0.2.10\na.test. 60 IN A 192.0.2.10"
  answer = Answer.addresses([ip("2001:db8::1"), ip(old_ip)])
  expect read(text, "a.test").records
    == [Record { question: dns.host("a.test"), answer, lifetime: 900 }]
}

test "a wildcard's answer for an unused name is remembered as long as it says" {
  text = "@ 60 SOA a. b. 1 2 3 4 300\n* 7200 A 192.0.2.10\n@ 60 A 192.0.2.10"
  expect read(text, "a.test").missing_lifetime == 7200
}

table Owner    | written: Str      | whole: Str {
  apex         | "@"               | "a.test"
  short        | "ftp"             | "ftp.a.test"
  deep         | "eu.shop"         | "eu.shop.a.test"
  no_dot       | "www.a.test"      | "www.a.test"
  full         | "_x.shop.a.test." | "_x.shop.a.test"
  outside      | "edge.b.test."    | "edge.b.test"
  wild         | "*"               | "*.a.test"
  wild_full    | "*.A.test"        | "*.a.test"
  wild_under   | "*.shop"          | "*.shop.a.test"
  wild_outside | "*.b.test."       | "*.b.test"
}

table Value | written: Str {
  v4        | "A 192.0.2.10"
  v6        | "AAAA 2001:db8::1"
  alias     | "CNAME a.test"
  mail_host | "MX 10 a.test"
}

test "a paste keeps every address, alias and MX line, or else is refused for a clash" (
  given: List<(Owner, Value)>,
) {
  lines = given[..min(given.size, 4)]
  text = lines.map(((owner, value)) => "{owner.written} 60 {value.written}").join("\n")
  pasted = read(text, "a.test") catch mistake {
    expect lines.is_empty() or mistake.message.contains("a CNAME")
    return
  }

  kept = pasted.records.flat_map(zone_text.lines).map(line => line.spelled())
  expect Set.of(kept) == Set.of(lines.map(((owner, value)) => "{owner.whole} 60 {value.written}"))
}

table Neighbor | written: Str {
  text         | `x 60 TXT "a (b" ; (c`
  spread       | "x 60 TXT ( a\n  b )"
  signature    | "  RRSIG A 13 2 60 20270401 20270301 1 a.test. c2ln"
  signed_alias | "  RRSIG CNAME 13 2 60 20270401 20270301 1 a.test. c2ln"
  signed_mail  | "  RRSIG MX 13 2 60 20270401 20270301 1 a.test. c2ln"
  next_name    | "  NSEC a A RRSIG NSEC"
  name_server  | "  NS a"
  left_open    | "x 60 TXT ( a; b )"
}

const every_kind: List<Text> = [
  "soa", "ds", "cds", "dnskey", "cdnskey", "rrsig", "nsec", "nsec3", "nsec3param", "ns", "txt",
  "spf", "srv", "caa", "ptr", "naptr", "sshfp", "tlsa", "hinfo", "loc", "a", "aaaa", "cname", "mx",
]

type Layout = tidy | indented | numbered

test "whatever a line's name, layout and neighbors, it's kept as it is or the paste is refused" (
  word: u8,
  value: Value,
  layout: Layout,
  before: Neighbor,
  after: Neighbor,
) {
  names = every_kind + ["shop"]
  name = names[word % names.size]
  line = match layout {
    :tidy => "{name} 600 {value.written}"
    :indented => "  {name} 600 {value.written}"
    :numbered => "{name} 10 600 {value.written}"
  }

  text = ["@ 60 A 192.0.2.10", before.written, line, after.written].join("\n")
  pasted = read(text, "a.test") catch _ {
    expect layout != :tidy or before == :left_open or after == :left_open
    return
  }

  expect pasted.records.flat_map(zone_text.lines).map(it => it.spelled())
    == ["a.test 60 A 192.0.2.10", "{name}.a.test 600 {value.written}"]
}

// All that Unicode calls a space, apart from the one that ends a line.
const spaces: List<Text> = List
  .filled_by(0x3001, code => Char.of(u32(code)) else 'x')
  .filter(letter => letter.is_space() and letter != '\n')
  .map(letter => "{letter}")

// What may come after a line's name.
table Rest | written: Str {
  v4       | "A 192.0.2.11"
  v6       | "IN AAAA 2001:db8::1"
  mail     | "in 60 mx 10 a.test."
  text     | `60 IN TXT "x"`
  issuer   | `In Caa 0 issue "ca.test"`
  child    | "IN NS ns.b.test."
  key      | "IN DNSKEY 257 3 13 AB"
}

test "a zone reads the same whichever spaces indent its lines and part their words" (
  lines: List<(Owner?, Rest, u8, u8)>,
) {
  var plain = "$TTL 600\n@ A 192.0.2.10", odd = "$TTL 600\n@ A 192.0.2.10"
  for (owner, rest, first, later) in lines {
    name = owner?.written else ""
    (indent, gap) = (spaces[first % spaces.size], spaces[later % spaces.size])
    plain.add("\n{name} {rest.written}")
    odd.add("\n{name}{indent}{gap}{rest.written.replace(" ", gap)}")
  }

  expect read(odd, "a.test") == read(plain, "a.test")
}

test "a line of IN and any type is refused if it loses its indent, wherever it is" {
  (class, before) = (each("IN", "in"), each("", "www A 192.0.2.10\n", "$ORIGIN eu\n"))
  kind = each(every_kind)
  value = each("192.0.2.10", "10 b.test.", "b.test.")
  _ = read("$TTL 60\n{before}{class} {kind.upper_ascii()} {value}", "a.test") catch mistake {
    expect mistake.message.contains("Indent it")
    return
  }

  expect false
}

test "a name means the same where it's pointed to as where it has its own line" {
  target = each(Owner.all.filter(owner => not owner.written.starts_with("*")))
  kind = each("CNAME", "MX 10")
  (own, pointer) = ("{target.written} 60 A 192.0.2.10", "from 60 {kind} {target.written}")
  records = read(each("{own}\n{pointer}", "{pointer}\n{own}"), "a.test").records
  expect records.flat_map(zone_text.lines)
    .any(line => { line.spelled() == "from.a.test 60 {kind} {target.whole}" })
}

test "only the domain's own SOA records say how long a missing name is remembered" (
  given: List<(Owner, Lifetime)>,
) {
  lines = given.map(((owner, seconds)) => "{owner.written} 60 SOA a. b. 1 2 3 4 {seconds}\n")
  expect read(lines.join("") + "@ 60 A 192.0.2.10", "a.test").missing_lifetime
    == given.filter(it => it.0 == :apex).map(it => it.1).max()
}

// 1 is among these, and so are lifetimes on both sides of 5 minutes.
table Written | text: Str | seconds: Int {
  zero        | "0"       | 0
  automatic   | "1"       | 300
  padded      | "01"      | 300
  two         | "2"       | 2
  minute      | "1m"      | 60
  hour        | "1h"      | 3600
}

test "a record lasts as long as its longest line may mean, wherever that lifetime is written" (
  default: Written,
  given: [(Value, Written?); 2],
  is_wildcard: Bool,
) {
  name = if is_wildcard { "*" } else { "x" }
  lines = given.map(((value, own)) => "{name} {own?.text else ""} {value.written}")
  text = "$TTL {default.text}\n@ SOA a. b. 1 2 3 4 1\n{lines.join("\n")}"
  pasted = read(text, "a.test") catch mistake {
    expect mistake.message.contains("a CNAME")
    return
  }

  for record in pasted.records {
    own = given.filter(it => (it.0 == :mail_host) == (record.question.kind == :mail))
    expect record.lifetime == own.map(it => (it.1 else default).seconds).max()
  }

  expect pasted.has_automatic_lifetime == given.any(it => (it.1 else default).seconds == 300)

  // A wildcard's answer is remembered for a missing name, and the SOA's own number isn't a
  // lifetime.
  longest = pasted.records.map(record => record.lifetime).max() else 0
  expect pasted.missing_lifetime == if is_wildcard { max(longest, 1) } else { 1 }
}

test "a line that can't be trusted stops the whole paste" {
  line = each(
    "www A 192.0.2.1",
    "www 60 A 192.0.2",
    "@ 60 CNAME b.test.",
    "x 60 CNAME y",
    "A www 192.0.2.1 60",
    "www 60 ALIAS b.test.",
    "hello",
  )
  expect read("x 60 A 192.0.2.1\n{line}", "a.test") fails Mistake { .. }
}

test "an indented name that's spelled like a type isn't skipped as one" {
  expect read("@ 60 A 192.0.2.10\n  srv 60 A 192.0.2.10", "a.test") fails Mistake { .. }
}

test "a parenthesis that's left open doesn't swallow the lines before the next pair" {
  text = "@ 60 A 192.0.2.10\nx TXT ( v=1; k=2 )\nshop 60 A 192.0.2.10\ny TXT ( b )"
  expect read(text, "a.test") fails Mistake { .. }
}

test "of two numbers before the type, neither is guessed to be the lifetime" {
  expect read("@ 10 14400 MX mail", "a.test") fails Mistake { .. }
}

fn other_lines(text: Str) -> List<Text> { read(text, "a.test").other_lines.map(it => it.spelled()) }

test "a line that no lookup follows keeps its meaning and its lifetime, even by itself" {
  (written, kept) = each(
    (`@ 60 IN txt "A  b;(c)" ; note`, `a.test 60 TXT "A  b;(c)"`),
    (
      "K1._domainkey 1h TXT ( \"p=AbC\" ; one\n\t\"dEf\")",
      `k1._domainkey.a.test 3600 TXT "p=AbC" "dEf"`,
    ),
    (`x 60 TXT "" "ends in \\";note`, `x.a.test 60 TXT "" "ends in \\"`),
    (`x 60 TXT v=DKIM1\;\ p=AbC`, `x.a.test 60 TXT v=DKIM1\;\ p=AbC`),
    (`* 1 TXT "é"`, `*.a.test 300 TXT "é"`),
    (`@ 60 CAA 0 issue "Ca.test; id=1"`, `a.test 60 CAA 0 issue "Ca.test; id=1"`),
    ("_sip._tcp 60 SRV 0 5 5060 Mail", "_sip._tcp.a.test 60 SRV 0 5 5060 mail.a.test."),
    ("_sip._tcp 60 SRV 0 5 5060 sip.b.test", "_sip._tcp.a.test 60 SRV 0 5 5060 sip.b.test."),
    ("_pop._tcp 60 SRV 0 0 0 .", "_pop._tcp.a.test 60 SRV 0 0 0 ."),
    ("$ORIGIN eu.a.test.\n_x 60 SRV 0 0 1 @", "_x.eu.a.test 60 SRV 0 0 1 eu.a.test."),
    ("lab 60 NS ns.b.test.", "lab.a.test 60 NS ns.b.test."),
    ("x 60 PTR y", "x.a.test 60 PTR y.a.test."),
    (`@ 60 NAPTR 1 2 "S" "SIP+D2U" "" sip`, `a.test 60 NAPTR 1 2 "S" "SIP+D2U" "" sip.a.test.`),
    ("x 60 LOC 52 22 N 4 53 E 2m", "x.a.test 60 LOC 52 22 N 4 53 E 2m"),
  )
  expect other_lines(written) == [kept]
}

table Piece | written: Str {
  capital   | "A"
  space     | " "
  tab       | "\t"
  semicolon | ";"
  opening   | "("
  closing   | ")"
  quote     | `\"`
  backslash | `\\`
  accent    | "É"
  kind      | " A 192.0.2.1 "
}

test "quoted text stays exact, whatever it holds and however it's laid out" (
  texts: [List<Piece>; 2],
  is_spread: Bool,
) {
  quoted = texts.map(pieces => "\"{pieces.map(it => it.written).join("")}\"")
  written = if is_spread { "({quoted.join(" ; note\n  ")})" } else { quoted.join("\t ") }
  expect other_lines("x 60 TXT {written}") == ["x.a.test 60 TXT {quoted.join(" ")}"]
}

test "SOA, the domain's own NS, DNSSEC's lines and outside names aren't kept" {
  line = each(
    "@ 60 SOA a. b. 1 2 3 4 5",
    "@ 60 NS ns.b.test.",
    "lab 60 DS 1 13 2 AB",
    "@ 60 DNSKEY 257 3 13 AB",
    "@ 60 RRSIG TXT 13 2 60 20270401 20270301 1 a.test. c2ln",
    "@ 60 NSEC 1.a.test. TXT RRSIG NSEC",
    `b.test. 60 TXT "x"`,
    `nota.test. 60 TXT "x"`,
  )
  expect other_lines("@ 60 A 192.0.2.10\n{line}") == []
}

test "a kept line with no lifetime has the default one, or else the last that was written" {
  text = "@ 60 A 192.0.2.10\nx TXT a\n$TTL 900\ny 120 TXT b\nz TXT c"
  expect other_lines(text) == ["x.a.test 60 TXT a", "y.a.test 120 TXT b", "z.a.test 900 TXT c"]
  expect read("x TXT a", "a.test") fails Mistake { .. }
}

test "a name that has only a kept line is still known to be the domain's" {
  pasted = read("$TTL 60\nk._domainkey CNAME k.keys\nk.keys TXT a", "a.test")
  expect pasted.records == [cname("k._domainkey.a.test", "k.keys.a.test", lifetime: 60)]
}

test "a line that can't be kept whole stops the paste" {
  line = each(
    "_dmarc 60 TXT v=DMARC1; p=none",
    "x 60 TXT ( a\n b; c\n )",
    `x 60 TXT "open`,
    "x 60 TXT \"a\"\n  \"b\"",
    "x 60 TXT",
    "_sip._tcp 60 SRV 5060 mail",
    "_sip._tcp 0 60 SRV 0 5 5060 mail",
    `  spf 60 TXT "a"`,
  )
  expect read("@ 60 A 192.0.2.1\n{line}", "a.test") fails Mistake { .. }
}

test "a line with no lifetime is refused for its semicolon only if that touches a word" {
  (line, message) = each(
    ("x TXT a; b", "Line 1: Put its text in quotes, since a semicolon begins a comment."),
    ("x TXT a ; b", "Line 1: It has no lifetime, and there's no $TTL line above it."),
  )
  _ = read(line, "a.test") catch mistake {
    expect mistake.message == message
    return
  }

  expect false
}

test "no pasted text causes a panic" (text: Text) {
  _ = read(text, "a.test") catch _ { return }
}
