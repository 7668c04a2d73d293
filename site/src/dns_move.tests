import ./fixtures {
  a, cname, everything, move_of, no_mx, old_ip, other_ip, shared_hosting, start, with_dns,
}
import ./plan { plan_for }
import ./zone_file

fn copy_for(move: Move) -> List<Text> {
  slots = plan_for(move, start).slots
  index = slots.find_where(slot => slot.step.purpose == :copy_zone) else panic("no copy")
  (zone_file_at(move, slots, index) else "").lines().map(line => "{line}")
}

test "the copy has a created name and a wildcard, and no outside name or record that's yet to come" {
  records = [
    a("a.test", old_ip),
    no_mx("a.test"),
    cname("*.a.test", "edge.b.test", lifetime: 60),
    a("edge.b.test", other_ip),
    a("nota.test", other_ip),
  ]
  expect copy_for(with_dns(move_of([:moving, :unused, :staying, :unused], records))) == [
    "a.test. 300 A 192.0.2.10",
    "*.a.test. 60 CNAME edge.b.test.",
    "mx.a.test. 3600 A 192.0.2.10",
  ]
}

table Entry  | written: Str {
  address    | "v6 77 AAAA 2001:DB8::1"
  alias      | "s1._domainkey 88 CNAME s1.keys"
  mail_host  | "lists 99 MX 5 in.b.test."
  text       | `s1.keys TXT ( "A; (b" "\"c" )`
  wild_text  | `* 0 TXT "x"`
  service    | "_sip._tcp SRV 0 5 5060 @"
  no_service | "_pop._tcp 1w SRV 0 0 0 ."
  issuer     | `@ CAA 0 issue "Ca.test"`
  child      | "lab NS ns.b.test"
  origin     | "$ORIGIN eu"
}

test "pasting a copy gives the same lines again" (entries: List<Entry>) {
  var move = Move("a.test")
  text = entries[..min(entries.size, 12)].map(it => it.written).join("\n")
  zone_file.read("$TTL 600\n@ A 192.0.2.10\n{text}", "a.test").add_to(edit move)
  copied = zone_copy(move, [])

  var again = Move("a.test")
  zone_file.read(copied.map(line => line.in_zone_file()).join("\n"), "a.test").add_to(edit again)
  expect (again.zone, again.other_lines) == (move.zone, move.other_lines)
}

// The strings that a name server loads from a TXT line's value (RFC 1035, section 5.1).
fn strings_loaded(value: Str) -> List<List<u8>> {
  var strings = List<List<u8>>(), at = 0
  while at < value.size and value[at] != ';' {
    is_quoted = value[at] == '"'
    if is_quoted { at += 1 }
    var string = List<u8>()
    while if is_quoted { value[at] != '"' } else { at < value.size and value[at] != ' ' } {
      if value[at] != '\\' {
        string.push(value[at])
        at += 1
      } else if value[at + 1].is_digit() {
        string.push(u8(value[at + 1..at + 4].to_int() else panic("a broken escape")))
        at += 4
      } else {
        string.push(value[at + 1])
        at += 2
      }
    }

    strings.push(string)
    at += if is_quoted { 2 } else { 1 }
  }

  strings
}

table Letter | written: Str | meant: Str {
  capital    | "Q"          | "Q"
  digit      | "7"          | "7"
  accent     | "é"          | "é"
  wide       | "🌹"         | "🌹"
  semicolon  | `\;`         | ";"
  quote      | `\"`         | `"`
  backslash  | `\\`         | `\`
  space      | `\ `         | " "
  numbered   | `\065`       | "A"
}

table Parting | written: Str | has_comment: Bool {
  space       | " "          | false
  spaces      | " \t\u{a0}"  | false
  next_line   | "\n  "       | false
  comment     | "; b\n  "    | true
  far_comment | " ; b\n  "   | true
  own_comment | "\n ; b\n  " | true
}

// The first word is nearly as long as a string can be, so any of the letters may come at the limit.
test "a name server loads text with no quotes as the one text that it was, or the paste is refused" (
  padding: u8,
  given: [(Letter, Parting?); 6],
  is_spf: Bool,
) {
  (kind, first) =
    (if is_spf { "SPF" } else { "TXT" }, "k".repeat(240 + padding % 16 + padding / 128 * 255))
  written = given.map(((letter, parting)) => "{letter.written}{parting?.written else ""}")
  meant = given.map(((letter, parting)) => "{letter.meant}{if parting is none { "" } else { " " }}")
  has_comment = given.any(it => it.1?.has_comment == true)
  pasted = zone_file.read(
    "x 60 {kind} ( ; a\n {first}{written.join("")}z )",
    "a.test",
  ) catch mistake {
    expect has_comment and mistake.message.contains("in quotes")
    return
  }

  var move = Move("a.test")
  pasted.add_to(edit move)
  [line] = zone_copy(move, []) else panic("not one line")
  strings = strings_loaded(line.in_zone_file().strip_prefix("x.a.test. 60 {kind} ") else "")
  expect not has_comment and strings.all(string => string.size <= 255)
  expect strings.flat_map(string => copy string).utf8() == "{first}{meant.join("")}z"
  expect strings.all(string => string.utf8() is not none)
}

test "the copy quotes text that has no quotes, once, and leaves any other value as it was" {
  (written, copied) = each(
    (`TXT "a" b ; note`, `TXT "a" b`),
    (`TXT a "b"`, `TXT a "b"`),
    (`TXT a\\"b c"`, `TXT a\\"b c"`),
    ("HINFO a b ; note", "HINFO a b"),
    (`TXT ends in \`, `TXT "ends in \\"`),
    ("TXT a b\n; note\nx 60 TXT \"a b\"", `TXT "a b"`),
    ("TXT {"k".repeat(255)}", "TXT \"{"k".repeat(255)}\""),
  )
  var move = with_dns(move_of(everything, shared_hosting()))
  zone_file.read("x 60 {written}", "a.test").add_to(edit move)
  expect copy_for(move)[4..] == ["x.a.test. 60 {copied}"]
}
