import json
import ./zone_file { read }

test "a move that doesn't say whether its day was assumed keeps that day" {
  saved = `{"domain":"a.test","services":[],"zone":{"records":[],"missing_lifetime":86400}}`
  var move = json.decode<Move>(saved)
  read("@ 60 SOA a. b. 1 2 3 4 300\n@ 60 A 192.0.2.10", "a.test").add_to(edit move)
  expect move.zone.missing_lifetime == 86_400
}

test "a second paste replaces the lines of its own type, and an alias replaces them all" {
  (again, kept) = each(
    ("www 60 A 198.51.100.25", "www.a.test 600 AAAA 2001:db8::1, www.a.test 600 A 198.51.100.25"),
    ("www 900 AAAA 2001:db8::2", "www.a.test 900 A 192.0.2.10, www.a.test 900 AAAA 2001:db8::2"),
    ("www 60 CNAME @", "www.a.test 600 CNAME a.test"),
  )
  var move = Move("a.test")
  for text in ["www 600 A 192.0.2.10\nwww 600 AAAA 2001:db8::1", again] {
    read(text, "a.test").add_to(edit move)
  }

  expect move.zone.records.flat_map(zone_text.lines).map(line => line.spelled()).join(", ") == kept
}

test "a second paste replaces the kept lines of its own name and type, if it repeats them all" {
  var move = Move("a.test")
  read("$TTL 60\n@ TXT a\n@ TXT b\n@ CAA 0 issue c\nx TXT d", "a.test").add_to(edit move)
  read("$TTL 30\n@ TXT e\n@ TXT e\n@ TXT \"b\"\n@ TXT a", "a.test").add_to(edit move)
  expect move.other_lines.map(it => it.spelled()) == [
    "a.test 60 CAA 0 issue c",
    "x.a.test 60 TXT d",
    "a.test 30 TXT e",
    `a.test 30 TXT "b"`,
    "a.test 30 TXT a",
  ]
}

test "a refusal shows just the lines that would be dropped, and the paste passes with them added" {
  var move = Move("a.test")
  first = "$TTL 60\n@ TXT a b\n@ TXT \"c  d\"\n@ TXT e\nx TXT f\nlab NS ns.b.test.\n_s SRV 0 0 1 x"
  read(first, "a.test").add_to(edit move)
  second = "$TTL 30\n@ TXT A b\n@ TXT c d\n@ TXT e\nlab NS ns.c.test.\n_s SRV 0 0 2 x"
  read(second, "a.test").add_to(edit move) catch mistake {
    shown = mistake.message.cut('\n').1 else ""
    expect shown.lines() == [
      `a.test. 60 TXT "a b"`,
      `a.test. 60 TXT "c  d"`,
      "lab.a.test. 60 NS ns.b.test.",
      "_s.a.test. 60 SRV 0 0 1 x.a.test.",
    ]
    read("{second}\n{shown}", "a.test").add_to(edit move)
    expect move.other_lines.size == 10
    return
  }

  expect false
}

test "the domain's NS lines fill in the old name servers, and never shorten a given lifetime" {
  var move = Move("a.test")
  pastes: List<(Text, List<Text>, Lifetime?)> = [
    ("@ 60 A 192.0.2.10\n@ NS ns.b.test.", ["ns.b.test"], none),
    ("@ 1800 NS NS1.b.test.\n@ 900 NS ns2.b.test", ["ns1.b.test", "ns2.b.test"], 1800),
    ("lab 1w NS x.b.test.\nb.test. 1w NS y.b.test.", ["ns1.b.test", "ns2.b.test"], 1800),
    ("a.test. 60 IN NS ns3.b.test.", ["ns3.b.test"], 1800),
    ("@ 3d NS ns3.b.test.", ["ns3.b.test"], 259_200),
  ]
  for (text, names, lifetime) in pastes {
    read(text, "a.test").add_to(edit move)
    expect (move.name_servers.old_names, move.name_servers.zone_lifetime) == (names, lifetime)
  }
}
