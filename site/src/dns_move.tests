import ./advice
import ./drawn { start }
import ./fixtures {
  a, cname, everything, move_of, no_mx, old_ip, other_ip, shared_hosting, with_dns,
}
import ./plan { plan_for }
import ./zone_file

fn copy_for(move: Move) -> List<Text> {
  slots = plan_for(move, start).slots
  index = slots.find_where(slot => slot.step.purpose == :copy_zone) else panic("no copy")
  (zone_file_at(move, slots, index) else "").lines().map(line => "{line}")
}

test "the copy has a created name and a wildcard, and no outside name or record that's yet to come" {
  records = [
    a("a.test", old_ip),
    no_mx("a.test"),
    cname("*.a.test", "edge.b.test", lifetime: 60),
    a("edge.b.test", other_ip),
    a("nota.test", other_ip),
  ]
  expect copy_for(with_dns(move_of([:moving, :unused, :staying, :unused], records))) == [
    "a.test. 300 A 192.0.2.10",
    "*.a.test. 60 CNAME edge.b.test.",
    "mx.a.test. 3600 A 192.0.2.10",
  ]
}

table Entry  | written: Str {
  address    | "v6 77 AAAA 2001:DB8::1"
  alias      | "s1._domainkey 88 CNAME s1.keys"
  mail_host  | "lists 99 MX 5 in.b.test."
  text       | `s1.keys TXT ( "A; (b" "\"c" )`
  wild_text  | `* 0 TXT "x"`
  service    | "_sip._tcp SRV 0 5 5060 @"
  no_service | "_pop._tcp 1w SRV 0 0 0 ."
  issuer     | `@ CAA 0 issue "Ca.test"`
  child      | "lab NS ns.b.test"
  origin     | "$ORIGIN eu"
}

test "pasting a copy gives the same lines again" (entries: List<Entry>) {
  var move = Move("a.test")
  text = entries[..min(entries.size, 12)].map(it => it.written).join("\n")
  zone_file.read("$TTL 600\n@ A 192.0.2.10\n{text}", "a.test").add_to(edit move)
  copied = zone_copy(move, [])

  var again = Move("a.test")
  zone_file.read(copied.map(line => line.in_zone_file()).join("\n"), "a.test").add_to(edit again)
  expect (again.zone, again.other_lines) == (move.zone, move.other_lines)
}

test "SPF and DKIM are warned of only if the DNS moves with no TXT line" {
  (line, moves_dns, is_warned) = each(
    (`@ 60 CAA 0 issue "ca.test"`, true, true),
    (`@ 60 CAA 0 issue "ca.test"`, false, false),
    (`@ 60 TXT "x"`, true, false),
  )
  var move = Move { ..with_dns(move_of(everything, shared_hosting())), wants_dns_moved: moves_dns }
  zone_file.read(line, "a.test").add_to(edit move)
  expect advice.warnings(plan_for(move, start)).any(it => it.contains("SPF and DKIM")) == is_warned
}

test "subdomains are warned of together, and only if their name servers are being left" {
  var move = with_dns(move_of(everything, shared_hosting()))
  lines = "$TTL 60\n@ TXT x\nshop NS NS.Old.test\nlab NS ns.new.test.\neu.b NS ns.old.test.\nx PTR ns.old.test."
  zone_file.read(lines, "a.test").add_to(edit move)
  expect advice.warnings(plan_for(move, start)) == [
    "Still on the old name servers: shop.a.test and eu.b.a.test. Their zones must be moved first, or they stop working when those servers go off.",
  ]

  // With these lifetimes, the name servers don't delay the last wait.
  (move.name_servers.zone_lifetime, move.name_servers.registry_lifetime) = (60, 60)
  plan = plan_for(move, start)
  expect plan.slots == plan_for(Move { ..move, other_lines: [] }, start).slots
  expect advice.wait_before(
    plan,
    plan.slots.find_where(it => it.step.purpose == :collect) else 0,
  )?.reason == "for the old answers for what has moved to expire"

  for kept in [
    Move { ..move, wants_dns_moved: false },
    Move { ..move, is_dns_in_old_account: false },
  ] {
    expect advice.warnings(plan_for(kept, start)) == []
  }
}
