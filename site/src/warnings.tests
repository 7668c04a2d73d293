import ./advice
import ./fixtures { everything, move_of, shared_hosting, start, with_dns }
import ./plan { plan_for }
import ./zone_file

fn texts_for(move: Move) -> List<Text> { all_for(plan_for(move, start)).map(it => it.text) }

test "SPF and DKIM are warned of only if the DNS moves with no TXT line" {
  (line, moves_dns, is_warned) = each(
    (`@ 60 CAA 0 issue "ca.test"`, true, true),
    (`@ 60 CAA 0 issue "ca.test"`, false, false),
    (`@ 60 TXT "x"`, true, false),
  )
  var move = Move { ..with_dns(move_of(everything, shared_hosting())), wants_dns_moved: moves_dns }
  zone_file.read(line, "a.test").add_to(edit move)
  expect texts_for(move).any(it => it.contains("SPF and DKIM")) == is_warned
}

test "subdomains are warned of together, and only if their name servers are being left" {
  var move = with_dns(move_of(everything, shared_hosting()))
  lines = "$TTL 60\n@ TXT x\nshop NS NS.Old.test\nlab NS ns.new.test.\neu.b NS ns.old.test.\nx PTR ns.old.test."
  zone_file.read(lines, "a.test").add_to(edit move)
  expect texts_for(move) == [
    "Still on the old name servers: shop.a.test and eu.b.a.test. Their zones must be moved first, or they stop working when those servers go off.",
  ]

  // With these lifetimes, the name servers don't delay the last wait.
  (move.name_servers.zone_lifetime, move.name_servers.registry_lifetime) = (60, 60)
  plan = plan_for(move, start)
  expect plan.slots == plan_for(Move { ..move, other_lines: [] }, start).slots
  expect advice.wait_before(
    plan,
    plan.slots.find_where(it => it.step.purpose == :collect) else 0,
  )?.reason == "for the old answers for what has moved to expire"

  for kept in [
    Move { ..move, wants_dns_moved: false },
    Move { ..move, is_dns_in_old_account: false },
  ] {
    expect texts_for(kept) == []
  }
}
