import ./fixtures { everything, move_of, shared_hosting, with_dns }
import ./move { Move, Obstacle }

test "the first gap or contradiction in the answers about name servers is found" {
  sound = NameServers {
    old_names: ["a.old.test", "b.old.test"],
    new_names: ["a.new.test"],
    has_ds: false,
  }

  (answers, gap): (NameServers, Gap?) = each(
    (sound, none),
    (NameServers { ..sound, new_names: ["ns.nota.test"], has_ds: true }, none),
    (NameServers { ..sound, old_names: [] }, :no_old),
    (NameServers { ..sound, new_names: [] }, :no_new),
    (NameServers { ..sound, new_names: ["a.new.test", "b.old.test"] }, :old_and_new("b.old.test")),
    (NameServers { ..sound, old_names: ["ns.a.test"] }, :under_domain("ns.a.test")),
    (NameServers { ..sound, new_names: ["a.test"] }, :under_domain("a.test")),
    (NameServers { ..sound, has_ds: none }, :ds_unknown),
  )
  expect answers.gap("a.test") == gap
}

test "the name servers are needed only if the DNS is in the old account, and moves" {
  move = Move { ..with_dns(move_of(everything, shared_hosting())), name_servers: NameServers {} }
  expect move.check_answers() fails Obstacle.name_servers(:no_old)
  expect Move { ..move, wants_dns_moved: false }.check_answers() succeeds
  expect Move { ..move, is_dns_in_old_account: false }.check_answers() succeeds
}

test "something besides the DNS has to move" {
  move = with_dns(move_of([:staying, :staying, :staying, :staying], shared_hosting()))
  expect move.check_answers() fails Obstacle.nothing_moves
}
