import ../fixtures { a, everything, move_of, mx, other_ip, shared_hosting }

test "the account can close only if nothing is left in it" {
  var move = move_of(everything, shared_hosting())
  expect move.can_close_old_account()
  move.is_dns_in_old_account = true
  expect not move.can_close_old_account()
}

test "the records outweigh a belief that the mail is hosted elsewhere" {
  var move = move_of([:moving, :moving, :elsewhere, :unused], shared_hosting())
  expect not move.can_close_old_account()
  move.zone.put(mx("a.test", ["in.b.test"]))
  move.zone.put(a("in.b.test", other_ip))
  expect move.can_close_old_account()
  move.services[2].fate = :staying
  expect not move.can_close_old_account()
}
