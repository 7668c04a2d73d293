import ./fixtures {
  a, everything, move_of, mx, no_mx, old_ip, only_website, other_ip, shared_hosting, start,
  with_dns,
}
import ./steps { steps_for }

fn times(move: Move, now: Instant = start - 1) -> List<(Purpose, Int)> {
  schedule(move, steps_for(move), now).map(slot => (slot.step.purpose, slot.at - start))
}

fn time_of(move: Move, purpose: Purpose, now: Instant = start - 1) -> Int? {
  times(move, now: now).first_where(it => it.0 == purpose)?.1
}

test "a patient switch waits out the previous lifetime, and the end waits out the short one" {
  expect times(move_of(only_website, shared_hosting())) == [
    (:shorten, 0), (:pin, 0), (:reroute, 0), (:ready, 0),
    (:switch, 14_400), (:collect, 14_700), (:restore, 14_700), (:retire, 14_700),
  ]
}

test "the soonest switch waits only for the mail, and the end still waits out the long lifetime" {
  move = Move { ..move_of(only_website, shared_hosting()), pace: :soonest }
  expect time_of(move, :switch) == 7200
  expect time_of(move, :retire) == 14_400
}

test "a patient switch waits for the mail too, if that takes longer" {
  var move = move_of(only_website, shared_hosting())
  move.zone.put(mx("a.test", ["a.test"], lifetime: 86_400))
  expect time_of(move, :switch) == 86_400
}

test "a new name isn't used until caches have forgotten that it didn't exist" {
  move = move_of(
    [:moving, :unused, :staying, :unused],
    [a("a.test", old_ip, lifetime: 60), no_mx("a.test")],
  )
  expect times(move)[..4] == [(:create, 0), (:reroute, 1800), (:ready, 1800), (:switch, 3600)]
}

test "a new name isn't used while a wildcard's answer for it may be cached" {
  (lifetime, wait) = each((604_800, 604_800), (60, 1800))
  move = move_of(
    [:moving, :unused, :staying, :unused],
    [
      a("a.test", old_ip, lifetime: 60),
      no_mx("a.test"),
      a("*.a.test", other_ip, lifetime: lifetime),
    ],
  )
  expect times(move)[..2] == [(:create, 0), (:reroute, wait)]
}

test "a chosen hour can put the switch off, but can't bring it forward" {
  move = move_of(everything, shared_hosting())
  expect time_of(Move { ..move, switch_not_before: start + 60_000 }, :close_account) == 60_300
  expect time_of(Move { ..move, switch_not_before: start + 60 }, :switch) == 14_400
}

test "waits count from the tick, and a step that's overdue pushes back the end" {
  move = Move { ..move_of(everything, shared_hosting()), ticks: [start + 1010] }
  expect time_of(move, :switch, now: start + 2000) == 15_420
  expect time_of(move, :close_account, now: start + 30_000) == 30_360
}

test "the name servers change once the DS record is forgotten, and only the last step waits for them" {
  var move = with_dns(move_of(only_website, shared_hosting()))
  (move.name_servers.has_ds, move.name_servers.ds_lifetime) = (true, 600)
  expect times(move) == [
    (:unsign, 0), (:shorten, 0), (:pin, 0), (:copy_zone, 0),
    (:delegate, 600), (:reroute, 600), (:ready, 600),
    (:switch, 14_400), (:collect, 14_700), (:restore, 14_700), (:retire, 173_400),
  ]
}

test "the last step waits for the longer of the name servers' lifetimes, or else for the overlap" {
  (zone, registry, end) = each((259_200, 60, 259_200), (60, 20_000, 20_040), (60, 60, 14_700))
  var move = with_dns(move_of(everything, shared_hosting()))
  (move.name_servers.zone_lifetime, move.name_servers.registry_lifetime) = (zone, registry)
  expect time_of(move, :close_account) == end
}
