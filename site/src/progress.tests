import ./dns { Place }
import ./drawn { Case }
import ./fixtures {
  everything, filtered_move, ip, mistyped_ip, move_of, new_ip, old_ip, only_website, other_ip,
  shared_hosting, start,
}
import ./slow_caches { cached, ends }
import ./steps { Purpose }

test "steps are ticked in order, once each, and not before they're due" {
  var move = move_of(everything, shared_hosting())
  expect not tick(edit move, 1, start)
  expect tick(edit move, 0, start)
  expect not tick(edit move, 0, start)
  expect not tick(edit move, 1, start - 1)
  expect tick(edit move, 1, start)
  expect not tick(edit move, 2, start + 14_399)
  expect tick(edit move, 2, start + 14_400)

  untick(edit move, 1)
  untick(edit move, 2)
  untick(edit move, 2)
  expect move.ticks == [start, start]
}

test "a wait that ends in the middle of a minute lasts until the next whole one" {
  var move = Move { ..move_of(everything, shared_hosting()), ticks: [start + 1, start + 1] }
  expect not tick(edit move, 2, start + each(14_400, 14_459))
  expect tick(edit move, 2, start + 14_461)
  expect not tick(edit move, 3, start + each(14_760, 14_819))
  expect tick(edit move, 3, start + 14_820)
}

// The move with a mistyped address, once the first step with this purpose has been ticked.
fn mistyped_until(planned: Move, purpose: Purpose) -> Move {
  var move = Move { ..planned, new_addresses: [ip(mistyped_ip)] }
  while next_slot(plan_for(move, start)) is some(slot) {
    expect tick(edit move, move.ticks.size, slot.at)
    if slot.step.purpose == purpose { return move }
  }

  panic("no such step")
}

test "a correction changes only the addresses, until a switch is ticked" {
  planned = move_of(each(everything, only_website), shared_hosting())
  var move = mistyped_until(planned, :switch)
  expect correct_addresses(edit move, [ip(new_ip)], start) fails Refusal.switched
  expect move == mistyped_until(planned, :switch)

  untick(edit move, move.ticks.size - 1)
  correct_addresses(edit move, [ip(new_ip)], start)
  expect move == Move { ..planned, ticks: mistyped_until(planned, :ready).ticks }
}

test "telling a kept mail host is a switch, and its address can't be the new server's" {
  var move = mistyped_until(filtered_move([:staying, :staying, :moving, :staying]), :switch)
  expect plan_for(move, start).slots[move.ticks.size - 1].step.kept_host == "in.b.test"
  expect correct_addresses(edit move, [ip(new_ip)], start) fails Refusal.switched

  untick(edit move, move.ticks.size - 1)
  expect correct_addresses(edit move, [ip(other_ip)], start) fails Refusal.no_plan(_)
  correct_addresses(edit move, [ip(new_ip)], start)
}

test "a correction needs an address, and none of them may be the old server's" {
  was = mistyped_until(move_of(everything, shared_hosting()), :shorten)
  var move = copy was
  addresses: List<Addr> = each([], [ip(old_ip)], [ip(new_ip), ip(old_ip)])
  expect correct_addresses(edit move, addresses, start) fails Refusal.no_plan(_)
  expect move == was
}

test "a name that was created for the new server stops a correction, and one for the old doesn't" {
  var replacing = filtered_move(everything)
  replacing.keeps_host["in.b.test"] = false
  var move = mistyped_until(replacing, :create)
  addresses: List<Addr> = each([ip(new_ip)], [ip(mistyped_ip), ip("2001:db8::80")])
  expect correct_addresses(edit move, addresses, start) fails Refusal.published(_)
  expect move == mistyped_until(replacing, :create)
  untick(edit move, move.ticks.size - 1)
  correct_addresses(edit move, addresses, start)

  move = mistyped_until(move_of([:moving, :moving, :staying, :unused], shared_hosting()), :create)
  correct_addresses(edit move, addresses, start)
  expect move.new_addresses == addresses
}

test "a move that has a plan can be carried out safely, however late its steps are" (case: Case) {
  var move = case.move(), now: Instant = start
  var plan = plan_for(move, now) catch obstacle {
    expect obstacle is :nothing_moves | :dead_end(_)
    return
  }

  while next_slot(plan) is some(slot) {
    index = move.ticks.size
    now = max(now, slot.allowed_at) + (case.delays.get(index) else 0) * 60
    expect tick(edit move, index, now)
    plan = plan_for(move, now)
  }

  kept = move.kept_addresses().map(address => Place.server(address))
  replaced = move.replaced_hosts()
  var last_visit = 0
  for second in start - 1..now + 660 by 60 {
    for service in move.in_use() {
      original = ends(plan, :name(service.question()), start - 1)
      found = ends(plan, :name(service.question()), second)
      if service.is_staying() { expect Set.of(found) == Set.of(original) }
      is_old = found.any(end => original.has(end) and not kept.has(end))
      is_replaced = service.is_mail() and cached(plan, service.question(), second)
        .any(record => { record.mail_hosts().any(line => replaced.has(line.name)) })

      if service.is_moving() and (is_old or is_replaced) { last_visit = second }
    }
  }

  // A kept host delivers to the old server until it's told not to.
  for slot in plan.slots {
    if slot.step.kept_host is not none { last_visit = max(last_visit, slot.at - 1) }
  }

  expect plan.drained_at == last_visit + 1
  expect now >= plan.drained_at
}
