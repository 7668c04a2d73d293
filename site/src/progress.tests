import ./diagram { diagram }
import ./dns { Place, Question, Record, host }
import ./drawn { Case, Minutes }
import ./fixtures {
  everything, filtered_move, ip, mistyped_ip, move_of, new_ip, old_ip, only_website, other_ip,
  shared_hosting, start, with_dns,
}
import ./letters
import ./steps { Purpose }
import ./timeline

test "steps are ticked in order, once each, and not before they're due" {
  var move = move_of(everything, shared_hosting())
  expect not tick(edit move, 1, start)
  expect tick(edit move, 0, start)
  expect not tick(edit move, 0, start)
  expect not tick(edit move, 1, start - 1)
  expect tick(edit move, 1, start)
  expect not tick(edit move, 2, start + 14_399)
  expect tick(edit move, 2, start + 14_400)

  untick(edit move, 1)
  untick(edit move, 2)
  untick(edit move, 2)
  expect move.ticks == [start, start]
}

test "a wait that ends in the middle of a minute lasts until the next whole one" {
  var move = Move { ..move_of(everything, shared_hosting()), ticks: [start + 1, start + 1] }
  expect not tick(edit move, 2, start + each(14_400, 14_459))
  expect tick(edit move, 2, start + 14_461)
  expect not tick(edit move, 3, start + each(14_760, 14_819))
  expect tick(edit move, 3, start + 14_820)
}

// The move with a mistyped address, once the first step with this purpose has been ticked.
fn mistyped_until(planned: Move, purpose: Purpose) -> Move {
  var move = Move { ..planned, new_addresses: [ip(mistyped_ip)] }
  while next_slot(plan_for(move, start)) is some(slot) {
    expect tick(edit move, move.ticks.size, slot.at)
    if slot.step.purpose == purpose { return move }
  }

  panic("no such step")
}

test "a correction changes only the addresses, until a switch is ticked" {
  planned = move_of(each(everything, only_website), shared_hosting())
  var move = mistyped_until(planned, :switch)
  expect correct_addresses(edit move, [ip(new_ip)], start) fails Refusal.switched
  expect move == mistyped_until(planned, :switch)

  untick(edit move, move.ticks.size - 1)
  correct_addresses(edit move, [ip(new_ip)], start)
  expect move == Move { ..planned, ticks: mistyped_until(planned, :ready).ticks }
}

test "telling a kept mail host is a switch, and its address can't be the new server's" {
  var move = mistyped_until(filtered_move([:staying, :staying, :moving, :staying]), :switch)
  expect plan_for(move, start).slots[move.ticks.size - 1].step.kept_host == "in.b.test"
  expect correct_addresses(edit move, [ip(new_ip)], start) fails Refusal.switched

  untick(edit move, move.ticks.size - 1)
  expect correct_addresses(edit move, [ip(other_ip)], start) fails Refusal.no_plan(_)
  correct_addresses(edit move, [ip(new_ip)], start)
}

test "a correction needs an address, and none of them may be the old server's" {
  was = mistyped_until(move_of(everything, shared_hosting()), :shorten)
  var move = copy was
  addresses: List<Addr> = each([], [ip(old_ip)], [ip(new_ip), ip(old_ip)])
  expect correct_addresses(edit move, addresses, start) fails Refusal.no_plan(_)
  expect move == was
}

test "a name that was created for the new server stops a correction, and one for the old doesn't" {
  var replacing = filtered_move(everything)
  replacing.keeps_host["in.b.test"] = false
  var move = mistyped_until(replacing, :create)
  addresses: List<Addr> = each([ip(new_ip)], [ip(mistyped_ip), ip("2001:db8::80")])
  expect correct_addresses(edit move, addresses, start) fails Refusal.published(_)
  expect move == mistyped_until(replacing, :create)
  untick(edit move, move.ticks.size - 1)
  correct_addresses(edit move, addresses, start)

  move = mistyped_until(move_of([:moving, :moving, :staying, :unused], shared_hosting()), :create)
  correct_addresses(edit move, addresses, start)
  expect move.new_addresses == addresses
}

// The rest of this file carries out generated moves, with generated delays. Every time in them is
// a whole number of minutes, so that a slow model can try each one.

// Every record that a cache could hold at `now`, found by asking the name servers at each minute,
// and at the last second of each. An answer is used until its lifetime has passed.
fn cached(plan: Plan, question: Question, now: Int) -> List<Record> {
  var found = List<Record>()
  for minute in now / 60 - 10..=now / 60 {
    for asked in [minute * 60, minute * 60 + 59] {
      var record = plan.move.zone.reply(question)
      for slot in plan.slots {
        if slot.step.edit is some(change)
            and change.after.question == question
            and slot.at <= asked {
          record = change.after
        }
      }

      if asked <= now <= asked + record.lifetime and not found.has(record) { found.push(record) }
    }
  }

  found
}

// A name that no service uses may be in a loop, which a resolver gives up on.
fn ends(plan: Plan, from: Place, now: Int, hops: Int = 12) -> List<Place> {
  :name(question) = from else return [from]
  if hops == 0 { return [:nowhere] }
  cached(plan, question, now)
    .flat_map(it => it.leads_to())
    .flat_map(next => ends(plan, next, now, hops: hops - 1))
}

test "a move that has a plan can be carried out safely, however late its steps are" (case: Case) {
  var move = case.move(), now: Instant = start
  var plan = plan_for(move, now) catch obstacle {
    expect obstacle is :nothing_moves | :dead_end(_)
    return
  }

  while next_slot(plan) is some(slot) {
    index = move.ticks.size
    now = max(now, slot.allowed_at) + (case.delays.get(index) else 0) * 60
    expect tick(edit move, index, now)
    plan = plan_for(move, now)
  }

  kept = move.kept_addresses().map(address => Place.server(address))
  replaced = move.replaced_hosts()
  var last_visit = 0
  for second in start - 1..now + 660 by 60 {
    for service in move.in_use() {
      original = ends(plan, :name(service.question()), start - 1)
      found = ends(plan, :name(service.question()), second)
      if service.is_staying() { expect Set.of(found) == Set.of(original) }
      is_old = found.any(end => original.has(end) and not kept.has(end))
      is_replaced = service.is_mail() and cached(plan, service.question(), second)
        .any(record => { record.mail_hosts().any(line => replaced.has(line.name)) })

      if service.is_moving() and (is_old or is_replaced) { last_visit = second }
    }
  }

  // A kept host delivers to the old server until it's told not to.
  for slot in plan.slots {
    if slot.step.kept_host is not none { last_visit = max(last_visit, slot.at - 1) }
  }

  expect plan.drained_at == last_visit + 1
  expect now >= plan.drained_at
}

test "a plan's chart and map never show anyone astray, and end with the old server unused" (
  case: Case,
) {
  plan = plan_for(case.move(), start) catch _ { return }
  chart = timeline.planned(plan)

  // The map doesn't show mail going on to the old server from a kept host's address.
  kept = plan.move.kept_addresses()
  is_out_of_sight = plan.old_addresses.is_empty()
    or plan.move.replaced_hosts()
      .any(name => plan.move.zone.addresses(host(name)).any(it => kept.has(it)))
  for phase in chart.phases {
    drawn = diagram(plan.move, chart.history, chart.moment_in(phase))
    expect drawn.nodes.all(node => node.strays.is_empty())
    visitors = drawn.nodes.first_where(node => node.spot == :old_server)?.services else []
    (is_visited, is_needed) = (visitors.any(it => it.is_moving()), phase.from < plan.safe_time())
    expect is_visited == is_needed or (is_needed and is_out_of_sight)
  }

  for index, service in plan.move.in_use() {
    tones = chart.services[index].bars.map(bar => bar.tone)
    if service.is_moving() {
      expect tones.first() == :old_server and tones.last() == :new_server
    }
  }

  shortcut = timeline.shortcut(plan)
  goes_astray = shortcut.services.any(lane => lane.bars.any(bar => bar.tone == :astray))
  expect goes_astray == not plan.move.entangled().is_empty()
}

test "the closing step names just the records that still lead to the old server" (case: Case) {
  // With nothing staying, most of these moves close the account.
  plan = plan_for(case.without_staying().move(), start) catch _ { return }
  if not plan.closes_account { return }

  left = plan.move.zone.records
    .filter(record => record.answer != :nothing)
    .map(record => record.question)
    .filter(question => {
      ends(plan, :name(question), plan.safe_time())
        .any(end => end is :server(address) and plan.old_addresses.has(address))
    })

  closing = letters.ticket_note(plan, "UTC", at => "{at}").lines().last() else ""
  expect closing.contains("No cached record") == left.is_empty()
  named = closing.replace(",", "").words().list().filter(word => word.ends_with(".test"))
  expect named.join(" ") == left.map(question => question.name).join(" ")
}

test "if the DNS moves, the chart has the end of the overlap, and nothing can close before the end" (
  case: Case,
  lifetime: Minutes,
) {
  var move = with_dns(case.move())
  (move.name_servers.zone_lifetime, move.name_servers.registry_lifetime) = (0, lifetime * 300)
  plan = plan_for(move, start) catch _ { return }
  chart = timeline.planned(plan)
  begins = chart.phases.map(phase => phase.from)
  expect begins.has(plan.overlap_end())

  changed = plan.slots.first_where(slot => slot.step.purpose == :delegate)?.at else 0
  expect begins[chart.servers[2].bars[0].count] == changed + lifetime * 300
  expect chart.servers[0].bars.all(
    it => it.tone == :old_on or begins[it.first] == plan.slots.last()?.at
  )
}
