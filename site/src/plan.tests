import ./drawn { Case, OddCase }
import ./fixtures {
  a, cname, everything, filtered_move, ip, move_of, mx, new_ip, old_ip, only_website, other_ip,
  shared_hosting, start, with_dns,
}
import ./move { Fate }
import ./steps { Step }

fn slots_of(move: Move) -> List<Slot> { plan_for(move, start - 1).slots }

// The same checklist, with one kind of step taken at another time. Any step that's then out of
// order is brought forward with it.
fn retimed(slots: [Slot], purpose: Purpose, at: Instant) -> List<Slot> {
  slots.map(slot => {
    if Int(slot.step.purpose) <= Int(purpose) {
      Slot { ..slot, at: min(slot.at, at) }
    } else {
      slot
    }
  })
}

fn without(slots: [Slot], purpose: Purpose) -> List<Slot> {
  slots.filter(slot => slot.step.purpose != purpose)
}

test "a plan says when both servers have to run, and whether the account can close" {
  plan = plan_for(move_of(everything, shared_hosting()), start - 1)
  expect (plan.overlap_from, plan.drained_at) == (start + 14_400, start + 14_700)
  expect plan.closes_account
  expect not plan_for(move_of(only_website, shared_hosting()), start).closes_account
}

test "the overlap is shown from the minute in which it begins, to the minute after it ends" {
  move = Move { ..move_of(everything, shared_hosting()), ticks: [start, start, start + 14_459] }
  plan = plan_for(move, start + 14_459)
  expect (plan.switch_time(), plan.safe_time()) == (start + 14_400, start + 14_760)
  expect plan.overlap_seconds() == 360
}

test "closing a second early is refused" {
  move = move_of(everything, shared_hosting())
  expect check(move, retimed(slots_of(move), :close_account, start + 14_700)) is not none
  expect check(move, retimed(slots_of(move), :close_account, start + 14_699)) is none
}

test "switching while the old MX record may be cached is refused" {
  move = move_of(only_website, shared_hosting())
  expect check(move, retimed(slots_of(move), :switch, start + 7200)) is not none
  expect check(move, retimed(slots_of(move), :switch, start + 7199)) is none
}

test "leaving out a protection, or the switch itself, is refused" {
  purpose = each(Purpose.pin, Purpose.reroute, Purpose.switch)
  move = move_of(only_website, shared_hosting())
  slots = slots_of(move).filter(it => it.step.purpose != purpose and it.step.purpose != :restore)
  expect check(move, slots) is none
}

test "closing an account that holds the mail is refused" {
  move = move_of(only_website, shared_hosting())
  closing = Slot { step: Step { purpose: :close_account }, allowed_at: 0, at: start + 90_000 }
  expect check(move, slots_of(move) + [closing]) is none
  expect check(move, without(slots_of(move), :retire) + [closing]) is none
}

test "a checklist is refused if it lacks a step at a hosting company" {
  (fates, ending) = each((everything, Purpose.close_account), (only_website, Purpose.retire))
  move = move_of(fates, shared_hosting())
  expect check(move, without(slots_of(move), each(Purpose.ready, Purpose.collect, ending))) is none
}

test "two steps that are taken in the same second still have to be in the right order" {
  move = move_of(everything, shared_hosting())
  var slots = slots_of(move)
  expect slots.map(slot => slot.step.purpose)
    == [:shorten, :ready, :switch, :collect, :restore, :close_account]
  slots[1].at = slots[2].at
  expect check(move, slots) is not none

  (first, second) = each((1, 2), (3, 5))
  slots.swap(first, second)
  expect check(move, slots) is none
}

test "an account that's empty isn't kept open" {
  move = move_of(everything, shared_hosting())
  retiring = Slot { step: Step { purpose: :retire }, allowed_at: 0, at: start + 90_000 }
  expect check(move, without(slots_of(move), :close_account) + [retiring]) is none
}

test "a step that breaks mail is refused, even if the next one mends it in the same second" {
  move = move_of(only_website, shared_hosting())
  before = move.zone.reply(dns.host("mail.a.test"))
  (address, is_harmless) = each((new_ip, false), (old_ip, true))
  after = a("mail.a.test", address)
  detour = [Edit { before, after }, Edit { before: after, after: before }].map(it => Slot {
    step: Step { purpose: :pin, edit: it },
    allowed_at: 0,
    at: start,
  })

  expect (check(move, detour + slots_of(move)) is not none) == is_harmless
}

test "a step is refused if the lines that it removes aren't the ones being served" {
  move = move_of(everything, shared_hosting())
  var slots = slots_of(move)
  after = a("a.test", new_ip, lifetime: 300)
  (before, is_served) = each(
    (a("a.test", old_ip, lifetime: 300), true),
    (a("a.test", old_ip, lifetime: 14_400), false),
    (a("a.test", other_ip, lifetime: 300), false),
    (a("www.a.test", old_ip, lifetime: 300), false),
  )
  slots[2].step = Step { purpose: :switch, edit: Edit { before, after } }
  expect (check(move, slots) is not none) == is_served
}

test "a step that changes somebody else's record is refused" {
  (name, is_hers) = each(("shop.a.test", true), ("shop.b.test", false))
  move = move_of(everything, shared_hosting() + [a(name, other_ip)])
  change = Edit { before: a(name, other_ip), after: a(name, other_ip, lifetime: 300) }
  slot = Slot { step: Step { purpose: :shorten, edit: change }, allowed_at: 0, at: start }
  expect (check(move, [slot] + slots_of(move)) is not none) == is_hers
}

test "a link whose ticks are out of order gets no plan" {
  move = move_of(everything, shared_hosting())
  expect plan_for(Move { ..move, ticks: [start, start] }, start) succeeds
  expect plan_for(Move { ..move, ticks: [start, start - 1] }, start) fails :failed_check
}

test "a checklist is refused while a name is unmarked, unless it has been begun" {
  slots = slots_of(move_of(everything, shared_hosting()))
  move = move_of(everything, shared_hosting() + [a("ftp.a.test", old_ip)])
  expect check(move, slots) is none
  expect plan_for(Move { ..move, ticks: [start] }, start - 1).slots == slots
}

test "a checklist is refused if it leaves behind a name that was expected to follow" {
  var move = move_of(everything, shared_hosting() + [cname("web.a.test", "a.test")])
  move.zone.put(cname("www.a.test", "web.a.test"))
  changes = [
    a("www.a.test", new_ip, lifetime: 0),
    a("web.a.test", each(old_ip, new_ip), lifetime: 0),
  ]
  var slots = slots_of(move)
  for after in changes {
    step = Step { purpose: :switch, edit: Edit { before: move.zone.reply(after.question), after } }
    slots.insert(2, Slot { step, allowed_at: 0, at: start })
  }

  expect (check(move, slots) is none) == (changes[1].answer == :addresses([ip(old_ip)]))
}

test "a checklist that's to finish early has the same times, whatever hour was once chosen" (
  case: OddCase,
) {
  move = Move { ..case.move(), pace: :soonest }
  plan = plan_for(move, start) catch _ { return }
  plain = plan_for(Move { ..move, switch_not_before: none }, start)
  expect (plan.overlap_from, plan.drained_at) == (plain.overlap_from, plain.drained_at)
}

test "a checklist is refused if a kept host isn't told, or loses its line, or was never asked about" {
  move = filtered_move(everything)
  slots = slots_of(move)
  expect check(move, slots) is not none
  expect check(move, slots.filter(it => it.step.kept_host is none)) is none

  before = move.zone.reply(dns.mail("a.test"))
  change = Edit { before, after: mx("a.test", each(["a.test"], ["a.test", "in.b.test"])) }
  slot = Slot { step: Step { purpose: :reroute, edit: change }, allowed_at: 0, at: start }
  expect check(move, [slot] + slots) is none

  replacing = slots_of(Move { ..move, keeps_host: Map.of(["in.b.test"], name => (name, false)) })
  expect check(Move { ..move, keeps_host: Map() }, replacing) is none
}

test "if only mail moves, and its one host is kept, telling that host is the whole switch" {
  plan = plan_for(filtered_move([:staying, :staying, :moving, :staying]), start - 1)
  expect plan.slots.map(it => (it.step.purpose, it.step.kept_host))
    == [(:ready, none), (:switch, "in.b.test"), (:collect, none), (:retire, none)]
  expect (plan.overlap_from, plan.drained_at) == (start, start)
}

test "a begun move that was never asked about its hosts is planned as if each were replaced" (
  case: OddCase,
) {
  move = OddCase { ..case, case: Case { ..case.case, keeps: [false; 3] } }.move()
  begun = Move { ..move, ticks: [start] }
  plan = plan_for(begun, start) catch _ { return }
  expect plan_for(Move { ..begun, keeps_host: Map() }, start).slots == plan.slots
}

test "a replaced host is waited out, even at the address of one that's kept" {
  var move = filtered_move(everything)
  move.zone.put(mx("a.test", ["in.b.test", "spare.b.test"], lifetime: 86_400))
  move.zone.put(a("spare.b.test", other_ip))
  (move.keeps_host["spare.b.test"], move.pace) = (false, :soonest)
  plan = plan_for(move, start - 1)
  expect plan.drained_at == start + 86_400 and plan.slots.last()?.at == start + 86_400
  expect check(move, retimed(plan.slots, :close_account, start + 86_399)) is none
}

fn signed_move(fates: [Fate]) -> Move {
  var move = with_dns(move_of(fates, shared_hosting()))
  move.name_servers.has_ds = true
  move
}

test "changing the name servers or ending the move a second early is refused" {
  (fates, ending) = each((everything, Purpose.close_account), (only_website, Purpose.retire))
  (purpose, at) = each((Purpose.delegate, start + 86_400), (ending, start + 259_200))
  move = signed_move(fates)
  expect check(move, retimed(slots_of(move), purpose, at)) is not none
  expect check(move, retimed(slots_of(move), purpose, at - 1)) is none
}

test "a checklist is refused if it lacks a step of the DNS's move, or has one that isn't called for" {
  move = signed_move(everything)
  slots = slots_of(move)
  expect check(move, without(slots, each(Purpose.unsign, Purpose.copy_zone, Purpose.delegate)))
    is none
  expect check(with_dns(move), slots) is none
  expect check(move_of(everything, shared_hosting()), slots) is none
}

test "a change after the copy is refused unless it's made at both" {
  move = signed_move(only_website)
  var slots = slots_of(move)
  purpose = each(Purpose.reroute, Purpose.switch, Purpose.restore)
  for edit slot in slots {
    if slot.step.purpose == purpose { slot.step.is_at_both = false }
  }

  expect check(move, slots) is none
}

test "moving the DNS adds its steps, and with no DS record changes no other's time but the last's" (
  case: OddCase,
) {
  plain = plan_for(case.move(), start) catch _ { return }
  plan = plan_for(with_dns(case.move()), start)
  others = without(without(plan.slots, :copy_zone), :delegate)
    .map(slot => Slot { ..slot, step: Step { ..slot.step, is_at_both: false } })
  expect others[..others.size - 1] == plain.slots[..plain.slots.size - 1]
  expect (plan.overlap_from, plan.drained_at) == (plain.overlap_from, plain.drained_at)
  expect plan.closes_account == plain.closes_account
}
