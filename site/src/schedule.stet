// Gives each step a time. Like steps.stet, this only proposes, and plan.stet checks the result.
import ./caches { Change, History, Instant, forever, may_name, may_visit }
import ./move { Move }
import ./steps { Purpose, Step }

// `at` is when the step was ticked, or else the first whole minute at which it can be. It mustn't
// be taken before `allowed_at`.
pub data Slot { step: Step, allowed_at: Instant, at: Instant }

// Times are shown in minutes, so they're rounded up, and never down.
pub fn whole_minute(at: Instant) -> Instant {
  claim at <= result < at + 60
  claim result % 60 == 0 or result == forever

  min(at.ceil_div(60) * 60, forever)
}

// One change for each step that has an edit, in the order of the steps, and no others.
pub spec fn changes_of(slots: [Slot]) -> [Change] {
  slots.flat_map(slot => match slot.step.edit {
    some(change) => [Change { at: slot.at, record: change.after }]
    none => []
  })
}

// What the name servers do if the checklist is followed.
pub fn history_of(move: Move, slots: [Slot]) -> History {
  claim result.zone == move.zone and result.changes == changes_of(slots)
  claim every slot in slots {
    if slot.step.edit is some(change) {
      result.changes.has(Change { at: slot.at, record: change.after })
    }
  }

  changes =
    slots.filter_map(slot => slot.step.edit.map(it => Change { at: slot.at, record: it.after }))
  History { zone: move.zone, changes }
}

// Whether a step has waited long enough at `now`, given when the `earlier` ones were taken. This is
// the rule, and it shares nothing with the code below that works out the waits.
pub spec fn has_waited(move: Move, earlier: [Slot], purpose: Purpose, now: Int) -> Bool {
  opaque

  match purpose {
    :unsign | :shorten | :create | :pin | :copy_zone | :ready => true
    :delegate => has_passed_since(earlier, :unsign, move.name_servers.lifetime_of_ds(), now)
    :reroute => are_new_names_known(move, earlier, now)
    :switch => are_new_names_known(move, earlier, now)
      and has_taken_effect(earlier, :pin, now)
      and has_taken_effect(earlier, :reroute, now)
      and if move.pace == :patient {
        has_taken_effect(earlier, :shorten, now) and (move.switch_not_before else 0) <= now
      }
    :collect | :restore | :retire | :close_account => has_drained(
      move,
      history_of(move, earlier),
      now,
    )
      and are_hosts_done(move, earlier, now)
      and if purpose is :retire | :close_account {
        has_passed_since(earlier, :delegate, move.name_servers.lifetime(), now)
      }
  }
}

spec fn has_passed_since(slots: [Slot], purpose: Purpose, seconds: Int, now: Int) -> Bool {
  every slot in slots {
    if slot.step.purpose == purpose { slot.at + seconds <= now }
  }
}

// Whether the previous lifetime has passed, of each record that such a step replaced.
spec fn has_taken_effect(slots: [Slot], purpose: Purpose, now: Int) -> Bool {
  every slot in slots {
    if slot.step.purpose == purpose { slot.at + (slot.step.edit?.before.lifetime else 0) <= now }
  }
}

// Whether no cache can still say that a created name doesn't exist, or give the wildcard's answer.
spec fn are_new_names_known(move: Move, slots: [Slot], now: Int) -> Bool {
  has_taken_effect(slots, :create, now) and every slot in slots {
    if slot.step.purpose == :create { slot.at + move.wildcard_lifetime() <= now }
  }
}

// Whether each kept mail host has been told, and no replaced one can be used any more.
spec fn are_hosts_done(move: Move, slots: [Slot], now: Int) -> Bool {
  (every slot in slots { slot.step.kept_host is none or slot.at <= now })
    and every later in now..forever {
      not may_use_replaced_host(move, history_of(move, slots), later)
    }
}

// Whether no cached record can lead a moving service to the old server, at `now` or ever after.
spec fn has_drained(move: Move, history: History, now: Int) -> Bool {
  every service in move.services {
    every later in now..forever {
      if service.is_moving() {
        not may_visit(history, service.question(), move.old_addresses(), later)
      }
    }
  }
}

// Whether a cached record may still send moving mail to a host that's replaced.
pub spec fn may_use_replaced_host(move: Move, history: History, now: Int) -> Bool {
  any service in move.services {
    service.is_moving()
      and service.is_mail()
      and may_name(history, service.question(), move.replaced_hosts(), now)
  }
}

// Whether `at` is the first whole minute at which a step has waited long enough.
spec fn is_first_chance(move: Move, earlier: [Slot], purpose: Purpose, at: Int) -> Bool {
  every now in 0..forever {
    if now >= at {
      has_waited(move, earlier, purpose, now)
    } else {
      now % 60 != 0 or not has_waited(move, earlier, purpose, now)
    }
  }
}

// Whether the step at `index` is allowed at its first chance, and is either at its tick, or at the
// first minute after `now` that's allowed and isn't before the step above it.
pub spec fn is_well_timed(move: Move, slots: [Slot], index: Int, now: Int) -> Bool {
  require 0 <= index < slots.size

  slot = slots[index]
  soonest = max(
    max(slot.allowed_at, min(now + 1, forever)),
    if index > 0 { slots[index - 1].at } else { 0 },
  )
  is_first_chance(move, slots[..index], slot.step.purpose, slot.allowed_at)
    and if index < move.ticks.size {
      slot.at == move.ticks[index]
    } else {
      soonest <= slot.at < soonest + 60 and (slot.at % 60 == 0 or slot.at == forever)
    }
}

// Whether a step has to wait until the record that an earlier step replaced has left every cache.
table waits_for(later: Purpose, earlier: Purpose, is_patient: Bool) -> Bool {
  :delegate                 | :unsign                     | _    => true
  :reroute                  | :create                     | _    => true
  :switch                   | :create or :pin or :reroute | _    => true
  :switch                   | :shorten                    | true => true
  :retire or :close_account | :delegate                   | _    => true
  _                         | _                           | _    => false
}

// The moment from which no copy is left of the record that a step replaced. Until a name is
// created, a wildcard answers for it, and those answers have to expire too.
pub fn Slot.takes_effect_at(self, move: Move) -> Instant {
  replaced = @step.edit?.before.lifetime else 0
  lifetime = match @step.purpose {
    :unsign => move.name_servers.lifetime_of_ds()
    :delegate => move.name_servers.lifetime()
    :create => max(replaced, move.wildcard_lifetime())
    else => replaced
  }

  min(@at + lifetime, forever)
}

// The first moment from which no moving service can lead to the old server.
fn drained_at(move: Move, history: History) -> Instant {
  claim every now in 0..forever { has_drained(move, history, now) == (now >= result) }

  old_addresses = move.old_addresses()
  move.moving().map(service => history.last_arrival(service.question(), old_addresses)).max() else 0
}

// The first moment from which no moving mail can be sent to a host that's replaced. Its address may
// be a kept host's too, and then waiting for the old server's addresses isn't enough.
pub fn replaced_hosts_unused_at(move: Move, history: History) -> Instant {
  claim every now in result..forever { not may_use_replaced_host(move, history, now) }
  claim result == 0 or may_use_replaced_host(move, history, result - 1)

  hosts = move.replaced_hosts()
  var last: Instant = 0
  for service in move.services {
    if service.is_moving() and service.is_mail() {
      last = max(last, history.last_naming(service.question(), hosts))
    }
  }

  last
}

// When each kept mail host is told to deliver to the new server. Until then it uses the old one.
pub fn told_at(slots: [Slot]) -> List<Instant> {
  slots.filter(slot => slot.step.kept_host is not none).map(slot => slot.at)
}

// Of the earlier steps that one has to wait for, the last to take effect.
pub fn awaited(move: Move, purpose: Purpose, earlier: [Slot]) -> Slot? {
  earlier
    .filter(slot => waits_for(purpose, slot.step.purpose, move.pace == :patient))
    .max_by(slot => slot.takes_effect_at(move))
}

fn allowed_at(move: Move, purpose: Purpose, earlier: [Slot]) -> Instant {
  claim is_first_chance(move, earlier, purpose, result)

  expired = awaited(move, purpose, earlier)?.takes_effect_at(move) else 0
  if purpose.ends_move() {
    history = history_of(move, earlier)
    drained = max(drained_at(move, history), replaced_hosts_unused_at(move, history))
    return whole_minute(max(max(drained, expired), told_at(earlier).max() else 0))
  }

  chosen = if purpose == :switch and move.pace == :patient { move.switch_not_before } else { none }
  whole_minute(max(chosen else 0, expired))
}

// A step that hasn't been ticked is always in the future, so one that's late pushes back the rest.
pub fn schedule(move: Move, steps: [Step], now: Instant) -> List<Slot> {
  claim result.map(slot => slot.step) == steps
  claim every index in 0..result.size { is_well_timed(move, result, index, now) }

  var slots = List<Slot>()
  for index, step in steps {
    allowed = allowed_at(move, step.purpose, slots)
    soonest = whole_minute(max(max(allowed, min(now + 1, forever)), slots.last()?.at else 0))
    slots.push(Slot { step, allowed_at: allowed, at: move.ticks.get(index) else soonest })
  }

  slots
}
