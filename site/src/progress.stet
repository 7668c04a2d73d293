// Ticking off a plan's steps. Each tick is a fact that the rest of the plan is timed from.
import addr { Addr }
import ./caches { Instant, forever }
import ./move { Move, Obstacle, has_new_server, are_all_listed_or_used }
import ./plan { Plan, plan_for }
import ./schedule { Slot, has_waited, is_well_timed }
import ./steps { Step }

pub fn next_slot(plan: Plan) -> Slot? { plan.slots.get(plan.move.ticks.size) }

pub fn has_begun_switch(plan: Plan) -> Bool {
  plan.slots[..plan.move.ticks.size].any(slot => slot.step.purpose == :switch)
}

pub fn is_server_ready(plan: Plan) -> Bool {
  plan.slots[..plan.move.ticks.size].any(slot => slot.step.purpose == :ready)
}

// Once every switch has been ticked, the end of the overlap can't get any later.
pub fn has_switched(plan: Plan) -> Bool {
  claim every index, slot in plan.slots {
    if result and slot.step.purpose == :switch { index < plan.move.ticks.size }
  }

  next_slot(plan)?.step.purpose.ends_move() else true
}

// Whether the next step may be taken now. A clock that has been set back counts as too soon.
pub fn is_due(plan: Plan, now: Instant) -> Bool {
  slot = next_slot(plan) else return false
  slot.allowed_at <= now and (plan.move.ticks.last() else 0) <= now
}

// Whether the step after the ticked ones has waited long enough at `now`.
spec fn has_next_waited(plan: Plan, now: Int) -> Bool {
  opaque

  index = plan.move.ticks.size
  index < plan.slots.size
    and has_waited(plan.move, plan.slots[..index], plan.slots[index].step.purpose, now)
}

// A tick needs a plan, and can't be early or come before the tick above it.
spec fn may_tick(move: Move, now: Instant) -> Bool {
  opaque

  plan_for(move, now) returns plan
    and (move.ticks.last() else 0) <= now
    and (now == forever or has_next_waited(plan, now))
}

// A change to a move may take ticks back, or add one that isn't early.
pub spec fn has_no_early_tick(was: Move, changed: Move) -> Bool {
  changed.ticks.is_prefix_of(was.ticks)
    or (changed.ticks.last() is some(now)
      and changed.ticks == was.ticks + [now]
      and may_tick(was, now))
}

// Whether no switch is ticked, and each ticked step has the same lines and time in both plans.
spec fn is_same_so_far(plan: Plan, corrected: Plan) -> Bool {
  every index in 0..plan.move.ticks.size {
    plan.slots[index].step.purpose != :switch
      and corrected.slots.get(index) is some(slot)
      and slot.step == plan.slots[index].step
      and slot.at == plan.slots[index].at
  }
}

// A correction changes only the new server's addresses, and leaves a plan that's the same so far.
spec fn is_correction(was: Move, changed: Move, now: Instant) -> Bool {
  opaque

  changed == Move { ..was, new_addresses: changed.new_addresses }
    and plan_for(was, now) returns plan
    and plan_for(changed, now) returns corrected
    and is_same_so_far(plan, corrected)
}

// Once a move is under way, only its ticks can change, and the hour for a patient switch. Or else
// the change is a correction.
pub spec fn keeps_its_answers(was: Move, changed: Move) -> Bool {
  hour = if was.pace == :patient { changed.switch_not_before } else { was.switch_not_before }
  was.ticks.is_empty()
    or changed == Move { ..was, ticks: changed.ticks, switch_not_before: hour }
    or any now: Instant { is_correction(was, changed, now) }
}

proof fn is_due_once_it_has_waited(plan: Plan, now: Instant) {
  spec index = plan.move.ticks.size

  require index >= plan.slots.size or is_well_timed(plan.move, plan.slots, index, now)

  claim if is_due(plan, now) and now < forever { has_next_waited(plan, now) }
  claim if (plan.move.ticks.last() else 0) <= now and has_next_waited(plan, now - now % 60) {
    is_due(plan, now)
  }
}

// Records that the step at `index` was taken at `now`, if it's the next one and is due. Naming the
// step keeps a second click, or a click in a second tab, from ticking the one after it.
pub fn tick(edit move: Move, index: Size, now: Instant) -> Bool {
  claim if result {
    index == old move.ticks.size and move.ticks == old move.ticks + [now]
  }

  claim if not result { move == old move }
  claim if result and index == 0 { are_all_listed_or_used(old move) }
  claim move == Move { ..old move, ticks: move.ticks }

  claim if result { may_tick(old move, now) }

  // The next step can be ticked from the first whole minute that isn't early.
  claim if plan_for(old move, now) returns plan {
    if index == old move.ticks.size
        and (old move.ticks.last() else 0) <= now
        and has_next_waited(plan, now - now % 60) {
      result
    }
  }

  plan = plan_for(move, now) catch _ { return false }
  if index != move.ticks.size { return false }
  proof is_due_once_it_has_waited(plan, now)
  if not is_due(plan, now) { return false }
  move.ticks.push(now)
  true
}

// Takes back the tick at `index`, if it's the latest.
pub fn untick(edit move: Move, index: Size) {
  spec was = old move.ticks

  claim move == Move { ..old move, ticks: move.ticks }
  claim move.ticks == if index + 1 == was.size { was[..index] } else { was }

  if index + 1 == move.ticks.size { move.ticks.truncate(index) }
}

// Once a step has been ticked the answers are fixed, since other answers would give other steps.
// Nor is an answer a way to tick one.
pub fn answer<E>(edit move: Move, make_change: pure fn(edit Move) fails E) {
  claim if not old move.ticks.is_empty() { identical(move, old move) }
  claim move.ticks == old move.ticks

  if move.ticks.is_empty() { make_change(edit move) }
}

// A patient move has the same steps whatever hour is chosen, so that's allowed once it's under way.
// The soonest may not.
pub fn put_off_switch(edit move: Move, until: Instant?) {
  claim move == Move {
    ..old move,
    switch_not_before: if move.pace == :patient { until } else { old move.switch_not_before },
  }

  if move.pace == :patient { move.switch_not_before = until }
}

// Why the new server's addresses can't be corrected.
pub type Refusal =
  | no_plan(Obstacle)
  | switched
  | published(Step)  // This step is ticked, and has put the earlier addresses in the DNS.
  | changed_in_another_tab

// Gives a move that's under way other addresses for the new server, and keeps its ticks.
pub fn correct_addresses(edit move: Move, addresses: List<Addr>, now: Instant) {
  claim move == if fails { old move } else { Move { ..old move, new_addresses: addresses } }
  claim if succeeds { is_correction(old move, move, now) }

  // It's refused only if it has to be.
  claim if plan_for(old move, now) returns plan
      and plan_for(Move { ..old move, new_addresses: addresses }, now) returns corrected {
    succeeds == is_same_so_far(plan, corrected)
  }

  // It never leaves a move with nowhere to go, or going to the server that's to be turned off.
  claim if succeeds { has_new_server(move) }

  plan = plan_for(move, now) catch obstacle { fail Refusal.no_plan(obstacle) }
  if has_begun_switch(plan) { fail Refusal.switched }

  corrected = plan_for(Move { ..move, new_addresses: addresses }, now) catch obstacle {
    fail Refusal.no_plan(obstacle)
  }

  // The rules are checked of the corrected checklist, so it has to say what was really done.
  for index in 0..move.ticks.size {
    taken = plan.slots[index].step
    if corrected.slots[index].step != taken { fail Refusal.published(taken) }
  }

  move.new_addresses = addresses
}
