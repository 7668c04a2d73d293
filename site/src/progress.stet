// Ticking off a plan's steps. Each tick is a fact that the rest of the plan is timed from.
import ./caches { Instant }
import ./move { Move, is_settled }
import ./plan { Plan, plan_for }
import ./schedule { Slot }

pub fn next_slot(plan: Plan) -> Slot? { plan.slots.get(plan.move.ticks.size) }

pub fn has_begun_switch(plan: Plan) -> Bool {
  plan.slots[..min(plan.move.ticks.size, plan.slots.size)].any(slot => slot.step.purpose == :switch)
}

// Once every switch has been ticked, the end of the overlap can't get any later.
pub fn has_switched(plan: Plan) -> Bool { next_slot(plan)?.step.purpose.ends_move() else true }

// Whether the next step may be taken now. A clock that has been set back counts as too soon.
pub fn is_due(plan: Plan, now: Instant) -> Bool {
  slot = next_slot(plan) else return false
  slot.allowed_at <= now and (plan.move.ticks.last() else 0) <= now
}

// Records that the step at `index` was taken at `now`, if it's the next one and is due. Naming the
// step keeps a second click, or a click in a second tab, from ticking the one after it.
pub fn tick(edit move: Move, index: Size, now: Instant) -> Bool {
  claim if result {
    index == old move.ticks.size and move.ticks == old move.ticks + [now]
  }

  claim if not result { move == old move }
  claim if result and index == 0 { is_settled(old move) }

  plan = plan_for(move, now) catch _ { return false }
  if index != move.ticks.size or not is_due(plan, now) { return false }
  move.ticks.push(now)
  true
}

// Takes back the tick at `index`, if it's the latest.
pub fn untick(edit move: Move, index: Size) {
  if index + 1 == move.ticks.size { move.ticks.truncate(index) }
}
