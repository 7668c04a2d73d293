// Gives each step a time. Like steps.stet, this only proposes, and plan.stet checks the result.
import ./caches { Change, History, Instant, forever }
import ./move { Move }
import ./steps { Purpose, Step }

// `at` is when the step was ticked, or else the first whole minute at which it can be. It mustn't
// be taken before `allowed_at`.
pub data Slot { step: Step, allowed_at: Instant, at: Instant }

// Times are shown in minutes, so they're rounded up, and never down.
pub fn whole_minute(at: Instant) -> Instant {
  claim at <= result < at + 60
  claim result % 60 == 0 or result == forever

  min(at.ceil_div(60) * 60, forever)
}

// One change for each step that has an edit, in the order of the steps, and no others.
pub spec fn changes_of(slots: [Slot]) -> [Change] {
  slots.flat_map(slot => match slot.step.edit {
    some(change) => [Change { at: slot.at, record: change.after }]
    none => []
  })
}

// What the name servers do if the checklist is followed.
pub fn history_of(move: Move, slots: [Slot]) -> History {
  claim result.zone == move.zone and result.changes == changes_of(slots)
  claim every slot in slots {
    if slot.step.edit is some(change) {
      result.changes.has(Change { at: slot.at, record: change.after })
    }
  }

  changes =
    slots.filter_map(slot => slot.step.edit.map(it => Change { at: slot.at, record: it.after }))
  History { zone: move.zone, changes }
}

// Whether a step has to wait until the record that an earlier step replaced has left every cache.
table waits_for(later: Purpose, earlier: Purpose, is_patient: Bool) -> Bool {
  :reroute | :create                     | _    => true
  :switch  | :create or :pin or :reroute | _    => true
  :switch  | :shorten                    | true => true
  _        | _                           | _    => false
}

// The moment from which no copy is left of the record that a step replaced.
pub fn Slot.takes_effect_at(self) -> Instant {
  min(@at + (@step.edit?.before.lifetime else 0), forever)
}

// The first moment from which no moving service can lead to the old server.
fn drained_at(move: Move, history: History) -> Instant {
  move.moving().map(service => history.last_arrival(service.question(), move.old_addresses())).max()
    else 0
}

// Of the earlier steps that one has to wait for, the last to take effect.
pub fn awaited(move: Move, purpose: Purpose, earlier: [Slot]) -> Slot? {
  earlier
    .filter(slot => waits_for(purpose, slot.step.purpose, move.pace == :patient))
    .max_by(slot => slot.takes_effect_at())
}

fn allowed_at(move: Move, purpose: Purpose, earlier: [Slot]) -> Instant {
  if purpose.ends_move() {
    return whole_minute(drained_at(move, history_of(move, earlier)))
  }

  chosen = if purpose == :switch and move.pace == :patient { move.switch_not_before } else { none }
  whole_minute(max(chosen else 0, awaited(move, purpose, earlier)?.takes_effect_at() else 0))
}

// A step that hasn't been ticked is always in the future, so one that's late pushes back the rest.
pub fn schedule(move: Move, steps: [Step], now: Instant) -> List<Slot> {
  var slots = List<Slot>()
  for index, step in steps {
    allowed = allowed_at(move, step.purpose, slots)
    soonest = whole_minute(max(max(allowed, min(now + 1, forever)), slots.last()?.at else 0))
    slots.push(Slot { step, allowed_at: allowed, at: move.ticks.get(index) else soonest })
  }

  slots
}
