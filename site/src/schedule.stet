// Gives each step a time. Like steps.stet, this only proposes, and plan.stet checks the result.
import ./caches { Change, History, Instant, forever }
import ./move { Move }
import ./steps { Purpose, Step }

// `at` is when the step was ticked, or else the first whole minute at which it can be. It mustn't
// be taken before `allowed_at`.
pub data Slot { step: Step, allowed_at: Instant, at: Instant }

// Times are shown in minutes, so they're rounded up, and never down.
pub fn whole_minute(at: Instant) -> Instant {
  claim result >= at

  min(at.ceil_div(60) * 60, forever)
}

pub fn history_of(move: Move, slots: [Slot]) -> History {
  changes =
    slots.filter_map(slot => slot.step.edit.map(it => Change { at: slot.at, record: it.after }))
  History { zone: move.zone, changes }
}

// Whether a step has to wait until the record that an earlier step replaced has left every cache.
table waits_for(later: Purpose, earlier: Purpose, is_patient: Bool) -> Bool {
  :reroute | :create                     | _    => true
  :switch  | :create or :pin or :reroute | _    => true
  :switch  | :shorten                    | true => true
  _        | _                           | _    => false
}

// The moment from which no copy is left of the record that a step replaced.
pub fn Slot.takes_effect_at(self) -> Instant {
  min(@at + (@step.edit?.before.lifetime else 0), forever)
}

// The first moment from which no moving service can lead to the old server.
fn drained_at(move: Move, history: History) -> Instant {
  move.moving().map(service => history.last_arrival(service.question(), move.old_addresses())).max()
    else 0
}

fn allowed_at(move: Move, purpose: Purpose, earlier: [Slot]) -> Instant {
  if purpose is :collect | :restore | :retire | :close_account {
    return whole_minute(drained_at(move, history_of(move, earlier)))
  }

  is_patient = move.pace == :patient
  var at: Instant = if purpose == :switch and is_patient {
    move.switch_not_before else 0
  } else {
    0
  }

  for slot in earlier {
    if waits_for(purpose, slot.step.purpose, is_patient) { at = max(at, slot.takes_effect_at()) }
  }

  whole_minute(at)
}

// A step that hasn't been ticked is always in the future, so one that's late pushes back the rest.
pub fn schedule(move: Move, steps: [Step], now: Instant) -> List<Slot> {
  var slots = List<Slot>()
  for index, step in steps {
    allowed = allowed_at(move, step.purpose, slots)
    soonest = whole_minute(max(max(allowed, min(now + 1, forever)), slots.last()?.at else 0))
    slots.push(Slot { step, allowed_at: allowed, at: move.ticks.get(index) else soonest })
  }

  slots
}
