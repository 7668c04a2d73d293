// The rules for moving the DNS out of the old account, which plan.stet holds each checklist to.
import ./caches { Change, Instant, forever, served }
import ./dns { Question, Record, Zone }
import ./lists { without_repeats }
import ./move { Move }
import ./schedule { Slot, changes_of, history_of }
import ./zone_text { Line, all_lines, lines }

// Whether the zone is copied at `copied`, and the name servers are changed by the next step. Any DS
// record has been removed by the first step, and has left every cache by then. Each record change
// after the copy is made at both.
pub spec fn hands_over_at(move: Move, slots: [Slot], copied: Int) -> Bool {
  has_ds = move.name_servers.has_ds == true
  0 <= copied < slots.size - 1
    and (if has_ds {
      slots[0].at + move.name_servers.lifetime_of_ds() <= slots[copied + 1].at
    })
    and every index, slot in slots {
      (slot.step.purpose == :unsign) == (has_ds and index == 0)
        and (slot.step.purpose == :copy_zone) == (index == copied)
        and (slot.step.purpose == :delegate) == (index == copied + 1)
        and (if slot.step.purpose is :shorten | :create | :pin { index < copied })
        and (if slot.step.edit is not none { index < copied or index > copied + 1 })
        and slot.step.is_at_both == (slot.step.edit is not none and index > copied)
    }
}

// A checklist does all that if the DNS moves, and otherwise none of it.
pub spec fn treats_dns_well(move: Move, slots: [Slot]) -> Bool {
  if move.moves_dns() {
    move.name_servers.gap(move.domain) is none
      and any copied in 0..slots.size { hands_over_at(move, slots, copied) }
  } else {
    every slot in slots {
      slot.step.purpose is not :unsign | :copy_zone | :delegate and not slot.step.is_at_both
    }
  }
}

// Whether some computer may ask the old name servers at `now`. It may have been given their names
// at any moment before they were changed, by the registry or by the zone's own NS lines.
pub spec fn may_ask_old_dns(move: Move, slots: [Slot], now: Int) -> Bool {
  any asked: Instant {
    (every slot in slots { slot.step.purpose != :delegate or asked < slot.at })
      and asked <= now
      and (now <= asked + (move.name_servers.zone_lifetime else 86_400)
        or now <= asked + (move.name_servers.registry_lifetime else 172_800))
  }
}

// Whether `until` is the first moment from which none does. It's 0 if the DNS doesn't move.
pub spec fn is_old_dns_needed_until(move: Move, slots: [Slot], until: Int) -> Bool {
  if not move.moves_dns() { return until == 0 }
  (every now in until..forever { not may_ask_old_dns(move, slots, now) }) and any slot in slots {
    slot.step.purpose == :delegate and until == slot.at + move.name_servers.lifetime()
  }
}

// That moment, or none if the checklist breaks one of the rules above.
pub fn check_dns(move: Move, slots: [Slot]) -> Instant? {
  claim if result is some(until) {
    treats_dns_well(move, slots) and is_old_dns_needed_until(move, slots, until)
  }

  if not move.moves_dns() {
    is_untouched = slots.all(it => {
      it.step.purpose is not :unsign | :copy_zone | :delegate and not it.step.is_at_both
    })

    return if is_untouched { 0 } else { none }
  }

  copied = try slots.find_where(slot => slot.step.purpose == :copy_zone)
  (delegated, answers) = (try slots.get(copied + 1), move.name_servers)
  has_ds = answers.has_ds == true
  if answers.gap(move.domain) is not none { return none }
  if has_ds and delegated.at < slots[0].at + answers.lifetime_of_ds() { return none }

  for index, slot in slots {
    is_in_place = match slot.step.purpose {
      :unsign => has_ds and index == 0 and slot.step.edit is none
      :copy_zone => index == copied and slot.step.edit is none
      :delegate => index == copied + 1 and slot.step.edit is none
      :shorten | :create | :pin => index < copied
      else => index > copied + 1
    }

    is_at_both = slot.step.edit is not none and index > copied
    if not is_in_place or slot.step.is_at_both != is_at_both { return none }
  }

  if has_ds and slots[0].step.purpose != :unsign { return none }
  Instant.of(delegated.at + answers.lifetime())
}

// What the old name servers give out once these steps have been taken.
spec fn left_by(move: Move, earlier: [Slot], question: Question) -> Record {
  served(move.zone, changes_of(earlier), question, forever)
}

// The lines for the new DNS, if the zone is copied after the `earlier` steps.
pub fn zone_copy(move: Move, earlier: [Slot]) -> List<Line> {
  // It has the domain's lines, exactly as the old name servers then have them, and no others.
  claim every line: Line {
    result.has(line)
      == (move.owns(line.name)
        and (move.other_lines.has(line)
          or any question: Question { lines(left_by(move, earlier, question)).has(line) }))
  }

  history = history_of(move, earlier)
  zone = history.zone_after(history.changes.size)
  prove every question: Question {
    lines(zone.reply(question)) == lines(left_by(move, earlier, question))
  }

  without_repeats((all_lines(zone) + move.other_lines).filter(line => move.owns(line.name)))
}

// The zone file that the step at `index` gives, if that's the one that copies the zone.
pub fn zone_file_at(move: Move, slots: [Slot], index: Size) -> Text? {
  claim (result is none) == (slots[index].step.purpose != :copy_zone)
  claim if result is some(text) {
    text == without_repeats(zone_copy(move, slots[..index]).map(it => it.in_zone_file())).join("\n")
  }

  if slots[index].step.purpose != :copy_zone { return none }

  // A text may have been pasted both with quotes and without.
  without_repeats(zone_copy(move, slots[..index]).map(it => it.in_zone_file())).join("\n")
}

// What the new name servers give out at a moment, of the steps so far: what was copied, unless it
// has since been changed there too.
pub spec fn served_by_new_dns(move: Move, slots: [Slot], question: Question, at: Int) -> Record? {
  latest = slots.last() else return none
  earlier = slots[..slots.size - 1]
  if latest.at <= at and latest.step.purpose == :copy_zone {
    return left_by(move, earlier, question)
  }

  if latest.at <= at
      and latest.step.is_at_both
      and latest.step.edit is some(change)
      and change.after.question == question {
    return change.after
  }

  served_by_new_dns(move, earlier, question, at)
}

proof fn is_served_for_good(zone: Zone, changes: [Change], question: Question, at: Int) {
  require every change in changes { change.at <= at }
  claim served(zone, changes, question, at) == served(zone, changes, question, forever)

  if changes.size > 0 {
    is_served_for_good(zone, changes[..changes.size - 1], question, at)
  }
}

// From the copy on, the old and the new name servers agree, once any `count` of steps is taken.
pub proof fn both_agree(
  move: Move,
  slots: [Slot],
  copied: Int,
  count: Int,
  question: Question,
  at: Int,
) {
  decreases count
  require hands_over_at(move, slots, copied) and copied < count <= slots.size
  require every slot in slots[..copied + 1] { slot.at <= at }
  claim served_by_new_dns(move, slots[..count], question, at)
    == served(move.zone, changes_of(slots[..count]), question, at)

  if count == copied + 1 {
    is_served_for_good(move.zone, changes_of(slots[..copied]), question, at)
  } else {
    both_agree(move, slots, copied, count - 1, question, at)
  }
}
