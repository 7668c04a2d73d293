// The plan as plain text: a note for the ticket, and a message for the customer.
import ./advice
import ./caches { Instant }
import ./dns_move { zone_file_at }
import ./entries { spell_seconds }
import ./plan { Plan }
import ./warnings
import ./words { mention_all }
import ./zone_text

// `when` writes a time as the reader's device does, and `zone` names that device's time zone.
pub fn ticket_note(plan: Plan, zone: Str, when: fn(Instant) -> Text) -> Text {
  // It has every warning that the plan screen shows: those at the top, and those in the steps.
  claim if not plan.closes_account { result.contains("DO NOT close the old account.") }
  claim every warning in warnings.all_for(plan) { result.contains(warning.text) }
  claim if advice.delay_by_dns(plan) is some(delay) { result.contains(delay) }
  claim every slot in plan.slots { result.contains(advice.detail(plan, slot.step)) }
  claim every index in 0..plan.slots.size {
    if zone_file_at(plan.move, plan.slots, index) is some(file) { result.contains(file) }
  }

  move = plan.move
  var lines: List<Text> = [
    "Move of {move.domain}. Times are for {zone}.",
    "",
    "Both servers must run from {when(plan.switch_time())} until {when(plan.overlap_end())}.",
    if plan.closes_account {
      "Earliest safe moment to close the old account: {when(plan.safe_time())}."
    } else {
      "DO NOT close the old account. It holds {advice.left_behind(move)}."
    },
  ]
  if move.moves_dns() and not plan.closes_account {
    lines.push(
      "Earliest safe moment to turn off {mention_all(move.moving())} there: {when(plan.safe_time())}."
    )
  }

  if advice.delay_by_dns(plan) is some(delay) { lines.push(delay) }
  lines.push("If a step is late, put off every later one by as much.")
  shown = warnings.all_for(plan)
  for index, warning in shown {
    invariant every done in shown[..index] { lines.has(done.text) }

    lines.extend(["", warning.text])
  }

  for index in 0..plan.slots.size {
    invariant every done in plan.slots[..index] {
      any line in lines { line.contains(advice.detail(plan, done.step)) }
    }

    invariant every done in 0..index {
      if zone_file_at(move, plan.slots, done) is some(file) { lines.has(file) }
    }

    lines.extend(step_lines(plan, index, when))
  }

  joined(lines)
}

fn step_lines(plan: Plan, index: Size, when: fn(Instant) -> Text) -> List<Text> {
  claim any line in result { line.contains(advice.detail(plan, plan.slots[index].step)) }
  claim if zone_file_at(plan.move, plan.slots, index) is some(file) { result.has(file) }

  (move, slot) = (plan.move, plan.slots[index])
  var lines: List<Text> = [""]
  if advice.wait_before(plan, index) is some(wait) {
    lines.extend(["Wait {spell_seconds(wait.seconds)} {wait.reason}.", ""])
  }

  mark = if index < move.ticks.size { "x" } else { " " }
  lines.push("[{mark}] {when(slot.at)}: {advice.headline(move, slot.step)}")
  lines.push("    {advice.detail(plan, slot.step)}")
  if slot.step.edit is some(change) {
    (removed, added) = zone_text.difference(change.before, change.after)
    lines.extend(removed.map(line => "    - {line.spelled()}"))
    lines.extend(added.map(line => "    + {line.spelled()}"))
  }

  // In a zone file, an indented line would have no name of its own.
  if zone_file_at(move, plan.slots, index) is some(file) { lines.extend(["", file]) }
  lines
}

fn joined(lines: [Text]) -> Text {
  claim every line in lines { result.contains(line) }

  lines.join("\n")
}

pub fn customer_message(plan: Plan, zone: Str, when: fn(Instant) -> Text) -> Text {
  claim if not plan.closes_account { result.contains("Please keep your old account") }
  claim if advice.delay_by_dns(plan) is some(delay) { result.contains(delay) }

  move = plan.move
  var paragraphs: List<Text> = [
    if move.customer.is_empty() { "Hello," } else { "Hello {move.customer}," },
    "We plan to move {mention_all(move.moving())} for {move.domain} to the new server on {when(plan.switch_time())} ({zone}).",
  ]
  if not move.entangled().is_empty() {
    paragraphs.push(
      "At the moment, the same setting also points the way to {mention_all(move.entangled())}. We'll separate them first, so that only what you asked for moves. Please don't change your DNS settings meanwhile."
    )
  }

  if move.moves_dns() {
    paragraphs.push(
      "Before that, we'll move your DNS settings out of the old account, to new name servers. Until we're done, please don't change them in either place."
    )
  }

  paragraphs.push(
    "Other computers remember the old address for a while, so for {spell_seconds(plan.overlap_seconds())} after the switch some people will still reach the old server. That's normal, and it's why both have to stay on."
  )
  paragraphs.push(
    if plan.closes_account {
      "Please don't cancel your old account before {when(plan.safe_time())}. That may get later, so wait until we confirm that it's safe."
    } else {
      "Please keep your old account, even after the move. It still holds {advice.left_behind(move)}."
    }
  )
  if move.moves_dns() and not plan.closes_account {
    paragraphs.push(
      "Please don't turn off {mention_all(move.moving())} there before {when(plan.safe_time())}. That may get later, so wait until we confirm that it's safe."
    )
  }

  if advice.delay_by_dns(plan) is some(delay) { paragraphs.push(delay) }
  paragraphs.join("\n\n")
}
