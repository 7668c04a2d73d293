// The timed checklist, whose steps are ticked off as they're taken.
import icons { Icon }
import extra/code_view
import ../advice
import ../clock
import ../desk
import ../dns_move { zone_file_at }
import ../entries { spell_seconds }
import ../plan { Plan }
import ../progress
import ../steps { Edit }
import ../zone_text { Line }

pub view Checklist(id: Int, plan: Plan) {
  <p class="hint">
    "Tick a step once the name servers give the new answer, since each wait counts from the tick. Times are for {clock.zone()}."
  </p>
  <ol>
    for index in 0..plan.slots.size { <Item id={id} plan={plan} index={index}/> }
  </ol>
}

// Steps that can be taken one after another share a heading.
fn time_for(plan: Plan, index: Size) -> Text {
  (slot, ticked) = (plan.slots[index], plan.move.ticks.size)
  if index < ticked { return "Done {clock.day_and_time(slot.at)}" }
  is_open = plan.slots[ticked..index + 1].all(it => it.allowed_at <= clock.now)
    and slot.at <= clock.now + 60
  if is_open { "Now" } else { clock.day_and_time(slot.at) }
}

view Item(id: Int, plan: Plan, index: Size) {
  (slot, ticked) = (plan.slots[index], plan.move.ticks.size)
  is_due = index == ticked and progress.is_due(plan, clock.now)
  headline = advice.headline(plan.move, slot.step)

  <li class.done={index < ticked} class.due={is_due}>
    if advice.wait_before(plan, index) is some(wait) {
      <p class="wait">
        <Icon name={icons.hourglass}/>
        <span><b>"Wait {spell_seconds(wait.seconds)}"</b> " {wait.reason}."</span>
      </p>
    }
    if index == 0 or time_for(plan, index) != time_for(plan, index - 1) {
      <h3 class="when">{time_for(plan, index)}</h3>
    }
    <div class="step">
      <label>
        <input
          type="checkbox"
          checked={index < ticked}
          disabled={not is_due and index + 1 != ticked}
          on.change={desk.set_ticked(id, plan.move, index, checked)}
        />
        <span class="headline">{headline}</span>
      </label>
      <div class="how">
        <p class="hint">{advice.detail(plan, slot.step)}</p>
        if slot.step.edit is some(change) { <Lines change={change}/> }
        if zone_file_at(plan.move, plan.slots, index) is some(file) {
          // Each record has a number, so the rest of a long one isn't taken for the next.
          <code_view.Code text={file} title="Zone file" language="text" wrap={true}/>
        }
      </div>
    </div>
  </li>
}

view Lines(change: Edit) {
  (removed, added) = zone_text.difference(change.before, change.after)

  <div class="lines">
    for index, line in removed key index {
      <del><span class="sr-only">"Remove "</span><Fields line={line}/></del>
    }
    for index, line in added key index {
      <ins><span class="sr-only">"Add "</span><Fields line={line}/></ins>
    }
  </div>
}

view Fields(line: Line) {
  <code>"{line.name} " <i>"{line.lifetime}"</i> " {line.kind} {line.value}"</code>
}
