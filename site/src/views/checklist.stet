// The timed checklist, whose steps are ticked off as they're taken.
import icons { Icon }
import ../advice
import ../clock
import ../desk
import ../entries { spell_seconds }
import ../plan { Plan }
import ../progress
import ../steps { Edit }
import ../zone_text { Line }

pub view Checklist(id: Int, plan: Plan) {
  <section class="sheet">
    <header>
      <h2>"Checklist"</h2>
      <p class="hint">
        "Tick a step once the name servers give the new answer, since each wait counts from the tick. Times are for {clock.zone()}."
      </p>
    </header>
    <ol>
      for index in 0..plan.slots.size { <Item id={id} plan={plan} index={index}/> }
    </ol>
  </section>
}

view Item(id: Int, plan: Plan, index: Size) {
  (slot, ticked) = (plan.slots[index], plan.move.ticks.size)
  is_due = index == ticked and progress.is_due(plan, clock.now)
  headline = advice.headline(plan.move, slot.step)

  <li class.done={index < ticked} class.due={is_due}>
    if advice.wait_before(plan, index) is some(wait) {
      <p class="wait">
        <Icon name={icons.hourglass}/>
        <span><b>"Wait {spell_seconds(wait.seconds)}"</b> " {wait.reason}."</span>
      </p>
    }
    <div class="step">
      <p class="when">
        <b>
          if is_due { "Now" } else { {clock.time(slot.at)} }
        </b>
        " "
        <small>{clock.day(slot.at)}</small>
      </p>
      <label>
        <input
          type="checkbox"
          checked={index < ticked}
          disabled={not is_due and index + 1 != ticked}
          on.change={desk.set_ticked(id, index, checked)}
        />
        <span class="headline">{headline}</span>
      </label>
      <div class="how">
        <p class="hint">{advice.detail(plan.move, slot.step)}</p>
        if slot.step.edit is some(change) { <Lines change={change}/> }
      </div>
    </div>
  </li>
}

view Lines(change: Edit) {
  (removed, added) = zone_text.difference(change.before, change.after)

  <div class="lines">
    for index, line in removed key index {
      <del><span class="sr-only">"Remove "</span><Fields line={line}/></del>
    }
    for index, line in added key index {
      <ins><span class="sr-only">"Add "</span><Fields line={line}/></ins>
    }
  </div>
}

view Fields(line: Line) {
  <code>"{line.name} " <i>"{line.lifetime}"</i> " {line.kind} {line.value}"</code>
}
