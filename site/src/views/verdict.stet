// The plan's answer: when the old account can close, and when both servers have to run.
import ../advice
import ../clock
import ../desk
import ../entries { spell_seconds }
import ../plan { Plan }
import ../progress
import ../schedule { whole_minute }
import ../warnings
import ../words { mention_all }
import ./parts { MistakeNote }
import ./warning_note { WarningNote }

pub view Verdict(id: Int, plan: Plan) {
  end = plan.safe_time()

  <section class="verdict">
    <div class="answer">
      if plan.closes_account {
        <p class="eyebrow">"Earliest safe moment to close the old account"</p>
        <h2>{clock.day_and_time(end)}</h2>
      } else {
        (whole, brief) = (advice.left_behind(plan.move), advice.left_behind_in_brief(plan.move))
        <p class="eyebrow">"There's no safe moment to close the old account"</p>
        <h2>"Keep it open: it holds {brief else whole}"</h2>
        if brief is not none { <p class="held">"In all, it holds {whole}."</p> }
        <p class="retire">
          "You can turn off {mention_all(plan.move.moving())} there from "
          <b>{clock.day_and_time(end)}</b> "."
        </p>
      }
      if advice.delay_by_dns(plan) is some(delay) { <p class="delay">{delay}</p> }
      <p class="hint standing">{standing(plan)}</p>
    </div>
    <dl>
      <div>
        <dt>"The switch"</dt>
        <dd class="switch">{clock.day_and_time(plan.switch_time())}</dd>
        if plan.move.pace == :patient and not progress.has_begun_switch(plan) {
          <dd><SwitchTime id={id} plan={plan}/></dd>
        }
      </div>
      <div>
        <dt>"Both servers must run"</dt>
        <dd class="overlap">"for {spell_seconds(plan.overlap_seconds())} from then"</dd>
      </div>
    </dl>
  </section>
  for warning in warnings.all_for(plan) key warning.text {
    <WarningNote id={id} warning={warning}/>
  }
}

// How far the time above can be relied on.
fn standing(plan: Plan) -> Text {
  end = plan.safe_time()
  if progress.next_slot(plan) is none { return "Every step is done." }
  if not progress.has_switched(plan) {
    return "That's if each step is taken on time. It gets later if one is late."
  }

  if clock.now >= end {
    return "That moment has passed. No cached record can lead there for what has moved."
  }

  "The switch is made, with {spell_seconds(whole_minute(end - clock.now))} to go."
}

// The field has a var of its own, since a date passes through odd values while it's typed.
view SwitchTime(id: Int, plan: Plan) {
  var chosen = plan.move.switch_not_before.map(clock.moment_of)
  live is_too_far = @chosen is some(moment) and moment - clock.moment_of(clock.now) > 24h * 366

  <label>
    "Not before"
    <input
      type="datetime-local"
      value={edit @chosen}
      on.change={if not @is_too_far { desk.put_off_switch(id, @chosen.map(clock.instant_of)) }}
    />
  </label>
  <MistakeNote message={if @is_too_far { "Choose a time within a year." } else { none }}/>
}
