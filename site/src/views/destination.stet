// The stage that asks about the new server, the old account and the pace of the move.
import ../clock
import ../desk
import ../dns { Lifetime }
import ../entries { spell_addresses, spell_seconds }
import ../move { Move, Pace }
import ../plan { Plan, outcome_for }
import ./dns_host { DnsHost }
import ./parts { Field, ListField, report }

const short_lifetimes: List<Lifetime> = [60, 300, 900, 3600]

pub view Destination(id: Int, move: Move, plan: Plan?) {
  <h2>"Where is it going?"</h2>

  // Once there's a tick nobody can type here, and the field starts again after each correction.
  <ListField
    key={if move.ticks.is_empty() { "" } else { spell_addresses(move.new_addresses) }}
    label="The new server's IP addresses"
    hint="Give its IPv6 address too, if it has one."
    spelled={spell_addresses(move.new_addresses)}
    read={entries.read_addresses}
    on.give={desk.answer(id, (edit it) => it.new_addresses = copy value)}
  />
  <DnsHost id={id} move={move}/>
  if plan is some(ready) {
    <Paces id={id} move={move}/>
    if ready.slots.any(slot => slot.step.edit?.before.answer == :nothing) {
      <NewRecords
        id={id}
        move={move}
        creates_name={ready.slots.any(slot => slot.step.purpose == :create)}
      />
    }
  }
}

table pace_label(pace: Pace) -> Str {
  :patient => "Keep the overlap short"
  :soonest => "Finish as early as possible"
}

view Forecast(move: Move) {
  if outcome_for(move, clock.now) is :ready(plan) {
    <small class="overlap">"Both servers run for {spell_seconds(plan.overlap_seconds())}"</small>
    <small class="until">"until {clock.day_and_time(plan.overlap_end())}"</small>
  }
}

view Paces(id: Int, move: Move) {
  <div class="paces" role="group" aria-label="Pace">
    for pace in Pace.all {
      <button
        class="plain"
        aria-pressed={move.pace == pace}
        on.click={desk.answer(id, (edit it) => it.pace = pace)}
      >
        <b>{pace_label(pace)}</b>
        <Forecast move={Move { ..move, pace }}/>
      </button>
    }
  </div>
  <Field
    label="Shortened lifetime"
    hint={
      if move.moves_dns() {
        "Choose one that both DNS providers allow."
      } else {
        "Choose one that the DNS provider allows."
      }
    }
  >
    <select
      value={move.short_lifetime}
      on.change={desk.answer(id, (edit it) => it.short_lifetime = value)}
    >
      for seconds in short_lifetimes {
        <option value="{seconds}">{spell_seconds(seconds)}</option>
      }
    </select>
  </Field>
}

// These matter only if the plan adds a record where there was none.
view NewRecords(id: Int, move: Move, creates_name: Bool) {
  fn set_label(typed: Str) {
    label = typed.trim().lower_ascii()
    if not entries.is_label(label) {
      return report("The spare name has to be one word, such as mx.")
    }

    desk.answer(id, (edit it) => it.spare_label = copy label)
  }

  fn set_lifetime(typed: Str) {
    seconds = entries.read_lifetime(typed) catch found { return report(found.message) }
    desk.answer(id, (edit it) => it.give_missing_lifetime(seconds))
  }

  if creates_name {
    <Field
      label="A spare name for the mail server"
      hint="It goes before .{move.domain}, and mustn't be in use."
    >
      <input class="mono" value={move.spare_label} on.change={set_label(value)}/>
    </Field>
  }
  <Field
    label="How long “no such record” is remembered"
    hint="It's the last number of the SOA record, or a wildcard's lifetime if that's longer. If in doubt, keep 1 day."
  >
    <input value={spell_seconds(move.zone.missing_lifetime)} on.change={set_lifetime(value)}/>
  </Field>
}
