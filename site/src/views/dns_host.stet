// Asks where the DNS is, and what it takes to move it out of the old account.
import ../desk
import ../dns { Lifetime }
import ../entries { spell_seconds }
import ../move { Move }
import ../name_servers { usual_registry_lifetime, usual_zone_lifetime }
import ./parts { Field, ListField, Say, report }

pub view DnsHost(id: Int, move: Move) {
  <Say>"“Did you find those DNS settings inside your old hosting account?”"</Say>
  <div class="segmented halves" role="group" aria-label="Where the DNS is">
    for is_inside in [true, false] key is_inside {
      <button
        aria-pressed={move.is_dns_in_old_account == is_inside}
        on.click={desk.answer(id, (edit it) => it.is_dns_in_old_account = is_inside)}
      >
        if is_inside { "Yes, in the old account" } else { "No, somewhere else" }
      </button>
    }
  </div>
  if move.is_dns_in_old_account == true {
    <label>
      <input
        type="checkbox"
        checked={move.wants_dns_moved}
        on.change={desk.answer(id, (edit it) => it.wants_dns_moved = checked)}
      />
      "The DNS moves too"
    </label>
  }
  if move.moves_dns() { <NameServerQuestions id={id} move={move}/> }
}

view NameServerQuestions(id: Int, move: Move) {
  answers = move.name_servers

  <div class="name-servers">
    <ListField
      label="Old name servers"
      hint="A paste of the zone's NS lines fills these in."
      autocapitalize="none"
      spelled={answers.old_names.join(", ")}
      read={entries.read_name_servers}
      on.give={desk.answer(id, (edit it) => it.name_servers.old_names = copy value)}
    />
    <ListField
      label="New name servers"
      hint="Give them all, with commas or spaces between."
      autocapitalize="none"
      spelled={answers.new_names.join(", ")}
      read={entries.read_name_servers}
      on.give={desk.answer(id, (edit it) => it.name_servers.new_names = copy value)}
    />
    <Lasting
      label="Lifetime of the zone's NS lines"
      hint="A paste fills this in too. If it was lowered lately, give the longer one."
      seconds={answers.zone_lifetime else usual_zone_lifetime}
      on.give={desk.answer(id, (edit it) => it.name_servers.zone_lifetime = value)}
    />
    <Lasting
      label="The registry's lifetime for them"
      hint="The last referral in dig +trace {move.domain} has it. If in doubt, keep 2 days."
      seconds={answers.registry_lifetime else usual_registry_lifetime}
      on.give={desk.answer(id, (edit it) => it.name_servers.registry_lifetime = value)}
    />
    <div class="field">
      <p class="question">"Does the registrar have a DS record (DNSSEC)?"</p>
      <div class="segmented halves" role="group" aria-label="Whether there's a DS record">
        for has_ds in [true, false] key has_ds {
          <button
            aria-pressed={answers.has_ds == has_ds}
            on.click={desk.answer(id, (edit it) => it.name_servers.has_ds = has_ds)}
          >
            if has_ds { "There's a DS record" } else { "There's no DS record" }
          </button>
        }
      </div>
      <p class="hint">"Look at the registrar, or use dig DS {move.domain}."</p>
    </div>
    if answers.has_ds == true {
      <Lasting
        label="Lifetime of the DS record"
        hint="It's the registry that sets this. If in doubt, keep 1 day."
        seconds={answers.lifetime_of_ds()}
        on.give={desk.answer(id, (edit it) => it.name_servers.ds_lifetime = value)}
      />
    }
  </div>
}

// A field that's emptied goes back to the usual lifetime.
view Lasting(label: Str, hint: Str, seconds: Lifetime, on.give: Lifetime?) {
  fn give(typed: Str) {
    if typed.is_blank() { return on.give(none) }
    on.give(entries.read_lifetime(typed) catch found { return report(found.message) })
  }

  <Field label={label} hint={hint}>
    <input value={spell_seconds(seconds)} on.change={give(value)}/>
  </Field>
}
