// Small pieces that several screens share.
import icons { Icon }
import widgets/toasts
import ../entries { Mistake }
import ../move { Fate, Obstacle, Role }
import ../words

pub table Stage | label: Str {
  services      | "What's moving"
  records       | "Records"
  destination   | "New server"
  plan          | "Plan"
}

// The stage at which an obstacle can be dealt with.
pub fn stage_of(obstacle: Obstacle) -> Stage {
  match obstacle {
    :nothing_moves | :shared_name(_, _) | :not_her_name(_) => :services
    :unanswered(_) | :dead_end(_) | :unasked_hosts(_) | :unmarked(_) => :records
    :no_new_address | :already_there(_) | :dns_host_unknown | :name_servers(_) | :failed_check =>
      :destination
  }
}

pub fn link_to(id: Int, stage: Stage) -> Href { "/?move={id}&stage={stage.name}" }

pub fn link_to_record(id: Int, name: Str) -> Href { "/?move={id}&stage=records&record={name}" }

// Words for support staff to say to the customer.
pub view Say(children: view()) {
  <blockquote class="say"><small>"Ask the customer"</small><p>children()</p></blockquote>
}

pub view Field(label: Str, hint: Str, children: view()) {
  <div class="field"><label>{label} children()</label><p class="hint">{hint}</p></div>
}

// What's saved always follows this field, so a half-typed item never leaves older ones in force.
pub view ListField<T: Copy + Owned>(
  label: Str,
  hint: Str,
  spelled: Str,
  read: fn(Str) -> List<T> fails Mistake,
  on.give: List<T>,
  ...input,
) {
  var typed: Text = spelled

  <Field label={label} hint={hint}>
    <input
      class="mono"
      spellcheck="false"
      value={edit @typed}
      on.input={on.give(read(@typed) catch _ { [] })}
      on.change={_ = read(@typed) catch found { report(found.message) }}
      ...
    />
  </Field>
}

pub view MistakeNote(message: Text?) {
  if message is some(text) { <p class="mistake" role="alert">{text}</p> }
}

// For a field that's read when it loses the focus. A note under it would shift the page just then,
// and the click that took the focus would miss its button.
pub fn report(message: Str) { toasts.show(message, kind: :error, duration: 10s) }

pub view RoleIcon(role: Role) {
  match role {
    :website | :www => <Icon name={icons.globe}/>
    :mail | :other_mail => <Icon name={icons.mail}/>
    :mail_apps => <Icon name={icons.smartphone}/>
    :other => <Icon name={icons.box}/>
  }
}

pub view FateChoice(title: Str, chosen: Fate?, on.choose: Fate) {
  <div class="segmented" role="group" aria-label={title}>
    for fate in Fate.all {
      <button
        aria-label="{title}: {words.fate_label(fate)}"
        aria-pressed={chosen == fate}
        data-fate={fate.name}
        on.click={on.choose(fate)}
      >
        {words.fate_label(fate)}
      </button>
    }
  </div>
}

pub view FateHint() {
  <p class="hint">
    <b>"Staying"</b> " is in the old account. " <b>"Elsewhere"</b>
    " stays too, but with another provider, as mail at Google does."
  </p>
}
