// The interview's first question: what is moving, and what is staying?
import icons { Icon }
import ../desk
import ../dns { host }
import ../entries
import ../move { Move, Service }
import ../words
import ./parts { FateChoice, FateHint, MistakeNote, RoleIcon, Say, report }

pub view Services(id: Int, move: Move) {
  <h2>"What's moving?"</h2>
  <Say>"“What would you like to move, and what should carry on just as it is?”"</Say>
  <ul class="services">
    for index, service in move.services key index {
      <ServiceRow id={id} domain={move.domain} service={service}/>
    }
  </ul>
  <FateHint/>
  <AddService id={id} move={move}/>
}

view ServiceRow(id: Int, domain: Str, service: Service) {
  <li>
    <div class="service-name">
      <RoleIcon role={service.role}/>
      <b>{words.title(service)}</b>
      match service.role {
        :website | :www => <code>{service.name}</code>
        :mail => <code>"anyone@{service.name}"</code>
        :mail_apps => <MailAppsName id={id} domain={domain} name={service.name}/>
        :other | :other_mail => <button
          class="ghost icon small"
          aria-label="Remove {words.mention(service)}"
          on.click={desk.answer(id, (edit move) => move.services.retain(other => other != service))}
        >
          <Icon name={icons.x}/>
        </button>
      }
    </div>
    <FateChoice
      title={words.title(service)}
      chosen={service.fate}
      on.choose={desk.answer(id, (edit move) => move.set_fate(service, value))}
    />
  </li>
}

view MailAppsName(id: Int, domain: Str, name: Str) {
  fn rename(typed: Str) {
    new_name = entries.read_name(typed, domain) catch found { return report(found.message) }

    desk.answer(id, (edit move) => move.rename_mail_apps(new_name))
  }

  <label class="inline-field">
    "connect to"
    <input
      aria-label="Server name in the mail apps"
      spellcheck="false"
      value={name}
      on.change={rename(value)}
    />
  </label>
}

view AddService(id: Int, move: Move) {
  var typed = ""
  var mistake: Text? = none

  fn add() {
    name = entries.read_name(@typed, move.domain) catch found {
      @mistake = found.message
      return
    }

    if move.service_for(host(name)) is not none {
      @mistake = "{name} is on the list already."
      return
    }

    desk.answer(id, (edit it) => it.add_service(host(name), :staying))
    (@typed, @mistake) = ("", none)
  }

  <form class="one-line" on.submit={add()}>
    <label>
      "Any other name in use?"
      <input
        value={edit @typed}
        placeholder="shop, webmail, ftp…"
        autocapitalize="none"
        spellcheck="false"
      />
    </label>
    <button>"Add name"</button>
    <MistakeNote message={@mistake}/>
  </form>
}
