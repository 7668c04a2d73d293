// Asks whether to keep each host of moving mail that may be another provider's.
import ../desk
import ../dns { host }
import ../entries { spell_addresses }
import ../move { Move }
import ./parts { Say }

pub view MailHosts(id: Int, move: Move) {
  names = move.separate_hosts()

  if names.is_empty() { return }

  <h2>"Should mail still go through these hosts?"</h2>
  <Say>"“Do you have a spam filter or a backup for your mail, and do you want to keep it?”"</Say>
  <ul class="services mail-hosts">
    for name in names key name {
      <li>
        <div class="service-name">
          <b>{name}</b>
          <code>{spell_addresses(move.zone.addresses(host(name)))}</code>
        </div>
        <div class="segmented" role="group" aria-label={name}>
          for is_kept in [true, false] key is_kept {
            label = if is_kept { "Keep" } else { "Replace" }
            <button
              aria-label="{name}: {label}"
              aria-pressed={move.keeps_host.get(name) == is_kept}
              on.click={desk.answer(id, (edit it) => it.keeps_host[name] = is_kept)}
            >
              {label}
            </button>
          }
        </div>
      </li>
    }
  </ul>
  <p class="hint">
    <b>"Keep"</b> " another provider's host, which will be told to deliver to the new server. "
    <b>"Replace"</b>
    " one that goes with the old account. The records don't show where a kept host delivers today, so list a name of that server as moving."
  </p>
}
