// The notice that a move's answers are fixed, and the correction that it still allows.
import icons { Icon }
import widgets/dialog
import widgets/toasts
import ../advice
import ../desk
import ../entries { spell_addresses }
import ../move { Move }
import ../plan { Plan }
import ../progress
import ./parts { Field, MistakeNote, Stage }

pub view UnderWay(id: Int, move: Move, stage: Stage, plan: Plan?) {
  var is_correcting = false
  live is_offered = plan is some(found) and not progress.has_begun_switch(found)

  <div class="finding caution under-way">
    <Icon name={icons.lock}/>
    <div>
      <p>
        "This move is under way, so its answers are fixed. "
        if @is_offered {
          "Until a switch is ticked, you can still correct the new server's addresses on the New server stage. To change anything else, untick the plan's steps."
        } else {
          "To change one, untick the plan's steps."
        }
      </p>
      if @is_offered and stage == :destination {
        <button on.click={@is_correcting = true}>"Correct the addresses"</button>
      }
    </div>
  </div>

  // If another tab ticks a switch, this stays open, to say why it can't be saved.
  if @is_correcting {
    <Correction
      id={id}
      move={move}
      is_server_ready={plan is some(found) and progress.is_server_ready(found)}
      on.close={@is_correcting = false}
    />
  }
}

view Correction(id: Int, move: Move, is_server_ready: Bool, on.close) {
  var typed = spell_addresses(move.new_addresses)
  var mistake: Text? = none

  fn confirm() {
    addresses = entries.read_addresses(@typed) catch found {
      @mistake = found.message
      return
    }

    desk.correct_addresses(id, move, addresses) catch refusal {
      @mistake = advice.explain_refusal(refusal, move)
      return
    }

    toasts.show(
      "Addresses corrected. A note or a link that was copied before still has the earlier ones."
    )
    on.close()
  }

  <dialog.AlertDialog
    aria-label="Correct the new server's addresses"
    class="correction"
    on.close={on.close()}
  >
    <form on.submit={confirm()}>
      <h2>"Correct the new server's addresses"</h2>
      <p class="hint">
        "The plan leads to {spell_addresses(move.new_addresses)}. Its ticks stay, with their times. If a switch was made and then unticked, undo that change first."
      </p>
      <Field label="The corrected IP addresses" hint="Give its IPv6 address too, if it has one.">
        <input class="mono" spellcheck="false" autofocus value={edit @typed}/>
      </Field>
      if is_server_ready {
        <p class="finding caution">
          <Icon name={icons.triangle_alert}/>
          "“Get the new server ready” stays ticked, so test the server at the corrected addresses before you confirm."
        </p>
      }
      <MistakeNote message={@mistake}/>
      <footer>
        <button type="button" on.click={on.close()}>"Cancel"</button>
        <button class="primary">"Confirm the correction"</button>
      </footer>
    </form>
  </dialog.AlertDialog>
}
