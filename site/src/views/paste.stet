// Takes many records at once, from a zone file or from dig.
import extra/code_view
import widgets/dialog
import ../desk
import ../zone_file
import ./parts { MistakeNote }

// `on.add` is told whether a lifetime of 1 was read as 5 minutes.
pub view PasteDialog(id: Int, domain: Str, on.add: Bool, on.close) {
  var text = ""
  var mistake: Text? = none

  fn add() {
    pasted = zone_file.read(@text, domain)
    desk.answer(id, (edit move) => pasted.add_to(edit move))
    on.add(pasted.has_automatic_lifetime)
    on.close()
  }

  <dialog.AlertDialog aria-label="Paste a zone file" class="paste" on.close={on.close()}>
    <form on.submit={add() catch found { @mistake = found.message }}>
      <h2>"Paste a zone file"</h2>
      <p class="hint">
        "What dig prints will do too, if you asked the domain's own name server. These lines replace the known ones of their name and type, and the interview then asks for whatever is missing. A paste is refused if it would drop a line that's kept for a copy of the zone, such as TXT."
      </p>
      <p class="hint">
        "A longer lifetime that's known already for an address, alias, MX, the domain's NS or “no such record” is kept. If one was lowered lately, correct its record to the longer one afterwards."
      </p>
      <code_view.CodeField
        aria-label="Zone file"
        autofocus
        placeholder="{domain}. 14400 IN A 192.0.2.10"
        value={edit @text}
      />
      <MistakeNote message={@mistake}/>
      <footer>
        <button type="button" on.click={on.close()}>"Cancel"</button>
        <button class="primary">"Add records"</button>
      </footer>
    </form>
  </dialog.AlertDialog>
}
