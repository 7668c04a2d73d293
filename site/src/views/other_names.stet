// Asks what becomes of the names that lead to the old server, and that nobody has mentioned.
import ../desk
import ../dns { Question }
import ../move { Fate, Move }
import ../steps { followers }
import ../words
import ./parts { FateChoice, FateHint, Say }

pub view OtherNames(id: Int, move: Move, unmarked: [Question]) {
  // An answered name keeps its row, so that the next one doesn't slide under the pointer.
  var answered: List<Question> = []

  live names = move.zone.given().filter(name => unmarked.has(name) or @answered.has(name))
  live following = followers(move, unmarked)

  fn mark(marked: [Question], fate: Fate) {
    @answered.extend(marked)
    desk.answer(id, (edit it) => for name in marked { it.mark(name, fate) })
  }

  <h2>"What becomes of these names?"</h2>
  <Say>
    "“These lead to your old server too. Do you use them, and should they move or carry on as they are?”"
  </Say>
  <ul class="services other-names">
    for name in @names key name {
      fate = move.service_for(name)?.fate
      <li>
        <div class="service-name"><b>{words.name_of(name)}</b></div>
        <p class="hint" class.follows={@following.has(name)}>
          if fate is some(chosen) {
            "Marked as {words.fate_label(chosen).lower_ascii()}."
          } else if @following.has(name) {
            "Would follow a moving name to the new server."
          } else {
            "Would be left at the old server."
          }
        </p>
        <FateChoice title={words.name_of(name)} chosen={fate} on.choose={mark([name], value)}/>
      </li>
    }
    <li class="remaining">
      <div class="service-name">
        <b>"All that remain"</b> <span class="hint">"({unmarked.size})"</span>
      </div>
      <FateChoice title="All that remain" chosen={none} on.choose={mark(unmarked, value)}/>
    </li>
  </ul>
  <FateHint/>
}
