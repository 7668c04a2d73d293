// A support interview that plans a domain's move around cached records. The rules are in plan.stet.
//
// Every screen is at "/", and is told apart by the query, so any static host can serve the page.
import icons { Icon }
import router
import widgets/toasts
import widgets/tooltips
import ./desk
import ./handover
import ./views/home { Home }
import ./views/interview { Interview }
import ./views/parts { Stage, link_to }

// No screen can get around the rules in `desk.change` by saving a move itself.
claim never uses Storage.set except [desk.add, desk.change, desk.delete]

task open_handed_over_move {
  restart on router.fragment()

  if router.fragment().is_empty() { return }
  if handover.unpack(router.fragment()) is some(move) {
    router.replace(link_to(desk.add(move), :plan))
  } else {
    toasts.show("That link can't be read. Part of it may be missing.", kind: :error, duration: 0s)
  }
}

view Page(move: Int? = none, stage: Stage = :services, record: Text? = none) at "/" {
  <header class="masthead">
    <a href="/"><Icon name={icons.mail_check}/>"Moving Without Losing Mail"</a>
    if move is not none { <a class="all" href="/">"All moves"</a> }
  </header>
  if move is none {
    <Home/>
  } else if desk.cases.first_where(it => it.id == move) is some(found) {
    <Interview key={found.id} id={found.id} move={found.move} stage={stage} record={record}/>
  } else {
    <main class="missing">
      <h1>"That move isn't here"</h1>
      <p>
        "Moves are saved in the browser where they were begun, and this one has none by that number."
      </p>
      <a class="button primary" href="/">"Start a move"</a>
    </main>
  }
  <toasts.ToastList/>
  <tooltips.Tooltips/>
}
