// A support interview that plans a domain's move around cached records. The rules are in plan.stet.
//
// Every screen is at "/", and is told apart by the query, so any static host can serve the page.
import icons { Icon }
import widgets/toasts
import ./desk
import ./views/home { Home }
import ./views/interview { Interview }
import ./views/parts { Stage }

view Page(move: Int? = none, stage: Stage = :services) at "/" {
  <header class="masthead">
    <a href="/"><Icon name={icons.mail_check}/>"Moving Without Losing Mail"</a>
    if move is not none { <a class="all" href="/">"All moves"</a> }
  </header>
  if move is none {
    <Home/>
  } else if desk.cases.first_where(it => it.id == move) is some(found) {
    <Interview key={found.id} id={found.id} move={found.move} stage={stage}/>
  } else {
    <main class="missing">
      <h1>"That move isn't here"</h1>
      <p>
        "Moves are saved in the browser where they were begun, and this one has none by that number."
      </p>
      <a class="button primary" href="/">"Start a move"</a>
    </main>
  }
  <toasts.ToastList/>
}
