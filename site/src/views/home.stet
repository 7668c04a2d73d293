// The first screen, where a move is begun or picked up again.
import icons { Icon }
import router
import ../desk
import ../entries
import ../examples { Example }
import ../move { Move }
import ./case_list { CaseList }
import ./demo { Demo }
import ./parts { MistakeNote, link_to }

pub view Home() {
  <title>"Moving Without Losing Mail"</title>
  <main class="home">
    <section class="hero">
      <div>
        <h1>"Move the website. " <em>"Keep the mail."</em></h1>
        <p class="lead">
          "A customer's mail often hangs from the same address record as her website. Answer a few questions with her, and get a timed checklist that keeps both working, with the earliest safe moment to close the old account."
        </p>
        <StartForm/>
      </div>
      <Demo/>
    </section>
    if desk.is_unreadable {
      <p class="alert warning" role="alert">
        "The moves that this browser had saved couldn't be read."
      </p>
    }
    if not desk.cases.is_empty() { <CaseList/> }
    <Examples/>
  </main>
}

view Examples() {
  <section class="shelf">
    <h2>"Or see a finished plan"</h2>
    <div class="examples">
      for example in Example.all {
        <button
          class="plain"
          aria-label={example.title}
          on.click={router.push(link_to(desk.add(example.move()), :plan))}
        >
          <b>{example.title}</b>
          <span>{example.summary}</span>
        </button>
      }
    </div>
  </section>
}

view StartForm() {
  var domain = ""
  var customer = ""
  var mistake: Text? = none

  fn start() {
    name = entries.read_domain(@domain) catch found {
      @mistake = found.message
      return
    }

    router.push(link_to(desk.add(Move { ..Move(name), customer: @customer.trim() }), :services))
  }

  <form class="start" on.submit={start()}>
    <label>
      "Domain"
      <input
        value={edit @domain}
        placeholder="example.com"
        autocapitalize="none"
        spellcheck="false"
      />
    </label>
    <label>"Customer's name" <input value={edit @customer} placeholder="Optional"/></label>
    <button class="primary">"Start the interview" <Icon name={icons.arrow_right}/></button>
    <MistakeNote message={@mistake}/>
  </form>
}
