// The frame around one move: its stages, and the screen for the current one.
import icons { Icon }
import router
import ../clock
import ../desk
import ../diagram { diagram_today, with_unasked_hosts_apart }
import ../dns { Question }
import ../move { Move, Obstacle }
import ../plan { Outcome, outcome_for }
import ../words
import ./destination { Destination }
import ./other_lines { OtherLines }
import ./parts { Stage, link_to, stage_of }
import ./plan_screen { PlanScreen }
import ./records { RecordTable, Records }
import ./route_map { RouteMap }
import ./services { Services }
import ./under_way { UnderWay }

// The stages that ask questions, which are all but the plan.
table Topic   | stage: Stage {
  services    | :services
  records     | :records
  destination | :destination
}

// `record` is the name of a missing record, if a link to its form has been followed.
pub view Interview(id: Int, move: Move, stage: Stage, record: Text?) {
  live outcome = outcome_for(move, clock.now)

  <title>"{move.domain} · {stage.label}"</title>
  <main class="interview">
    <header>
      <hgroup>
        <h1>{move.domain}</h1>
        if not move.customer.is_empty() { <p>"for {move.customer}"</p> }
      </hgroup>
      <nav class="stages" aria-label="Stages">
        for other in Stage.all {
          <a href={link_to(id, other)} aria-current={if other == stage { "step" }}>
            {other.label}
          </a>
        }
      </nav>
    </header>
    match (Topic.all.first_where(topic => topic.stage == stage), @outcome) {
      (some(topic), _) => <Questions
        key={topic}
        id={id}
        move={move}
        topic={topic}
        record={record}
        outcome={@outcome}
      />
      (none, :ready(plan)) => <PlanScreen id={id} plan={plan}/>
      (none, :blocked(obstacle)) => <NoPlan id={id} move={move} obstacle={obstacle}/>
    }
  </main>
}

// A link may have ticks but no plan, and then there's no checklist in which to untick them.
view NoPlan(id: Int, move: Move, obstacle: Obstacle) {
  <Blocked id={id} move={move} stage={:plan} obstacle={obstacle}/>
  if not move.ticks.is_empty() {
    <div class="row">
      <button on.click={desk.set_ticked(id, move, move.ticks.size - 1, false)}>
        "Take back the last tick"
      </button>
    </div>
  }
}

// A record's form. If staff chose to open it, they save or cancel it before they go on.
data Form { question: Question, is_chosen: Bool }

// Only one is open. A record that's being corrected comes first, then a missing one whose link was
// followed, and then the next that the Records stage needs.
fn open_form(move: Move, topic: Topic, correcting: Question?, linked_name: Text?) -> Form? {
  if correcting is some(question) { return Form { question, is_chosen: true } }
  if linked_name is some(name)
      and move.missing_records().first_where(it => it.name == name) is some(question) {
    return Form { question, is_chosen: true }
  }

  if topic != :records { return none }
  Form { question: try move.next_question(), is_chosen: false }
}

view Questions(id: Int, move: Move, topic: Topic, record: Text?, outcome: Outcome) {
  var correcting: Question? = none
  live form = open_form(move, topic, @correcting, record)
  live mapped = with_unasked_hosts_apart(move)

  // The link goes too, or its form would take the place of the one that was closed.
  fn close_form() {
    @correcting = none
    if record is not none { router.replace(link_to(id, topic.stage)) }
  }

  if not move.ticks.is_empty() {
    <UnderWay id={id} move={move} stage={topic.stage} plan={outcome.plan()}/>
  }
  <fieldset class="desk" disabled={not move.ticks.is_empty()}>
    <section class="sheet" tabindex="-1">
      match topic {
        :services => <Services id={id} move={move}/>
        :records => <Records
          id={id}
          move={move}
          asking={@form?.question}
          outcome={outcome}
          on.finish={close_form()}
        />
        :destination => <Destination id={id} move={move} plan={outcome.plan()}/>
      }
      if @form?.is_chosen != true {
        <Onward id={id} move={move} stage={topic.stage} outcome={outcome}/>
      }
    </section>
    <div class="evidence">
      <section class="board">
        <h3 class="eyebrow">"Where each name leads today"</h3>
        <RouteMap
          move={@mapped}
          drawn={diagram_today(@mapped)}
          asking={if topic == :records { @form?.question } else { none }}
        />
      </section>
      if topic == :records {
        <RecordTable id={id} move={move} correcting={edit @correcting}/>
        if not move.other_lines.is_empty() { <OtherLines id={id} move={move}/> }
      }
    </div>
  </fieldset>
}

// The way to the next stage, or else what stands in that way.
view Onward(id: Int, move: Move, stage: Stage, outcome: Outcome) {
  if outcome is :blocked(found) and Int(stage_of(found)) <= Int(stage) {
    is_asking = found is :unanswered(_) | :unasked_hosts(_) | :unmarked(_) and stage == :records
    if not is_asking {
      <Blocked id={id} move={move} stage={stage} obstacle={found}/>
    }
  } else if Stage.all.get(Int(stage) + 1) is some(next) {
    <a class="button primary onward" href={link_to(id, next)}>
      "Next: {next.label}" <Icon name={icons.arrow_right}/>
    </a>
  }
}

view Blocked(id: Int, move: Move, stage: Stage, obstacle: Obstacle) {
  <div class="finding caution blocked" role="status">
    <Icon name={icons.info}/>
    <p>
      {words.explain(obstacle, move)}
      if stage_of(obstacle) != stage {
        " " <a href={link_to(id, stage_of(obstacle))}>"Go to “{stage_of(obstacle).label}”"</a>
      }
    </p>
  </div>
}
