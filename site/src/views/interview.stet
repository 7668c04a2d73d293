// The frame around one move: its stages, and the screen for the current one.
import icons { Icon }
import router
import ../clock
import ../desk
import ../diagram { diagram_today, with_unasked_hosts_apart }
import ../dns { Question }
import ../move { Move, Obstacle }
import ../plan { Outcome, outcome_for }
import ../words
import ./destination { Destination }
import ./other_lines { OtherLines }
import ./parts { Stage, link_to, stage_of }
import ./plan_screen { PlanScreen }
import ./records { RecordTable, Records }
import ./route_map { RouteMap }
import ./services { Services }
import ./under_way { UnderWay }

// `record` is the name of a missing record, if a link to its form has been followed.
pub view Interview(id: Int, move: Move, stage: Stage, record: Text?) {
  live outcome = outcome_for(move, clock.now)

  <title>"{move.domain} · {stage.label}"</title>
  <main class="interview">
    <header>
      <hgroup>
        <h1>{move.domain}</h1>
        if not move.customer.is_empty() { <p>"for {move.customer}"</p> }
      </hgroup>
      <nav class="stages" aria-label="Stages">
        for other in Stage.all {
          <a href={link_to(id, other)} aria-current={if other == stage { "step" }}>
            {other.label}
          </a>
        }
      </nav>
    </header>
    match (stage, @outcome) {
      (:plan, :ready(plan)) => <PlanScreen id={id} plan={plan}/>
      (:plan, :blocked(obstacle)) => <NoPlan id={id} move={move} obstacle={obstacle}/>
      else => <Questions
        key={stage}
        id={id}
        move={move}
        stage={stage}
        record={record}
        outcome={@outcome}
      />
    }
  </main>
}

// A link may have ticks but no plan, and then there's no checklist in which to untick them.
view NoPlan(id: Int, move: Move, obstacle: Obstacle) {
  <Blocked id={id} move={move} stage={:plan} obstacle={obstacle}/>
  if not move.ticks.is_empty() {
    <div class="row">
      <button on.click={desk.set_ticked(id, move, move.ticks.size - 1, false)}>
        "Take back the last tick"
      </button>
    </div>
  }
}

view Questions(id: Int, move: Move, stage: Stage, record: Text?, outcome: Outcome) {
  var editing: Question? = none
  live mapped = with_unasked_hosts_apart(move)
  live linked = if record is some(name) {
    move.missing_records().first_where(it => it.name == name)
  } else {
    none
  }

  live chosen = if @editing is none { @linked } else { @editing }
  live asking = if @chosen is none { move.next_question() } else { @chosen }

  fn finish() {
    @editing = none
    if record is not none { router.replace(link_to(id, stage)) }
  }

  if not move.ticks.is_empty() {
    <UnderWay id={id} move={move} stage={stage} plan={outcome.plan()}/>
  }
  <fieldset class="desk" disabled={not move.ticks.is_empty()}>
    <section class="sheet" tabindex="-1">
      match stage {
        :services => <Services id={id} move={move}/>
        :records => <Records
          id={id}
          move={move}
          asking={@asking}
          outcome={outcome}
          on.finish={finish()}
        />
        :destination | :plan => <Destination id={id} move={move} plan={outcome.plan()}/>
      }
      if @chosen is none {
        <Onward id={id} move={move} stage={stage} outcome={outcome}/>
      }
    </section>
    <div class="evidence">
      <section class="board">
        <h3 class="eyebrow">"Where each name leads today"</h3>
        <RouteMap
          move={@mapped}
          drawn={diagram_today(@mapped)}
          asking={if stage == :records { @asking } else { none }}
        />
      </section>
      if stage == :records {
        <RecordTable id={id} move={move} editing={edit @editing}/>
        if not move.other_lines.is_empty() { <OtherLines id={id} move={move}/> }
      }
    </div>
  </fieldset>
}

// The way to the next stage, or else what stands in that way.
view Onward(id: Int, move: Move, stage: Stage, outcome: Outcome) {
  if outcome is :blocked(found) and Int(stage_of(found)) <= Int(stage) {
    is_asking = found is :unanswered(_) | :unasked_hosts(_) | :unmarked(_) and stage == :records
    if not is_asking {
      <Blocked id={id} move={move} stage={stage} obstacle={found}/>
    }
  } else if Stage.all.get(Int(stage) + 1) is some(next) {
    <a class="button primary onward" href={link_to(id, next)}>
      "Next: {next.label}" <Icon name={icons.arrow_right}/>
    </a>
  }
}

view Blocked(id: Int, move: Move, stage: Stage, obstacle: Obstacle) {
  <div class="finding caution blocked" role="status">
    <Icon name={icons.info}/>
    <p>
      {words.explain(obstacle, move)}
      if stage_of(obstacle) != stage {
        " " <a href={link_to(id, stage_of(obstacle))}>"Go to “{stage_of(obstacle).label}”"</a>
      }
    </p>
  </div>
}
