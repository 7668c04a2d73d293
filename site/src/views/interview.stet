// The frame around one move: its stages, and the screen for the current one.
import ../move { Move }
import ./parts { Stage, link_to }
import ./services { Services }

pub view Interview(id: Int, move: Move, stage: Stage) {
  <title>"{move.domain} · {stage.label}"</title>
  <main class="interview">
    <header>
      <hgroup>
        <h1>{move.domain}</h1>
        if not move.customer.is_empty() { <p>"for {move.customer}"</p> }
      </hgroup>
      <nav class="stages" aria-label="Stages">
        for other in Stage.all {
          <a href={link_to(id, other)} aria-current={if other == stage { "step" }}>
            {other.label}
          </a>
        }
      </nav>
    </header>
    <div class="desk">
      <section class="sheet"><Services id={id} move={move}/></section>
    </div>
  </main>
}
