// The plan as a chart of phases, with the map as it is in the chosen one.
import icons { Icon }
import ../caches { Period, forever }
import ../clock
import ../diagram { diagram }
import ../entries { spell_seconds }
import ../plan { Plan }
import ../timeline { Lane, Timeline }
import ./route_map { RouteMap }

pub view Explorer(plan: Plan) {
  var wants_shortcut = false
  var chosen: Int? = none

  live can_compare = not plan.move.entangled().is_empty()
  live is_shortcut = @wants_shortcut and @can_compare
  live chart = if @is_shortcut { timeline.shortcut(plan) } else { timeline.planned(plan) }
  live shown = min(@chosen else first_shown(plan, @chart, @is_shortcut), @chart.phases.size - 1)
  live phase = @chart.phases[@shown]

  action play() {
    restart if running

    for index in 0..@chart.phases.size {
      if index > 0 { await sleep(2s) }
      @chosen = index
    }
  }

  fn choose(index: Int?) {
    play.stop()
    @chosen = index
  }

  <section class="sheet explorer">
    <header>
      <h2>"What happens when"</h2>
      if @can_compare {
        <div class="segmented" role="group" aria-label="Which move to show">
          <button
            aria-pressed={not @is_shortcut}
            on.click={
              @wants_shortcut = false
              choose(none)
            }
          >
            "With this plan"
          </button>
          <button
            aria-pressed={@is_shortcut}
            on.click={
              @wants_shortcut = true
              choose(none)
            }
          >
            "Without it"
          </button>
        </div>
      }
    </header>
    <Chart chart={@chart} shown={@shown} on.choose={choose(value)}/>
    <div class="stage">
      <div class="caption">
        <p role="status">
          <b class="period">{describe(@phase)}</b> <span class="story">
            {@chart.story(plan.move, @phase)}
          </span>
        </p>
        <button class="small" on.click={if play.running { play.stop() } else { play() }}>
          if play.running {
            <Icon name={icons.pause}/> "Pause"
          } else {
            <Icon name={icons.play}/> "Play"
          }
        </button>
      </div>
      <RouteMap
        move={plan.move}
        drawn={diagram(plan.move, @chart.history, @chart.moment_in(@phase))}
      />
      <p class="hint">"A dashed line is an old answer that's left in some caches."</p>
    </div>
  </section>
}

// It opens at the present if the move is under way, and otherwise at the switch.
fn first_shown(plan: Plan, chart: Timeline, is_shortcut: Bool) -> Int {
  if is_shortcut { return 1 }
  at = if plan.move.ticks.is_empty() { plan.overlap_from } else { clock.now }
  chart.phases.find_where(phase => phase.has(at)) else 0
}

fn describe(phase: Period) -> Text {
  if phase.from == 0 { return "Before {clock.day_and_time(phase.until)}" }
  if phase.until == forever { return "From {clock.day_and_time(phase.from)} on" }
  "From {clock.day_and_time(phase.from)}, for {spell_seconds(phase.until - phase.from)}"
}

view Chart(chart: Timeline, shown: Int, on.choose: Int) {
  <div class="chart-scroller">
    <div class="chart" style.--phases="{chart.phases.size}" style.--shown="{shown}">
      <div class="lane phases" role="group" aria-label="Phases">
        <span></span>
        for index, phase in chart.phases key index {
          <button
            class="plain"
            aria-label={describe(phase)}
            aria-pressed={index == shown}
            on.click={on.choose(index)}
          >
            <b>
              if index == 0 { "Before" } else { {clock.time(phase.from)} }
            </b>
            if index > 0 { <small>{clock.weekday(phase.from)}</small> }
            if index > 0 and phase.until < forever {
              <small class="length">{clock.length(phase.until - phase.from)}</small>
            }
          </button>
        }
      </div>
      <Lanes title="Where lookups end" lanes={chart.services}/>
      <Lanes title="Left in caches" lanes={chart.records}/>
      <Lanes title="Servers" lanes={chart.servers}/>
    </div>
  </div>
}

view Lanes(title: Str, lanes: [Lane]) {
  if not lanes.is_empty() { <h3 class="eyebrow">{title}</h3> }
  for index, lane in lanes key index {
    <div class="lane">
      <span class="name">{lane.label}</span>
      for bar in lane.bars {
        <span
          class="bar"
          data-tone={bar.tone.name}
          style.grid-column="{bar.first + 2} / span {bar.count}"
        >
          {bar.tone.label}
        </span>
      }
    </div>
  }
}
