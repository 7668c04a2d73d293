// The trap in one picture, for the first screen. It's drawn by the same rules as a real plan.
import ../caches { History, forever }
import ../diagram { diagram, diagram_today }
import ../examples { Example }
import ../plan { outcome_for }
import ../timeline
import ./route_map { RouteMap }

table Scene | label: Str            | caption: Str {
  today     | "Today"               | "Rosa's website and her mail are both found through one address record."
  shortcut  | "She just changes it" | "The website moves, and her mail follows it to a server that has no mailboxes."
  planned   | "With a plan"         | "The mail gets a record of its own first, so only the website moves."
}

pub view Demo() {
  var scene = Scene.shortcut

  live plan = outcome_for(Example.bakery.move(), 0).plan() else panic("the example has no plan")
  live drawn = match @scene {
    :today => diagram_today(@plan.move)
    :shortcut => diagram(@plan.move, timeline.shortcut(@plan).history, forever - 1)
    :planned => diagram(
      @plan.move,
      History { zone: @plan.history.zone_after(@plan.history.changes.size), changes: [] },
      0,
    )
  }

  <figure class="board demo">
    <div class="segmented" role="group" aria-label="What to show">
      for other in Scene.all {
        <button aria-pressed={other == @scene} on.click={@scene = other}>{other.label}</button>
      }
    </div>
    <RouteMap move={@plan.move} drawn={@drawn}/>
    <figcaption role="status">{@scene.caption}</figcaption>
  </figure>
}
