// Draws a Diagram. The boxes are HTML, so that their text keeps its size, over an SVG of the links
// that stretches with them.
import icons { Icon }
import ../diagram { Diagram, Link, Node, Spot }
import ../dns { Question }
import ../entries { spell_addresses, spell_seconds }
import ../move { Move, Service }
import ../words
import ../zone_text
import ./parts { RoleIcon }

// The share of a column that its boxes take up. Links bend in the rest.
const box_width = 0.78

fn width_of(drawn: Diagram) -> F64 { F64(drawn.columns - 1) + box_width }

// A link runs along its own row, and bends just before the column that it's going to.
fn path_of(link: Link) -> Text {
  (x1, y1) = (F64(link.from.column) + box_width, link.from.row + 0.5)
  (x2, y2) = (F64(link.to.column), link.to.row + 0.5)
  bend = x2 - (1.0 - box_width)
  middle = (bend + x2) / 2.0
  "M{x1} {y1} H{bend} C{middle} {y1} {middle} {y2} {x2} {y2}"
}

fn tone_of(spot: Spot) -> Literal {
  match spot {
    :name(_) => "name"
    :old_server => "old"
    :new_server => "new"
    :other_server(_) => "other"
    :nowhere => "nowhere"
  }
}

// `asking` is the name that the interview has come to.
pub view RouteMap(move: Move, drawn: Diagram, asking: Question? = none) {
  width = width_of(drawn)

  <div class="map-scroller" tabindex="0" role="group" aria-label="Where each name leads">
    <div class="map" style.--columns="{drawn.columns}" style.--rows="{drawn.rows}">
      <svg viewBox="0 0 {width} {drawn.rows}" preserveAspectRatio="none" aria-hidden="true">
        for link in drawn.links key (link.from.spot, link.to.spot) {
          <path
            d={path_of(link)}
            class={tone_of(link.to.spot)}
            class.lingering={link.is_lingering}
            class.idle={link.from.is_idle}
            class.harmful={link.is_harmful}
          />
        }
      </svg>
      for node in drawn.nodes {
        <div
          class="node {tone_of(node.spot)}"
          class.asking={asking is some(question) and node.spot == :name(question)}
          class.unknown={node.spot is :name(_) and node.record is none}
          class.idle={node.is_idle}
          class.astray={not node.strays.is_empty()}
          class.reached={drawn.links.any(link => link.to.spot == node.spot)}
          style.left="{100.0 * F64(node.column) / width}%"
          style.top="{100.0 * (node.row + 0.5) / drawn.rows}%"
          style.width="{100.0 * box_width / width}%"
        >
          if node.spot is :name(_) {
            <NameBox node={node}/>
          } else {
            <ServerBox move={move} node={node}/>
          }
          for link in drawn.links if link.from.spot == node.spot key link.to.spot {
            <span class="sr-only route">
              "{node.spot.label()} {if link.is_lingering { "may still lead" } else { "leads" }} to {link.to.spot.label()}"
            </span>
          }
        </div>
      }
    </div>
  </div>
}

view NameBox(node: Node) {
  if node.services.first() is some(service) {
    <small class="service" data-fate={service.fate.name}>
      <RoleIcon role={service.role}/>
      <span>
        "{words.short_title(service.role)} · {if service.is_moving() { "moves" } else { "stays" }}"
      </span>
    </small>
  }
  <code title={node.spot.label()}>{node.spot.label()}</code>
  <small>
    match node.record {
      none => "No record yet"
      some(record) if record.answer == :nothing => "{zone_text.kinds(record)}"
      some(record) => "{zone_text.kinds(record)} · {spell_seconds(record.lifetime)}"
    }
  </small>
}

view ServerBox(move: Move, node: Node) {
  addresses = match node.spot {
    :old_server => move.old_addresses()
    :new_server => move.new_addresses
    else => []
  }

  listed = spell_addresses(addresses)

  <b><Icon name={icons.server}/><span>{node.spot.label()}</span></b>
  if not addresses.is_empty() { <code title={listed}>{listed}</code> }
  <Arrivals node={node}/>
}

// How many icons a box shows if it has this many places. The count of the rest takes one of them,
// or two if it's more than one digit.
fn icons_shown(node: Node, places: Int) -> Int {
  count = node.services.size
  if count <= places { count } else if count - (places - 1) < 10 { places - 1 } else { places - 2 }
}

// The narrowest box has four places, and a wide one seven. The style sheet says which a box is.
view Arrivals(node: Node) {
  (if_narrow, if_wide) = (icons_shown(node, 4), icons_shown(node, 7))

  <div class="arrivals">
    for index, service in node.services[..if_wide] key index {
      label = arrival(node, service)
      <span
        role="img"
        aria-label={label}
        data-tip={label}
        class.astray={node.strays.has(service)}
        class.if-wide={index >= if_narrow}
      >
        <RoleIcon role={service.role}/>
      </span>
    }
    <Rest node={node} rest={node.services[if_narrow..]} size_class="if-narrow"/>
    <Rest node={node} rest={node.services[if_wide..]} size_class="if-wide"/>
  </div>
}

view Rest(node: Node, rest: [Service], size_class: Literal) {
  if rest.is_empty() { return }

  <span
    role="img"
    aria-label="{rest.size} more. {rest.map(service => arrival(node, service)).join(". ")}"
    data-tip="{rest.size} more"
    class="rest {size_class}"
    class.astray={rest.any(service => node.strays.has(service))}
  >
    "+{rest.size}"
  </span>
}

fn arrival(node: Node, service: Service) -> Text {
  "{words.title(service)} {if node.strays.has(service) { "goes astray" } else { "arrives" }} here"
}
