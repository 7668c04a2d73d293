// What a plan warns of, and whether it gives the all clear. The plan screen, the ticket note and
// the last step all take their warnings from here.
import ./dns { Question }
import ./move { Move }
import ./plan { Plan, deserves_all_clear }
import ./words { is_or_are, list_names }

pub const all_clear = "No cached record can send anyone there any more."

// On the screen, it has a link to the form of each of its `missing_records`.
pub data Warning { text: Text, missing_records: List<Question> = [] }

pub spec fn is_named_in(found: [Warning], name: Str) -> Bool {
  any warning in found { warning.text.contains(name) }
}

// Whatever names they hold, these can't make the text that they're added to end like the all clear.
pub spec fn end_unlike_all_clear(found: [Warning]) -> Bool {
  every warning in found {
    warning.text.size >= all_clear.size and not warning.text.ends_with(all_clear)
  }
}

// The warnings, in the order in which they're shown.
pub fn all_for(plan: Plan) -> List<Warning> {
  claim every caution in cautions(plan.move) { result.has(caution) }
  claim every name in plan.move.not_followed() { is_named_in(result, name.name) }
  claim every name in plan.move.not_looked_after() { is_named_in(result, name.name) }
  claim every name in plan.move.unasked_hosts() { is_named_in(result, name) }
  claim every name in plan.move.stranded_subdomains() { is_named_in(result, name) }
  claim if plan.move.moves_dns() and every line in plan.move.other_lines { line.kind != "TXT" } {
    result.has(Warning { text: no_txt_text })
  }

  move = plan.move
  not_followed(move)
    + not_looked_after(plan)
    + unasked_hosts(move)
    + stranded_subdomains(move)
    + no_txt(move)
}

// A caution is a warning about something that may go on needing the old host. Each one rules out
// the all clear, and the last step repeats it.
pub fn cautions(move: Move) -> List<Warning> { not_followed(move) + stranded_subdomains(move) }

// Whether the page may say that nothing can lead to the old server once the overlap is over. The
// names that are `left` take long to find, so a caller that needs them too finds them just once.
pub fn is_all_clear(plan: Plan, left: [Question]) -> Bool {
  claim if left == plan.left_leading_to_old_server() { result == deserves_all_clear(plan) }

  left.is_empty()
    and cautions(plan.move).is_empty()
    and plan.move.staying()
      .all(it => plan.history.last_arrival(it.question(), plan.old_addresses) <= plan.drained_at)
}

// The page can't know where these names lead. The Records stage shows this too.
pub fn not_followed(move: Move) -> List<Warning> {
  claim result.is_empty() == move.not_followed().is_empty()
  claim every name in move.not_followed() { is_named_in(result, name.name) }
  claim end_unlike_all_clear(result)

  names = move.not_followed()
  if names.is_empty() { return [] }
  missing_records = move.missing_records()
  text = "Not followed: {list_names(names)} may lead to the old server, by way of {list_names(missing_records)}, for which no record was given."
  [Warning { text, missing_records }]
}

// Why no step looks after a name, and where that leaves it. Names that are alike in both share a
// warning.
data Neglect { is_marked_unused: Bool, is_left_at_old_server: Bool }

fn not_looked_after(plan: Plan) -> List<Warning> {
  claim every name in plan.move.not_looked_after() { is_named_in(result, name.name) }

  names = plan.move.not_looked_after()
  if names.is_empty() { return [] }
  left = plan.left_leading_to_old_server()
  var groups = Map<Neglect, List<Question>>()
  for index, name in names {
    invariant every done in names[..index] {
      any _, group in groups { group.has(done) }
    }

    neglect = Neglect {
      is_marked_unused: plan.move.service_for(name) is not none,
      is_left_at_old_server: left.has(name),
    }

    groups.get_or_insert(neglect, []).push(name)
  }

  groups.map((neglect, group) => Warning { text: neglect.describe(group) })
}

fn Neglect.describe(self, names: [Question]) -> Text {
  claim every name in names { result.contains(name.name) }

  (is_one, verb) = (names.size == 1, is_or_are(names))
  reason = if @is_marked_unused {
    "{verb} marked as not used"
  } else {
    "{if is_one { "was" } else { "were" }} never asked about"
  }

  end = if @is_left_at_old_server {
    "{verb} left leading to the old server"
  } else {
    "{if is_one { "follows" } else { "follow" }} a moving name to the new server"
  }

  "Not looked after: {list_names(names)} {reason}, and {end}."
}

// Only a move that was begun before the page asked has such a host.
fn unasked_hosts(move: Move) -> List<Warning> {
  claim every name in move.unasked_hosts() { is_named_in(result, name) }

  move.unasked_hosts().map(name => Warning { text: describe_unasked_host(name) })
}

fn describe_unasked_host(name: Str) -> Text {
  claim result.contains(name)

  "Not looked after: the mail host {name} was never asked about, and is replaced by the new server."
}

fn stranded_subdomains(move: Move) -> List<Warning> {
  claim result.is_empty() == move.stranded_subdomains().is_empty()
  claim every name in move.stranded_subdomains() { is_named_in(result, name) }
  claim end_unlike_all_clear(result)

  names = move.stranded_subdomains()
  if names.is_empty() { return [] }
  (zones, stop) = if names.size == 1 {
    ("Its zone", "it stops")
  } else {
    ("Their zones", "they stop")
  }

  text = "Still on the old name servers: {words.series(names)}. {zones} must be moved first, or {stop} working when those servers go off."
  [Warning { text }]
}

const no_txt_text = "No TXT line was given, so SPF and DKIM may be missing from the copy of the zone. Without them, the domain's mail may be refused or taken for spam."

fn no_txt(move: Move) -> List<Warning> {
  if not move.moves_dns() or move.other_lines.any(line => line.kind == "TXT") { return [] }
  [Warning { text: no_txt_text }]
}
