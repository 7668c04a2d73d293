// What the checklist says about each step, and about each wait before one.
import ./dns { Question }
import ./entries { spell_seconds }
import ./move { Move }
import ./plan { Plan, deserves_all_clear }
import ./progress { Refusal }
import ./schedule { awaited, whole_minute }
import ./steps { Edit, Step }
import ./words { list_names, mention_all }

// The only words that say that nothing can lead to the old server.
const all_clear = "No cached record can send anyone there any more."
const until_all_clear = "for the last answers that lead to the old server to expire"

const at_both =
  "Make this change at both the old and the new DNS, and tick it once both give the new answer."

const no_txt = "No TXT line was given, so SPF and DKIM may be missing from the copy of the zone. Without them, the domain's mail may be refused or taken for spam."
const sign_again = "Afterwards, sign the domain again at the new DNS and give the registrar its DS record, since nobody asks the old host now."

pub fn subject(move: Move, change: Edit) -> Text {
  question = change.after.question
  if question.kind == :host { return question.name }
  if question.name == move.domain { "the MX record" } else { "the MX record of {question.name}" }
}

pub fn headline(move: Move, step: Step) -> Text {
  name = step.edit.map(change => subject(move, change)) else ""
  match step.purpose {
    :unsign => "Remove the DS record at the registrar"
    :shorten => "Shorten the lifetime of {name}"
    :create => "Create {name}"
    :pin => "Give {name} an address of its own"
    :copy_zone => "Copy the zone to the new DNS"
    :delegate => "Change the name servers"
    :reroute => "Point {name} at a name that's staying"
    :ready => "Get the new server ready"
    :switch if step.kept_host is some(kept) => "Tell {kept} to deliver to the new server"
    :switch => "Point {name} at the new server"
    :collect => "Copy across whatever reached the old server late"
    :restore => "Restore the lifetime of {name}"
    :retire => "Turn off {mention_all(move.moving())} at the old host"
    :close_account => "Close the old account"
  }
}

pub fn detail(plan: Plan, step: Step) -> Text {
  // The step that closes the account gives the all clear only if that's true, and otherwise names
  // each record that's left. Either last step names what isn't followed, and each subdomain that
  // needs the old name servers.
  claim if step.purpose == :close_account and plan.closes_account {
    result.ends_with(all_clear) == deserves_all_clear(plan)
  }

  claim if step.purpose == :close_account {
    every left in plan.left_leading_to_old_server() { result.contains(left.name) }
  }

  claim if step.purpose is :close_account | :retire {
    every name in plan.move.not_followed() { result.contains(name.name) }
  }

  claim if step.purpose is :close_account | :retire {
    every name in plan.move.stranded_subdomains() { result.contains(name) }
  }

  claim if step.is_at_both and step.purpose is not :close_account | :retire {
    result.contains(at_both)
  }

  claim if step.purpose is :close_account | :retire
      and plan.move.moves_dns()
      and plan.move.name_servers.has_ds == true {
    result.contains(sign_again)
  }

  move = plan.move
  previous = spell_seconds(step.edit?.before.lifetime else 0)
  text: Text = match step.purpose {
    :unsign => "Otherwise resolvers that check DNSSEC would refuse the new DNS. Leave the old zone signed, and tick this once the registry no longer gives the record."
    :shorten => "Copies that are out there already keep the old lifetime of {previous}."
    :create => "The mail server needs a name of its own. Check first that this one isn't in use."
    :pin => "As an alias, it would follow a moving name to the new server."
    :copy_zone => copying(move)
    :delegate => delegating(move)
    :reroute => "Otherwise mail would follow a moving name to the new server."
    :ready => preparations(move)
    :switch if step.kept_host is some(kept) => redirecting(move, kept)
    :switch => "Add and remove exactly these lines. A line that's left over would still lead to the old server."
    :collect => "Look for orders, uploads, form entries and mail that arrived since the first copy."
    :restore => "Once the new server has proved itself, there's no more need to undo in a hurry."
    :retire => return retiring(plan)
    :close_account => return closing(plan)
  }

  if step.is_at_both { "{text} {at_both}" } else { text }
}

// The waits count on how long a missing record is remembered, whichever DNS said so.
fn copying(move: Move) -> Text {
  "Load this zone file there. Compare the copy with the old zone, line by line, since it has only the records that were given here. “No such record” mustn't be remembered longer there than at the old DNS, and the waits allow {spell_seconds(move.zone.missing_lifetime)} for it."
}

fn delegating(move: Move) -> Text {
  answers = move.name_servers
  "Replace {words.series(answers.old_names)} by {words.series(answers.new_names)}, at the registrar and in the old zone's NS lines. Tick this once the registry and the old DNS both give the new names, and leave the old zone on."
}

fn with_signing(text: Str, move: Move) -> Text {
  if move.moves_dns() and move.name_servers.has_ds == true { "{text} {sign_again}" } else { text }
}

// The host may take other mail too, which isn't moving.
fn redirecting(move: Move, kept_host: Str) -> Text {
  moving_mail =
    move.moving().filter(it => move.sends_mail_to(it, kept_host)).map(it => it.question())
  addresses = words.series(move.new_addresses.map(address => "{address}"))
  "In that provider's settings, send {list_names(moving_mail)} to {addresses}. Until then it goes to the old server."
}

fn is_or_are(names: [Question]) -> Str {
  if names.size == 1 { "is" } else { "are" }
}

fn are_left(names: [Question]) -> Text {
  "{list_names(names)} {is_or_are(names)} left leading to the old server"
}

fn retiring(plan: Plan) -> Text {
  claim every name in plan.move.not_followed() { result.contains(name.name) }
  claim every name in plan.move.stranded_subdomains() { result.contains(name) }

  first = with_signing(
    "Keep the account itself open, since it still holds {left_behind(plan.move)}.",
    plan.move,
  )
  untended = plan.move.untended()
  left = plan.left_leading_to_old_server().filter(name => untended.has(name))
  text = if left.is_empty() { first } else { "{first} Note that {are_left(left)}." }
  with_cautions(text, plan.move)
}

fn closing(plan: Plan) -> Text {
  claim if plan.closes_account { result.ends_with(all_clear) == deserves_all_clear(plan) }
  claim every left in plan.left_leading_to_old_server() { result.contains(left.name) }
  claim every name in plan.move.not_followed() { result.contains(name.name) }
  claim every name in plan.move.stranded_subdomains() { result.contains(name) }

  left = plan.left_leading_to_old_server()
  first = with_signing("Take a last backup first.", plan.move)
  is_clear = left.is_empty()
    and plan.move.not_followed().is_empty()
    and plan.move.stranded_subdomains().is_empty()
  prove if plan.closes_account { is_clear == deserves_all_clear(plan) }
  if is_clear { return "{first} {all_clear}" }

  text = if left.is_empty() {
    first
  } else {
    "{first} Note that {are_left(left)}, where nothing will answer for the customer."
  }

  with_cautions(text, plan.move)
}

// Adds what either last step warns of.
fn with_cautions(text: Str, move: Move) -> Text {
  claim if move.not_followed().is_empty() and move.stranded_subdomains().is_empty() {
    result == text
  } else {
    not result.ends_with(all_clear)
  }

  claim result.contains(text)
  claim every name in move.not_followed() { result.contains(name.name) }
  claim every name in move.stranded_subdomains() { result.contains(name) }

  followed_by(followed_by(text, not_followed_warning(move)), stranded_warning(move))
}

fn followed_by(text: Str, warning: Text?) -> Text {
  claim result.contains(text) and result.contains(warning else "")

  if warning is some(sentence) { "{text} {sentence}" } else { text }
}

fn stranded_warning(move: Move) -> Text? {
  claim every name in move.stranded_subdomains() { result is some(text) and text.contains(name) }

  names = move.stranded_subdomains()
  if names.is_empty() { return none }
  (zones, stop) = if names.size == 1 {
    ("Its zone", "it stops")
  } else {
    ("Their zones", "they stop")
  }

  "Still on the old name servers: {words.series(names)}. {zones} must be moved first, or {stop} working when those servers go off."
}

// The page can't know where these names lead. The plan screen and the ticket note both show this.
pub fn not_followed_warning(move: Move) -> Text? {
  claim every name in move.not_followed() { result is some(text) and text.contains(name.name) }

  names = move.not_followed()
  if names.is_empty() { return none }
  "Not followed: {list_names(names)} may lead to the old server, by way of {list_names(move.missing_records())}, for which no record was given."
}

// What becomes of the names, mail hosts and subdomains that no step looks after, and what the copy
// of the zone may lack. The plan screen and the ticket note both show all of these.
pub fn warnings(plan: Plan) -> List<Text> {
  claim every name in plan.move.untended() {
    any text in result { text.contains(name.name) }
  }

  claim every name in plan.move.unasked_hosts() {
    any text in result { text.contains(name) }
  }

  claim every name in plan.move.stranded_subdomains() {
    any text in result { text.contains(name) }
  }

  claim if plan.move.moves_dns() and every line in plan.move.other_lines { line.kind != "TXT" } {
    result.has(no_txt)
  }

  (move, left) = (plan.move, plan.left_leading_to_old_server())
  var groups = Map<(Bool, Bool), List<Question>>()
  untended = move.untended()
  for index, name in untended {
    invariant every done in untended[..index] {
      any _, names in groups { names.has(done) }
    }

    groups.get_or_insert((move.service_for(name) is not none, left.has(name)), []).push(name)
  }

  var found = groups.map((key, names) => warning(names, key.0, key.1))
    + move.unasked_hosts().map(name => unasked_host_warning(name))
  if stranded_warning(move) is some(text) { found.push(text) }
  if move.moves_dns() and move.other_lines.all(line => line.kind != "TXT") { found.push(no_txt) }
  found
}

// Only a move that was begun before the page asked has such a host.
fn unasked_host_warning(name: Str) -> Text {
  claim result.contains(name)

  "Not looked after: the mail host {name} was never asked about, and is replaced by the new server."
}

fn warning(names: [Question], is_marked: Bool, is_left: Bool) -> Text {
  claim every name in names { result.contains(name.name) }

  (is_one, verb) = (names.size == 1, is_or_are(names))
  reason = if is_marked {
    "{verb} marked as not used"
  } else {
    "{if is_one { "was" } else { "were" }} never asked about"
  }

  end = if is_left {
    "{verb} left leading to the old server"
  } else {
    "{if is_one { "follows" } else { "follow" }} a moving name to the new server"
  }

  "Not looked after: {list_names(names)} {reason}, and {end}."
}

fn preparations(move: Move) -> Text {
  first = "Set up {mention_all(move.moving())} there, with certificates, and test before going on."
  names = move.staying().filter(service => service.is_mail()).map(service => service.name)
  if names.is_empty() { return first }
  "{first} Tell it that mail for {words.series(names)} is handled elsewhere, or it may keep the mail that it sends there."
}

// What the old account is still needed for.
fn things_left(move: Move) -> List<Text> {
  var things = words.mentions(move.left_in_old_account())
  if move.is_dns_in_old_account == true and not move.moves_dns() { things.push("the domain's DNS") }
  things
}

pub fn left_behind(move: Move) -> Text { words.series(things_left(move)) }

// For a heading, it names two things at most. It's none if the whole list is as short as that.
pub fn left_behind_in_brief(move: Move) -> Text? {
  things = things_left(move)
  if things.size <= 2 { return none }
  "{things[0]}, {things[1]} and {things.size - 2} more"
}

// It follows the safe moment on the screen, in the note and in the customer's message.
pub fn delay_by_dns(plan: Plan) -> Text? {
  claim (result is none) == (plan.safe_time() == plan.overlap_end())

  if not plan.is_delayed_by_dns() { return none }
  "The name servers delay that moment, since other computers may go on asking the old ones for {spell_seconds(plan.move.name_servers.lifetime())} after they're changed."
}

// Why a correction of the new server's addresses isn't accepted, and what to do about it.
pub fn explain_refusal(refusal: Refusal, move: Move) -> Text {
  match refusal {
    :no_plan(:already_there(service)) => "That address is where lookups for {words.mention(service)} end already, so it can't be the new server's."
    :no_plan(obstacle) => words.explain(obstacle, move)
    :switched => "A switch is ticked, so people may be sent to the earlier addresses already. They can't be corrected while it is."
    :published(step) => "“{headline(move, step)}” is ticked, so that name leads to the earlier addresses, and mail would be sent there. First remove that record wherever it was added, wait {spell_seconds(step.edit?.after.lifetime else 0)} for caches to forget it, and take back that tick and any after it."
    :changed_in_another_tab => "Another tab has just changed this move, so nothing was saved. Look it over, and confirm again."
  }
}

pub data Wait { seconds: Int, reason: Text }

// The wait between a step and the one before it, if there is one.
pub fn wait_before(plan: Plan, index: Size) -> Wait? {
  claim if result is some(wait) and plan.slots[index].step.purpose.ends_move() {
    (wait.reason == until_all_clear) == (deserves_all_clear(plan) and not plan.is_delayed_by_dns())
  }

  if index == 0 { return none }
  slot = plan.slots[index]
  seconds = slot.allowed_at - whole_minute(plan.slots[index - 1].at)
  if seconds <= 0 { return none }
  Wait { seconds, reason: reason_to_wait(plan, index) }
}

fn reason_to_wait(plan: Plan, index: Size) -> Text {
  slot = plan.slots[index]
  if slot.step.purpose == :delegate { return "for caches to forget the DS record" }
  if slot.step.purpose is :retire | :close_account and plan.is_delayed_by_dns() {
    return "for caches to forget the old name servers"
  }

  if slot.step.purpose.ends_move() {
    if plan.is_all_clear() and not plan.is_delayed_by_dns() { return until_all_clear }
    return "for the old answers for what has moved to expire"
  }

  earlier = awaited(plan.move, slot.step.purpose, plan.slots[..index])
  if earlier is some(cause)
      and cause.step.edit is some(change)
      and whole_minute(cause.takes_effect_at(plan.move)) == slot.allowed_at {
    return match cause.step.purpose {
      :shorten => "for the shorter lifetime of {subject(plan.move, change)} to take effect"
      :create => "for caches to forget that {subject(plan.move, change)} didn't exist"
      else => "for the old answer for {subject(plan.move, change)} to expire"
    }
  }

  "for the time that was chosen for the switch"
}
